// Which piece the queue and the letter put a fault in.
import test_tabs { css }
import ./app_helpers { open_with }

fn pullover(heading: Str) -> Text {
  """
    Harbour Pullover
    Back
    Cast on 80 sts.
    Bind off.

    {heading}
    Cast on 42 sts.
    Row 1: *K2, p2; rep from * to end.
    """
}

test "a sleeve's fault isn't put in the back" with test_tabs {
  (heading, piece) =
    each(("Sleeves (make 2)", "Sleeves, "), ("Left front (worked flat)", "Left front, "), ("", ""))
  tab = open_with(pullover(heading))
  expect tab.texts(css(".queue .entry small:not(.consequence)")) == ["{piece}Row 1"]
  tab.click("Accept: Cast on 44 instead of 42")
  tab.click("Letter")
  expect tab.texts(css(".letter strong")) == ["{piece}Cast-on (line 7)"]
  tab.click("Corrected pattern")
  tab.click("Copy")
  expect tab.copied() == pullover(heading).replace("42", "44") + "\n"
}
