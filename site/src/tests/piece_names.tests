// Which piece the queue and the letter put a fault in.
import test_tabs { css }
import ../reading/manuscript
import ./helpers/counting { counted }
import ./helpers/page { open_with }

fn pullover(heading: Str) -> Text {
  """
    Harbour Pullover
    Back
    Cast on 80 sts.
    Bind off.

    {heading}
    Cast on 42 sts.
    Row 1: *K2, p2; rep from * to end.
    """
}

test "a sleeve's fault isn't put in the back" with test_tabs {
  (heading, piece) =
    each(("Sleeves (make 2)", "Sleeves, "), ("Left front (worked flat)", "Left front, "), ("", ""))
  tab = open_with(pullover(heading))
  expect tab.texts(css(".queue .entry small:not(.consequence)")) == ["{piece}Row 1"]
  tab.click("Accept: Cast on 44 instead of 42")
  tab.click("Letter")
  expect tab.texts(css(".letter strong")) == ["{piece}Cast-on (line 7)"]
  tab.click("Corrected pattern")
  tab.click("Copy")
  expect tab.copied() == pullover(heading).replace("42", "44") + "\n"
}

// What may come between two pieces, and the name that it gives the second.
const headings: List<(Str, Str)> = [
  ("", ""),
  ("Block it gently, and set it aside.", ""),
  ("(make 2)", ""),
  ("Needles (4 mm)", ""),
  ("Sleeves", "Sleeves"),
  ("Sleeves (make 2)", "Sleeves"),
  ("SLEEVES (2)", "SLEEVES"),
  ("Sleeves [both alike]:", "Sleeves"),
  ("Sleeves (make 2) (worked flat, from the cuff up)", "Sleeves"),
  ("Sleeves (knit 2)", "Sleeves"),
  ("Sleeve (left)", "Sleeve"),
  ("# The Clever Bit (make 2 (or 3))", "The Clever Bit"),
  ("Finishing\nMittens (make two)\nNote: they’re alike.", "Mittens"),
]

test "a piece is named by its own heading, and never by one above a bind-off" {
  (heading, name) = headings[each(0..headings.size)]
  for back in [
    "Back\nCO 80",
    "Back\nCO 80\nArmholes\nKnit.",
    "Back\nCO 80 by frobbing",
    "Front\nRow 1: Knit.",
  ] {
    for cast_on in ["Cast on 42 sts.", "Cast on 42 sts by frobbing.", "Note: there’s no cast-on."] {
      text = "Pullover\n{back}\nBind off.\n\n{heading}\n{cast_on}\nRow 1: Knit."
      lines = manuscript.read(text.lines(), []).lines
      expect (text, lines[lines.size - 1].section) == (text, name)
      expect lines.first_where(line => line.text == "Bind off.")?.section != some("")
    }
  }
}

fn last_place(text: Str) -> Text? { manuscript.read(text.lines(), []).lines.last()?.place() }

test last_place {
  "Back\nCO 80\nBind off 80 sts.\n\nCO 42"               => "Cast-on"
  "Back\nCO 80\n# Sleeves (make 2)\nCO 42"               => "Sleeves, Cast-on"
  "Back\nCO 80\nBind off.\nSleeve (left): CO 42"         => "Sleeve, Cast-on"
  "Pullover\nSleeves (make 2)\nCO 42\nCuff\nRow 1: Knit" => "Sleeves, Cuff, Row 1"
  "Back\nCO 80\n# Armholes (both)\nRow 1: Knit"          => "Back, Armholes (both), Row 1"
}

test "a heading's brackets change no count, and stay in the pattern's title" {
  expect counted("CO 80\nSleeves (make 2)\nCO 42") == "80 ? ?"
  expect counted("Row 1: Knit.\nSleeves (make 2)\nCO 42") == "? - ?"
  expect counted("CO 80\nBind off.\nFront (work as for back)") == "80 0 ?"
  expect manuscript.read(["Cowl (DK)", "CO 80"], []).title == "Cowl (DK)"
}
