import test_tabs { css }
import ../tests/helpers/page { copy_of, open_with }

with test_tabs

const cable = "Cast on 40 sts.\nRow 1: K2, C4F, k to end.\nRow 2: Purl. (40 sts)"

test "the designer can be asked about a stitch that the page doesn't know" {
  question = "How is “C4F” worked, and how many stitches does it use and make?"
  tab = open_with(cable)
  tab.click("Ask the designer")
  expect tab.value("Your question") == question
  tab.click("Add to the letter")
  expect copy_of(tab, "Letter").contains("""
    Questions for you

    1. Row 1 (line 2)
       “Row 1: K2, C4F, k to end.”
       {question}
       The answer also affects line 3.
    """)
}

test "or it can be taught, and the letter says how it was counted" {
  tab = open_with(cable)
  tab.type("Stitches it uses", "4")
  tab.type("Stitches it makes", "4")
  tab.click("Teach it")
  expect copy_of(tab, "Letter") == """
    Stitch count queries: Untitled pattern

    I’ve counted the stitches, and every row adds up.

    Stitches as I’ve counted them

    1. C4F
       Uses 4 sts and makes 4.

    """
}

test "the page says if a new wording would be a note, or would start a count" {
  tab = open_with("Cast on 40 sts.\nBind off 40 sts.\n\nFrob 3 sts.\nRow 1: Knit.")
  answers: List<(Str, Str)> = [
    ("Note: frob", "That would be a note, with no stitches to count."),
    ("Cast on 20 sts.", "That would start a new count, if every stitch above is bound off."),
    ("Sleeve: Cast on 20 sts.", "That would start a new count."),
  ]
  for (words, answer) in answers {
    tab.type("Reword the line", words)
    expect tab.texts(css(".remedy [role=status]")) == [answer]
  }
}
