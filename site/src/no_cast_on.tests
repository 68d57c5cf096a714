// What a query says of a line that has no count to start from.
import test_tabs { css }
import ./reading/manuscript
import ./review/wording
import ./tests/helpers/page { open_with }

const unreadable = "The page can’t read this cast-on."
const missing = "It has no count to start from, such as “Cast on 80 (88) sts” above it."

test "a cast-on that can't be read isn't told that it needs one above it" with test_tabs {
  cast_on = each("Cast on 20 sts. (20 sts)", "Cast on 100 sts, placing a marker after 50 sts.")
  tab = open_with("{cast_on}\nRow 1: Knit.")
  expect tab.texts(css(".queue .entry small:not(.consequence)")) == ["Line 1"]
  expect tab.texts(css(".followers .line-number")) == ["2"]
  expect tab.texts(css(".explanation"))
    == ["{unreadable} Give just its number of stitches, with no total after it."]
}

test "a row still is" with test_tabs {
  expect open_with("Row 1: Knit.").texts(css(".explanation")) == [missing]
}

// Each line, and whether it's a cast-on. The others are rows that work stitches which are there.
const lines: List<(Str, Bool)> = [
  ("CO 20: 20 sts", true),
  ("With CC, cast on 20 sts by the thumb method.", true),
  ("Cast on twenty stitches.", true),
  ("Cast on 20 sts, cast on 10 sts.", true),
  ("Cast on 20 sts and k1 row.", true),
  ("Using a knitted cast on, make 80 sts.", true),
  ("Pick up and knit 1 st in each st along the edge.", true),
  ("Start with 80 sts from the holder.", true),
  ("K2, frob, k2.", false),
  ("K2, CO 3, k to end.", false),
  ("K2, frob, CO 3, k to end.", false),
  ("Cast on 2 sts, k to end.", false),
  ("Cast on 3 sts at beg of next 2 rows.", false),
  ("Work even until piece measures 5 cm from cast-on edge.", false),
]

test "a line is asked for a cast-on above it just if it isn't one itself" {
  (words, is_cast_on) = lines[each(0..lines.size)]
  for above in ["", "Hat\n", "CO 4\nBind off.\n\n"] {
    for label in ["", "Sleeve: ", "Row 1: "] {
      text = "{above}{label}{words}"
      found = manuscript.read(text.lines(), []).lines
      why = wording.why_unread(found[found.size - 1])
      expect (text, why.starts_with(if is_cast_on { unreadable } else { missing })) == (text, true)
    }
  }
}
