// What a query says of a line that has no count to start from.
import test_tabs { css }
import ./app_helpers { open_with }

const unreadable = "The page can’t read this cast-on."
const missing = "It has no count to start from, such as “Cast on 80 (88) sts” above it."

test "a cast-on that can't be read isn't told that it needs one above it" with test_tabs {
  cast_on = each("Cast on 20 sts. (20 sts)", "Cast on 100 sts, placing a marker after 50 sts.")
  tab = open_with("{cast_on}\nRow 1: Knit.")
  expect tab.texts(css(".queue .entry small:not(.consequence)")) == ["Line 1"]
  expect tab.texts(css(".followers .line-number")) == ["2"]
  expect tab.texts(css(".explanation"))
    == ["{unreadable} Give just its number of stitches, with no total after it."]
}

test "a row still is" with test_tabs {
  expect open_with("Row 1: Knit.").texts(css(".explanation")) == [missing]
}
