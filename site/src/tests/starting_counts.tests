// Where a count starts, and what a query says of a line that has none to start from.
import test_tabs { css }
import ../reading/manuscript
import ../review/wording
import ./helpers/counting { counted }
import ./helpers/page { copy_of, open_queries, open_with, shown_queue }
import ./helpers/reviewing { offered }

const unreadable = "The page can’t read this cast-on."
const missing = "It has no count to start from, such as “Cast on 80 (88) sts” above it."

test "a cast-on that can't be read isn't told that it needs one above it" with test_tabs {
  cast_on = each("Cast on 20 sts. (20 sts)", "Cast on 100 sts, placing a marker after 50 sts.")
  tab = open_with("{cast_on}\nRow 1: Knit.")
  expect tab.texts(css(".queue .entry small:not(.consequence)")) == ["Line 1"]
  expect tab.texts(css(".followers .line-number")) == ["2"]
  expect tab.texts(css(".explanation"))
    == ["{unreadable} Give just its number of stitches, with no total after it."]
}

test "a row with no cast-on above it is told that it needs one" with test_tabs {
  expect open_with("Row 1: Knit.").texts(css(".explanation")) == [missing]
}

// Each line, and whether it's a cast-on. The others are rows that work stitches which are there.
const lines: List<(Str, Bool)> = [
  ("CO 20: 20 sts", true),
  ("With CC, cast on 20 sts by the thumb method.", true),
  ("Cast on twenty stitches.", true),
  ("Cast on 20 sts, cast on 10 sts.", true),
  ("Cast on 20 sts and k1 row.", true),
  ("Using a knitted cast on, make 80 sts.", true),
  ("Pick up and knit 1 st in each st along the edge.", true),
  ("Start with 80 sts from the holder.", true),
  ("K2, frob, k2.", false),
  ("K2, CO 3, k to end.", false),
  ("K2, frob, CO 3, k to end.", false),
  ("Cast on 2 sts, k to end.", false),
  ("Cast on 3 sts at beg of next 2 rows.", false),
  ("Work even until piece measures 5 cm from cast-on edge.", false),
]

test "a line is asked for a cast-on above it just if it isn't one itself" {
  (words, is_cast_on) = lines[each(0..lines.size)]
  for above in ["", "Hat\n", "CO 4\nBind off.\n\n"] {
    for label in ["", "Sleeve: ", "Row 1: "] {
      text = "{above}{label}{words}"
      found = manuscript.read(text.lines(), []).lines
      why = wording.why_unread(found[found.size - 1])
      expect (text, why.starts_with(if is_cast_on { unreadable } else { missing })) == (text, true)
    }
  }
}

test "a row with no count above it is queued, and the page doesn't say that all adds up"
    with test_tabs {
  tab = open_with(
    "Cast on 40 sts.\nRow 1: Knit.\nBind off.\n\nEdging\n*Ssk, yo; rep from * to end.\nKfb in each st."
  )
  expect tab.texts(css(".queue .entry strong")) == ["Unchecked"]
  expect tab.texts(css(".followers .line-number")) == ["7"]
  expect tab.texts(css(".tally li"))[2] == "2 lines unchecked"
  tab.click("Leave unchecked")
  expect tab.texts(css(".finished h2")) == ["Every query has a verdict"]
}

test "stitches that are added after a blank line don't restart the count" with test_tabs {
  added = each("Cast on 8 sts at underarm.", "Pick up and knit 8 sts along edge.")
  text = "Cast on 80 sts.\nRow 1: Knit.\n\n{added}\nNext row: Knit. (88 sts)"
  expect counted(text) == "80 80 - ? ~"
  expect counted(text.replace("Row 1: Knit.", "Row 1: K2, zq, k to end.")) == "80 ? - ? ~"
  tab = open_with(text)
  expect shown_queue(tab) == (["Unchecked"], ["5"]) and tab.count(css(".repair")) == 0
}

test "a piece still starts at the first cast-on, after a bind-off, and under a heading"
    with test_tabs {
  pieces = """
    Row 1: *K1, p1; rep from * to end.

    Cast on 20 sts.
    Row 1: K20.
    Bind off.

    Cast on 8 sts.
    Row 1: K8.

    Sleeve
    Cast on 12 sts.
    Row 1: K12.
    """
  expect counted(pieces) == "? - 20 20 0 - 8 8 - - 12 12"
}

test "a cast-on below a few bound-off stitches is unchecked, and below all of them is repaired"
    with test_tabs {
  text = "Cast on 20 sts.\nBind off 5 sts at beg of next 2 rows.\n\nCast on 9 sts.\nRow 1: K8."
  tab = open_with(text)
  expect shown_queue(tab) == (["Unchecked"], ["5"])
    and tab.texts(css(".explanation"))
      == ["It may add stitches or start a new piece. A heading above it would start one."]
  other = open_with(text.replace("5 sts", "10 sts"))
  other.click("Accept: Cast on 8 instead of 9")
  expect other.is_visible("Every row adds up")
}

test "a pick-up is repaired, and named in the letter, as a pick-up" with test_tabs {
  tab = open_with("""
    Sizes: S (M)
    Neckband
    Pick up and knit 81 (88) sts.
    Rnd 1: *K2, p2; rep from * around. (80 (88) sts)
    """)
  expect open_queries(tab) == ["Neckband, Rnd 1"] and tab.texts(css(".queue .size-tag")) == ["S"]
  expect tab.texts(css(".repair strong"))[0] == "Pick up 80 instead of 81"
  tab.click("Accept: Pick up 80 instead of 81")
  expect open_queries(tab) == []
  letter = copy_of(tab, "Letter")
  expect letter.contains("1. Neckband, Pick-up, size S (line 3)\n")
  expect letter.contains("Now: Pick up and knit 80 (88) sts.\n")
}

fn first_repair(start: Str) -> Text { offered("{start}\nRow 2: *K2, p2; rep from *. (80 sts)")[0] }

// Under a row's label, it goes by what the label calls the row.
test first_repair {
  "Cast on 81 sts."                   => "Cast on 80 instead of 81"
  "Neckband: Pick up 81 sts."         => "Pick up 80 instead of 81"
  "Row 1: Pick up 81 sts."            => "Cast on 80 instead of 81"
  "Pick-up (RS row): Pick up 81 sts." => "Pick up 80 instead of 81"
}
