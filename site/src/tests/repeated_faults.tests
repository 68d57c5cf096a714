// A slip in a row is one query, however often that row is repeated.
import test_tabs { css }
import ./helpers/page { open_with, shown_queue }

test "a row that doesn't fit is one query, and one item in the letter" with test_tabs {
  tab = open_with("""
    Cast on 41 sts.
    Row 1: K3, *yo, k2, sk2p, k2, yo, k1; rep from * to last 6 sts, k5.
    Row 2: Purl.
    Rows 3-10: Rep Rows 1-2.
    Rep Rows 1-2 10 more times.
    """)
  expect shown_queue(tab) == (["Uses 40 of 41 sts"], ["4", "5"])
  expect tab.texts(css(".tally li"))[..2] == ["1 first fault", "2 errors that follow"]
  tab.click("Letter")
  expect tab.texts(css(".letter li strong")) == ["Row 1 (line 2)"]
  expect tab.is_visible("This also throws out lines 4 and 5.")
  tab.click("Queries")
  tab.click("Accept: Change “k5” to “k6”")
  expect tab.is_visible("Every row adds up")
}

test "a repeat follows from its row in one size, and is a first fault in another" with test_tabs {
  tab = open_with("""
    Sizes: S (M, L)
    Cast on 60 (64, 68) sts.
    Inc row: K2, m1, k to last 2 (3, 2) sts, m1, k2. (62 (66, 70) sts)
    Rep Inc row every 4th row 4 more times. (70 (74, 80) sts)
    """)
  expect shown_queue(tab) == (["Uses 63 of 64 sts", "Says 80 sts but makes 78"], ["4"])
  expect tab.texts(css(".queue .size-tag")) == ["M", "L"]
  expect tab.texts(css(".tally li"))[..2] == ["2 first faults", "1 error that follows"]
}

test "what a repair to a repeated row would clear follows from that row" with test_tabs {
  tab = open_with("""
    Cast on 40 sts.
    Row 1: [K4, m1] 3 times, k to end. (44 sts)
    Row 2: Purl.
    Rep Rows 1-2 twice more. (52 sts)
    Row 7: K52.
    """)
  expect shown_queue(tab) == (["Says 44 sts but makes 43"], ["4", "5"])
  expect tab.texts(css(".repair strong"))[0] == "Change “3 times” to “4 times”"
  expect tab.texts(css(".best .effect")) == ["The line adds up. Clears all 2 errors that follow."]
  tab.click(css("summary"))
  tab.click("Accept: Print 43 instead of 44")
  expect shown_queue(tab) == (["Says 52 sts but makes 49"], ["5"])
}

test "a repeat that's still wrong once its row is repaired becomes a query" with test_tabs {
  tab = open_with("""
    Cast on 60 sts.
    Inc row: K2, m1, k to last 3 sts, m1, k2. (62 sts)
    Rep Inc row every 4th row 4 more times. (72 sts)
    """)
  expect shown_queue(tab) == (["Uses 59 of 60 sts"], ["3"])
  expect tab.texts(css(".followers .muted")) == [
    "Each line below repeats this row, or comes out right with a count that the designer may have meant.",
  ]
  tab.click("Accept: Change “3 sts” to “2 sts”")
  expect shown_queue(tab) == (["Says 72 sts but makes 70"], [])
}
