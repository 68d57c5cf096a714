// How a query explains its fault, and what it says of each repair.
import test_tabs { css, open_tab }
import ./helpers/page { followers, open_queries, open_with }

with test_tabs

test "a row that falls short says by how much" {
  tab = open_with("CO 10\nk3, k2tog, k2")
  expect tab.texts(css(".explanation"))
    == ["There are 10 sts on the needle. The row uses 7, which leaves 3 unworked."]
}

test "a stated change is compared with the real one, and drawn" {
  tab = open_with("CO 10\nKnit (10 sts)\nkfb, k to end (3 sts dec'd)")
  expect tab.texts(css(".query h2")) == ["Says it loses 3 sts but gains 1 st"]
  expect tab.texts(css(".legend dd")) == ["2", "9", "4"]
    and tab.count(css(".bundle.tone-spare i")) == 4
}

test "a repeat of rows shows the row that stops fitting, when it does" {
  tab = open_with("CO 10\nRow 1: k2tog, k to end\nRow 2: *p3; rep from *\nRep Rows 1-2 once more")
  expect tab.texts(css(".explanation")) == [
    "After 1 row of this there are 8 sts on the needle. That leaves 8 for a repeat of 3, which goes 2 times with 2 over.",
  ]
  expect tab.texts(css(".legend dt")) == ["*p3; rep from *", "Left over"]
}

test "each repair marks its number, and says how many errors it leaves" {
  tab = open_tab("/")
  expect tab.texts(css(".best mark")) == ["98"]
  tab.click(css("summary"))
  expect tab.texts(css("details strong"))[0] == "Cast on 90 instead of 89"
  expect tab.texts(css("details .effect"))[0]
    == "The line adds up. Leaves 4 of the 6 errors that follow."
}

test "a repair that upsets a later line says so, and isn't the one in green" {
  tab = open_with("CO 11\n*k2, p2; rep from *\nk11")
  expect tab.count(css(".best")) == 0
  expect tab.texts(css(".effect"))[0] == "The line adds up. Upsets 1 line that added up."
}

test "one repair corrects a run of totals, and is settled as one" {
  tab = open_with("""
    Cast on 40 sts.
    Row 1: K2tog, k to end. (38 sts)
    Row 2: K2tog, k to end. (37 sts)
    Row 3: K2tog, k to end. (36 sts)
    """)
  expect open_queries(tab) == ["Row 1"] and followers(tab) == ["3", "4"]
  title = "Print 39 instead of 38, and correct 2 later totals"
  expect tab.texts(css(".repair strong"))[0] == title
  tab.click("Accept: {title}")
  expect tab.texts(css(".settled span")) == ["38 → 39, 37 → 38, 36 → 37"]
  tab.click("Corrected pattern")
  expect tab.is_visible("3 lines corrected")
}
