// How many sizes the page finds, and what that does to the queue and the corrected pattern.
import test_tabs { BrowserTab, css }
import ./helpers/page { open_with }

with test_tabs

fn sizes(tab: BrowserTab) -> List<Text> { tab.texts(css(".strand:not(.names) .size")) }

fn scarf(size_line: Str, total: Int = 45) -> Text {
  "Scarf\n{size_line}\nCast on 42 sts.\nRow 1: K1, m1, k to last st, m1, k1. ({total} sts)\n"
}

test "a scarf's measurements aren't sizes, and its corrected total is one number" {
  size_line = each(
    "Size: 8 x 60 inches (20 x 152 cm)",
    "Size: One size (adult)",
    "Finished size: 20 (51) in (cm)",
  )
  tab = open_with(scarf(size_line))
  expect sizes(tab) == ["One size"]
  expect tab.texts(css(".queue .entry strong")) == ["Says 45 sts but makes 44"]
  tab.click("Accept: Print 44 instead of 45")
  expect tab.is_visible("Every row adds up")
  tab.click("Corrected pattern")
  tab.click("Copy")
  expect tab.copied() == scarf(size_line, total: 44)
}

test "a scarf that lists its sizes has them, though they share every number" {
  tab = open_with(scarf("Sizes: S (M, L)"))
  expect tab.texts(css(".queue .size-tag")) == ["S", "M", "L"]
  expect tab.texts(css(".tally li"))[0] == "3 first faults"
}

fn pullover(size_line: Str) -> Text {
  "{size_line}\nCast on 80 (88, 96) sts.\nRow 1: *K6, k2tog; rep from * to end. (70 (77, 85) sts)"
}

test "the unit after a pullover's sizes isn't another size" {
  (size_line, third) =
    each(("Sizes: 81 (91, 102) cm", "102"), (`Sizes: 32 (36, 40)"`, "40"), ("Size: S (M, L)", "L"))
  tab = open_with(pullover(size_line))
  expect sizes(tab).size == 3 and tab.texts(css(".tally li"))[2] == "0 lines unchecked"
  expect tab.texts(css(".queue .entry strong")) == ["Says 85 sts but makes 84"]
  expect tab.texts(css(".queue .size-tag")) == [third]
}

test "instructions that disagree with the list of sizes are unchecked" {
  tab = open_with(pullover("Sizes: S (M, L) XL"))
  expect sizes(tab) == ["S", "M", "L", "XL"]
  expect tab.texts(css(".tally li"))
    == ["0 first faults", "0 errors that follow", "2 lines unchecked"]
}

test "a child's pattern has the three sizes that it lists" {
  (size_line, third) = each(
    ("Sizes: 2 (4, 6) years", "6"),
    ("Sizes: 0-3 (3-6, 6-12) months", "6-12"),
    ("Sizes: Newborn (3 months, 6 months)", "6 months"),
  )
  tab = open_with(
    "{size_line}\nCast on 40 (44, 48) sts.\nRow 1: K2tog, k to end. (39 (43, 46) sts)"
  )
  expect sizes(tab).size == 3
    and tab.texts(css(".tally li"))
      == ["1 first fault", "0 errors that follow", "0 lines unchecked"]
  expect tab.texts(css(".queue .entry strong")) == ["Says 46 sts but makes 47"]
  expect tab.texts(css(".queue .size-tag")) == [third]
}
