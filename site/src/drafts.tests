import test_tabs { open_tab }

with test_tabs

test "a half-written question outlasts a look at the counts" {
  tab = open_tab("/")
  tab.click("Ask the designer")
  tab.type("Your question", "Did you mean")
  tab.click("Counts")
  tab.click("Queries")
  expect tab.is_visible("Add to the letter") and tab.value("Your question") == "Did you mean"
}
