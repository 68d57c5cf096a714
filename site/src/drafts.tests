import test_tabs { open_tab }

with test_tabs

test "a half-written question outlasts a look at the counts" {
  tab = open_tab("/")
  tab.click("Ask the designer")
  tab.type("Your question", "Did you mean")
  tab.click("Counts")
  tab.click("Queries")
  expect tab.is_visible("Add to the letter") and tab.value("Your question") == "Did you mean"
}

test "whatever she's writing is still there when she comes back from anywhere else" {
  set_time_limit(180s)
  tab = open_tab("/")
  tab.click("Ask the designer")

  // Each is the way to a field, and its name.
  places: List<(Str, Str)> = [
    ("Back, Row 1, size L", "Your question"),
    ("Collar, Rnd 2", "Reword the line"),
    ("Edit text", "Pattern"),
    ("Paste a pattern", "Pattern"),
  ]
  for is_back in [false, true] {
    for (way, field) in places {
      tab.click(way)
      if is_back {
        expect tab.value(field) == "Draft at {way}"
      } else {
        tab.type(field, "Draft at {way}")
      }

      tab.press("escape")
    }

    tab.click("Letter")
    tab.click("Queries")
  }
}

test "Cancel throws a question away" {
  tab = open_tab("/")
  tab.click("Ask the designer")
  suggested = tab.value("Your question")
  tab.type("Your question", "Did you mean")
  tab.click("Cancel")
  tab.click("Ask the designer")
  expect tab.value("Your question") == suggested
}
