import json
import test_tabs { css, open_tab }
import ../review/job { Correction, Job, Verdict }
import ../tests/helpers/page { open_with }

with test_tabs

test "the corrected pattern marks what changed, and the letter that's copied lists it" {
  tab = open_tab("/")
  tab.click("Accept: Cast on 98 instead of 89")
  tab.click("Corrected pattern")
  expect tab.texts(css(".pattern del")) == ["89"] and tab.texts(css(".pattern ins")) == ["98"]
  tab.click("Letter")
  tab.click("Copy")
  copied = tab.copied() else ""
  expect copied.starts_with("Stitch count queries: Harbour Pullover\n")
  expect copied.contains("Now: With smaller needles, cast on 82 (90, 98, 106, 114) sts.")
}

// No offer changes the 2 of "k2tog", so the verdict is put straight into storage.
test "a corrected text that wouldn't read back comes with a warning" {
  text = "Sizes: S (M)\nCO 8\nk2tog, k to end"
  tab = open_with(text)
  tab.click("Corrected pattern")
  expect tab.count(css(".document .alert")) == 0
  correction = Correction { line: 2, start: 1, from: 2, to: 3 }
  verdict = Verdict { line: 2, size: 1, fault: :misfit(8, 9), decision: :repaired([correction]) }
  tab.store(:local, "job", json.encode(Job { text, verdicts: [verdict] }))
  tab.reload()
  tab.click("Corrected pattern")
  expect tab.has_text(css(".document .alert"), "reads this text differently")
}
