// Reads back the sentences, figures and marks that an editor would rely on.
import json
import test_tabs { css, open_tab }
import ./review/job { Correction, Job, Verdict }
import ./tests/helpers/page { open_with }

with test_tabs

test "a row that falls short says by how much" {
  tab = open_with("CO 10\nk3, k2tog, k2")
  expect tab.texts(css(".explanation"))
    == ["There are 10 sts on the needle. The row uses 7, which leaves 3 unworked."]
}

test "a stated change is compared with the real one, and drawn" {
  tab = open_with("CO 10\nKnit (10 sts)\nkfb, k to end (3 sts dec'd)")
  expect tab.texts(css(".query h2")) == ["Says it loses 3 sts but gains 1 st"]
  expect tab.texts(css(".legend dd")) == ["2", "9", "4"]
    and tab.count(css(".bundle.tone-spare i")) == 4
}

test "a repeat of rows shows the row that stops fitting, when it does" {
  tab = open_with("CO 10\nRow 1: k2tog, k to end\nRow 2: *p3; rep from *\nRep Rows 1-2 once more")
  expect tab.texts(css(".explanation")) == [
    "After 1 row of this there are 8 sts on the needle. That leaves 8 for a repeat of 3, which goes 2 times with 2 over.",
  ]
  expect tab.texts(css(".legend dt")) == ["*p3; rep from *", "Left over"]
}

test "each repair marks its number, and says how many errors it leaves" {
  tab = open_tab("/")
  expect tab.texts(css(".best mark")) == ["98"]
  tab.click(css("summary"))
  expect tab.texts(css("details strong"))[0] == "Cast on 90 instead of 89"
  expect tab.texts(css("details .effect"))[0]
    == "The line adds up. Leaves 4 of the 6 errors that follow."
}

test "a repair that upsets a later line says so, and isn't the one in green" {
  tab = open_with("CO 11\n*k2, p2; rep from *\nk11")
  expect tab.count(css(".best")) == 0
  expect tab.texts(css(".effect"))[0] == "The line adds up. Upsets 1 line that added up."
}

test "the corrected pattern marks what changed, and the letter that's copied lists it" {
  tab = open_tab("/")
  tab.click("Accept: Cast on 98 instead of 89")
  tab.click("Corrected pattern")
  expect tab.texts(css(".pattern del")) == ["89"] and tab.texts(css(".pattern ins")) == ["98"]
  tab.click("Letter")
  tab.click("Copy")
  copied = tab.copied() else ""
  expect copied.starts_with("Stitch count queries: Harbour Pullover\n")
  expect copied.contains("Now: With smaller needles, cast on 82 (90, 98, 106, 114) sts.")
}

test "holding a key down settles only one query" {
  tab = open_tab("/")
  tab.key_down("s")
  tab.key_repeat("s")
  tab.key_up("s")
  expect tab.count(css(".settled span")) == 1
}

test "a row with no count above it is queued, and the page doesn't say that all adds up" {
  tab = open_with(
    "Cast on 40 sts.\nRow 1: Knit.\nBind off.\n\nEdging\n*Ssk, yo; rep from * to end.\nKfb in each st."
  )
  expect tab.texts(css(".queue .entry strong")) == ["Unchecked"]
  expect tab.texts(css(".followers .line-number")) == ["7"]
  expect tab.texts(css(".tally li"))[2] == "2 lines unchecked"
  tab.click("Leave unchecked")
  expect tab.texts(css(".finished h2")) == ["Every query has a verdict"]
}

// No offer changes the 2 of "k2tog", so the verdict is put straight into storage.
test "a corrected text that wouldn't read back comes with a warning" {
  text = "Sizes: S (M)\nCO 8\nk2tog, k to end"
  tab = open_with(text)
  tab.click("Corrected pattern")
  expect tab.count(css(".document .alert")) == 0
  correction = Correction { line: 2, start: 1, from: 2, to: 3 }
  verdict = Verdict { line: 2, size: 1, fault: :misfit(8, 9), decision: :repaired([correction]) }
  tab.store(:local, "job", json.encode(Job { text, verdicts: [verdict] }))
  tab.reload()
  tab.click("Corrected pattern")
  expect tab.has_text(css(".document .alert"), "reads this text differently")
}
