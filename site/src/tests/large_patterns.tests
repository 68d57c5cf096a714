// A pattern far longer than a real sweater's, with nine sizes and a wrong total every ten rows.
import json
import test_tabs { css }
import ../review/job { Job, Verdict }
import ./helpers/page { open_with }

fn graded(first: Int) -> Text {
  "{first} ({List.filled_by(8, size => "{first + (size + 1) * 8}").join(", ")})"
}

fn long_pattern(piece_count: Int) -> Text {
  var text = "Sizes: 1 (2, 3, 4, 5, 6, 7, 8, 9)\n"
  for piece in 0..piece_count {
    text.add("\n# Piece {piece + 1}\nCast on {graded(80)} sts.\n")
    for row in 0..25 {
      total = 82 + row * 2 + if row % 5 == 4 { 1 } else { 0 }
      text.add("Row {row * 2 + 1}: K1, m1, k to last st, m1, k1. ({graded(total)} sts)\n")
      text.add("Row {row * 2 + 2}: *K1, p1; rep from * to end.\n")
    }
  }

  text
}

test "a long pattern with many faults can be worked through" with test_tabs {
  set_time_limit(120s)
  tab = open_with(long_pattern(8))
  expect tab.texts(css(".tally li"))
    == ["360 first faults", "0 errors that follow", "0 lines unchecked"]
  tab.click("Accept: Print 90 instead of 91")
  expect tab.texts(css(".tally li"))[0] == "359 first faults"
}

test "so can one in which every faulty row is repeated" with test_tabs {
  set_time_limit(120s)
  var text = "Sizes: 1 (2, 3, 4, 5, 6, 7, 8, 9)\nCast on {graded(80)} sts.\n"
  for section in 0..40 {
    text.add("Row 1: K1, m1, k to last 2 sts, m1, k1. ({graded(82 + section * 4)} sts)\n")
    text.add("*K1, p1; rep from * to end.\n".repeat(8))
    text.add("Rep Row 1 once more. ({graded(84 + section * 4)} sts)\n")
  }

  expect open_with(text).texts(css(".tally li"))
    == ["360 first faults", "360 errors that follow", "0 lines unchecked"]
}

test "so can a long yoke that has a fault at its markers every few rounds" with test_tabs {
  set_time_limit(120s)
  var text = "Sizes: 1 (2, 3, 4, 5, 6, 7, 8, 9)\n"
  for piece in 0..4 {
    text.add("# Yoke {piece + 1}\nCast on {graded(160)} sts.\n")
    text.add("Set-up rnd: [K20, pm] 7 times, k to end.\n")
    for section in 0..10 {
      text.add("Inc rnd: *K1, m1, k to 1 st before m, m1, k1, sm; rep from * around.\n")
      text.add("Rep Inc rnd every other rnd 3 more times. ({graded(224 + section * 64)} sts)\n")
      text.add("Next rnd: *K2, p2; rep from * to end.\n".repeat(6))
      text.add("Next rnd: K{20 + section * 9 + 9}, sm, k to end.\n")
    }
  }

  tab = open_with(text)
  expect tab.texts(css(".tally li"))
    == ["360 first faults", "0 errors that follow", "0 lines unchecked"]
  tab.click("Accept: Change “K29” to “K28”")
  expect tab.texts(css(".tally li"))[0] == "359 first faults"
}

test "so can one with hundreds of lines that have been vouched for" with test_tabs {
  set_time_limit(120s)
  text = long_pattern(8).replace("Row ", "Cont straight until it meas 9 cm.\nRow ")
  var job = Job { text }
  for line, words in text.lines() {
    if words.starts_with("Cont") and line > 4 {
      job.decide(Verdict { line, size: none, fault: :unread, decision: :vouched })
    }
  }

  tab = open_with("")
  tab.store(:local, "job", json.encode(job))
  tab.reload()
  expect tab.texts(css(".tally li"))
    == ["315 first faults", "0 errors that follow", "100 lines unchecked"]
  tab.click("Count stays the same")
  expect tab.texts(css(".tally li"))
    == ["360 first faults", "0 errors that follow", "0 lines unchecked"]
  tab.click("Letter")
  expect tab.count(css(".letter section:last-child li")) == 400
}
