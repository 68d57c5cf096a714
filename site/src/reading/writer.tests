import ../rules/pattern { Edit }
import ./manuscript

// The line, after one of its figures has been changed in the middle one of three sizes.
fn rewritten(text: Str, figure: Size, to: rows.Count) -> Text {
  var pattern = manuscript.read([text, "Sizes: S (M, L)"], []).pattern
  pattern.fix(1, [Edit { figure, from: pattern.numbers[1][figure], to }])
  write_line(text, 0, pattern)
}

test "only the one size's number is replaced, and the punctuation is kept" {
  expect rewritten("CO 82 [91:98]  sts – loosely", 0, 100) == "CO 82 [100:98]  sts – loosely"
}

test "a shared number is written out for each size" {
  expect rewritten("K2, p2", 1, 3) == "K2, p2 (3, 2)"
  expect rewritten("K2-p2", 0, 3) == "K2 (3, 2)-p2"
  expect rewritten("k1tbl", 0, 2) == "k1 (2, 1) tbl"
  expect rewritten("[k1, yo] twice, k1", 1, 3) == "[k1, yo] 2 (3, 2) times, k1"
}

test "a shared number that's changed in every size stays shared" {
  var pattern = manuscript.read(["k2 (2), [yo] twice"], []).pattern
  for size in 0..2 { pattern.fix(size, [Edit { figure: 1, from: 2, to: 3 }]) }
  expect write_line("k2 (2), [yo] twice", 0, pattern) == "k2 (2), [yo] 3 times"
}

test "a line with no corrections is written as it was" (text: Text) {
  expect write_line(text, 0, manuscript.read([text], []).pattern) == text
}

test "a line can be read for one size" {
  text = "k4 (5, 6), [m1, k2] twice"
  span = Span { line: 0, start: 0, end: text.size }
  expect for_size(text, span, manuscript.read([text], []).pattern, 2) == "k6, [m1, k2] twice"
}
