// Changes each number that a repair could, in one size or in all, and reads the written line back.
// The lines are spelled as awkwardly as the page allows.
import ../rules/counts { Instruction }
import ../rules/pattern { Edit, Pattern }
import ../rules/rows { Amount, Count }
import ./manuscript
import ./writer

const scraps: List<Str> = [
  "k2",
  "K 2",
  "k2 (3, 4)",
  "k(2, 3, 4)",
  "k2 [3: 4]",
  "k2 (3) [4]",
  "knit two",
  "knit-two",
  "k1tbl",
  "sl1wyif",
  "k02",
  "CO12",
  "BO 2sts",
  "k2tog twice",
  "k2tog-twice",
  "[k1, yo] once",
  "(yo)x2",
  "[yo]2x",
  "[yo] 3times",
  "[yo]three times",
  "*k2; rep from * twice more",
  "k to last 3",
  "k to last three sts",
  "Rep Row 1 twice",
  "Rep Row 1-twice",
  "Rep Row 1.twice",
  "Rep Row 1,3 times",
  "Inc 4 evenly",
  "psso",
  "10 sts",
  "(10 sts)",
  "(9, 10, 11 sts)",
  "(2 sts dec’d)",
  "two sts",
  "(2, 10 sts)",
]

const joints: List<Str> = [", ", ",", " ", "", "-", " – ", ".", ";", "'", "/", "\u{a0}"]

// The figures that the line counts with.
fn counted_figures(instruction: Instruction) -> List<Size> {
  if instruction is :cast_on(start) { return start.figures }
  :work(work) = instruction else return []
  var amounts: List<Amount> = [
    Amount { figure: work.total },
    Amount { figure: work.change?.figure },
  ]
  if work.rounds is :times(amount) { amounts.push(amount) }
  for part in work.rows.flat_map(row => row.parts) {
    amounts.extend(part.terms.flat_map(term => term.factors))
    match part.extent {
      :times(amount) | :until(amount, _) | :to_marker(amount, _) => amounts.push(amount)
    }
  }

  amounts.filter_map(amount => amount.figure)
}

fn read(line: Str) -> Pattern {
  manuscript.read(["Sizes: S (M, L)", "CO 10", "Row 1: Knit", line], []).pattern
}

fn expect_round_trips(line: Str, sizes: [Size], to: Count) {
  before = read(line)
  for figure in counted_figures(before.instructions[3]) {
    var fixed = copy before
    for size in sizes {
      fixed.fix(size, [Edit { figure, from: before.numbers[size][figure], to }])
    }

    written = writer.write_line(line, 3, fixed)
    after = read(written)
    expect (line, written, after.numbers) == (line, written, fixed.numbers)
    for other in 0..3 {
      expect (line, written, after.check(other)) == (line, written, fixed.check(other))
    }
  }
}

test "any two scraps, however they're joined, read back with a number changed" {
  set_time_limit(180s)
  first = scraps[each(0..scraps.size)]
  for joint in joints {
    for second in scraps {
      expect_round_trips("{first}{joint}{second}", [1], 7)
      expect_round_trips("{first}{joint}{second}", [0, 1, 2], 15)
    }
  }
}

test "a repair before a hyphen doesn't leave the row unreadable in the other sizes" {
  expect read("k2 (3, 2)-p8").check(0)[3].is_sound()
}

test "a number word that digits couldn't replace leaves its row unchecked" {
  expect read(each("knit-ten", "Rep Row 1.twice", "knit ten.10 sts")).instructions[3] is :unread
}
