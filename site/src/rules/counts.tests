import ./rows { Amount, Part, Row, Span, Term }
import ./work { Change }

const cast_on = Instruction.cast_on(CastOn { figures: [0] })

// A row that knits two together, and then knits to the end.
fn decrease() -> Row {
  span = Span { line: 0, start: 0, end: 0 }
  k2tog = Part { span, terms: [Term { uses: 2, makes: 1 }] }
  rest = Part { span, terms: [Term { uses: 1, makes: 1 }], extent: :until(Amount {}, 0) }
  Row([k2tog, rest], [])
}

fn after_ten(take work: Work, printed: Count) -> Check {
  check_lines([cast_on, :work(work)], [10, printed])[1]
}

test "the count passes from line to line, and over notes" {
  row = Instruction.work(Work { rows: [decrease()] })
  checks = check_lines([cast_on, row, :note, row], [10])
  expect checks.map(check => check.after()) == [10, 9, none, 8]
}

test "an unread line leaves the rest of its piece unchecked, but not the next piece" {
  row = Instruction.work(Work { rows: [decrease()] })
  checks = check_lines([cast_on, :unread, :note, row, cast_on, row], [10])
  ten = Check.cast_on(Needle { count: 10 })
  expect checks[..5] == [ten, :unchecked(1), :skipped, :unchecked(1), ten]
  expect checks[5].after() == 9
}

test "a printed total or change is compared with the count" {
  expect after_ten(Work { rows: [decrease()], total: 1 }, 9).is_sound()
  expect after_ten(Work { rows: [decrease()], total: 1 }, 8).mismatch() == :total(8, 9)
  decreased = Work { rows: [decrease()], change: Change { figure: 1, is_decrease: true } }
  expect after_ten(decreased, 1).is_sound()
  expect after_ten(decreased, 2).mismatch() == :change(-2, -1)
}

test "rows are repeated a number of times, or until a total" {
  repeated = Work { rows: [decrease()], rounds: :times(Amount { figure: 1 }) }
  expect after_ten(repeated, 0).after() == 10
  expect after_ten(repeated, 4).after() == 6
  expect after_ten(repeated, 10).mismatch() == :misfit(9)
  pairs = Work { rows: [decrease(), decrease()], rounds: :to_total(false), total: 1 }
  expect after_ten(pairs, 4).is_sound()
  expect after_ten(pairs, 5).mismatch() == :total(5, 4)
}

test "shaping that's repeated to a length has no known count" {
  expect after_ten(Work { rows: [decrease()], rounds: :to_length }, 0) == :unchecked(1)
  expect after_ten(Work { rows: [], rounds: :to_length }, 0).after() == 10
}
