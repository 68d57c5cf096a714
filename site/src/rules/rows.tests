const nowhere = Span { line: 0, start: 0, end: 0 }

fn knit(count: Int) -> Term {
  Term { uses: 1, makes: 1, factors: [Amount { plus: count }] }
}

fn once(take terms: List<Term>) -> Part { Part { span: nowhere, terms } }

fn to_last(leave: Int, take terms: List<Term>) -> Part {
  Part { span: nowhere, terms, extent: :until(Amount { plus: leave }, 1) }
}

// Returns what the row uses, the count after it and whether it's exact.
fn summary(take parts: List<Part>, available: Int) -> (Int, Int, Bool)? {
  worked = try Row(parts, []).work([], available)
  (worked.uses(), worked.after(), worked.is_exact())
}

test "a repeat fits only a whole number of times" {
  rib: List<Part> = [once([knit(2)]), to_last(0, [knit(4)])]
  expect summary(rib, 82) == (82, 82, true)
  expect summary(rib, 83) == (82, 83, false)
  expect summary(rib, 2) == (6, 2, false)
}

test "decreases and increases change the count" {
  k2tog = Term { uses: 2, makes: 1 }
  yarn_over = Term { uses: 0, makes: 1 }
  expect summary([to_last(0, [knit(3), k2tog])], 20) == (20, 16, true)
  expect summary([to_last(0, [knit(3), yarn_over])], 21) == (21, 28, true)
}

test "a repeat that stops early is wrong even if the rest of the row takes up the slack" {
  expect summary([to_last(2, [knit(4)]), once([knit(3)])], 11) == (11, 11, false)
}

test "a figure takes its value from the size" {
  figure = Amount { figure: 1, plus: 1 }
  expect figure.value([10, 20]) == 21
}

test "a row that never ends, or is absurdly long, isn't counted" {
  expect summary([to_last(0, [Term { uses: 0, makes: 1 }])], 10) is none
  huge = Term { uses: 1, makes: 1, factors: List.filled(6, Amount { plus: 9999 }) }
  expect summary([once([huge])], 10) is none
}
