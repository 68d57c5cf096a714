// Lines that work earlier rows again, such as "Rep Rows 3–4 5 (6, 7) more times".
import ../rules/markers { Course, Cue }
import ../rules/rows { Amount, Row }
import ../rules/work { RowRange, Work }
import ./cursor { Cursor, Problem }
import ./history { History }
import ./labels { RowLabel }
import ./schedules
import ./vocabulary { plural_row_word, row_word }

const verbs: List<Str> = ["rep|repeat", "work|same? as", "work"]

// Returns none if the line isn't a repeat of rows.
pub fn read_repeat(body: Cursor, label: RowLabel?, history: History) -> Work? {
  var cursor = copy body
  if not cursor.has(row_word) or not cursor.eat_any(verbs) { return none }

  before = cues_to_repeat(cursor, label, history)
  positions = referred_to(edit cursor, history) else {
    if body.sees("work") and not body.sees("work as|{row_word}") { return none }
    fail why_not_found(body, history)
  }

  rows = positions.map(position => history.rows[position])
  cursor.eat(",")
  start = cursor.at
  has_interval = rows.size == 1 and schedules.eat_interval(edit cursor)
  (row_count, is_range) = (label?.row_count else 1, label?.is_range == true)
  interval = Cursor { ..cursor.up_to(cursor.at), at: start }
  per_round: List<Int> = if has_interval and is_range {
    schedules.spacing(interval)
  } else {
    [rows.size]
  }

  course = if has_interval {
    schedules.at_intervals(interval, history.recent.rows_since(rows[0]), is_range)
  } else {
    Course { before, is_unordered: may_have_gaps(rows, body, history) }
  }

  if not cursor.is_done() {
    work = schedules.read_rounds(cursor, rows, course, is_repeat: body.sees("rep|repeat"))
    return if is_range { held_to_range(work, row_count, per_round, body) } else { work }
  }

  width = per_round[0]
  is_whole = width > 0 and row_count % width == 0 and per_round.all(count => count == width)
  if label is not none and is_whole {
    return Work { rounds: :times(Amount { plus: row_count / width }), rows, course }
  }

  fail body.unclear_rest("It doesn’t say how many times.")
}

fn why_not_found(body: Cursor, history: History) -> Problem {
  if history.recent.has_unread() {
    return Problem { reason: :repeats_unread_row, span: body.span_from(body.at) }
  }

  if history.recent.vouched_line() is some(line)
      and body.has("last|these|this|previous #? {row_word}") {
    return body.unclear_rest(
      "It reaches back past line {line + 1}, which may have rows of its own. Name the rows instead, as in “Rep Rows 1–2”."
    )
  }

  body.unclear_rest("The page can’t find the rows that it repeats in this piece.")
}

// Whether the words are a repeat that could be read if its rows were there.
pub fn is_repeat_of_rows(words: Cursor) -> Bool {
  var cursor = copy words
  ways: List<Str> = [
    "the? last|these|this|previous #? {row_word}",
    "{row_word} # -|to|through|and|& #",
    "{row_word} #",
  ]
  if not (cursor.eat_any(verbs) and cursor.eat_any(ways)) { return false }
  cursor.eat(",")
  _ = schedules.eat_interval(edit cursor)
  _ = schedules.read_rounds(cursor, [], Course {}, is_repeat: true) catch problem {
    return problem.reason is :wrong_size_count(_, _)
  }

  true
}

// Where every other row is implied, as by "all WS rows", one may come before "Rep Rows 1–4".
fn cues_to_repeat(rows: Cursor, label: RowLabel?, history: History) -> List<Cue> {
  var cursor = copy rows
  if history.numbering.standing is none
      or label?.numbers.is_empty() == false
      or not cursor.eat(row_word) {
    return []
  }

  [:numbered(cursor.plain_number() else return [], true)]
}

// "The last 2 rows" may have had others between them, if their numbers or their sides say so.
fn may_have_gaps(rows: [Row], body: Cursor, history: History) -> Bool {
  if rows.size == 1 or not body.has("last|these|previous") { return false }
  for at in 1..rows.size {
    if rows[at].side is not none and rows[at].side == rows[at - 1].side { return true }
  }

  not history.recent.are_unbroken(rows.size)
}

// A stated number of rounds has to come to the label's rows in every size. `per_round` has one
// number for them all, or one for each.
fn held_to_range(take work: Work, row_count: Size, per_round: [Int], body: Cursor) -> Work {
  :times(amount) = work.rounds else return work
  times = body.figures[amount.figure else return work]
  worded = List.filled_by(
    max(times.numerals.size, per_round.size),
    size => (times.printed(size) + amount.plus) * (per_round.get(size) else per_round[0]),
  )
  if worded.any(count => count != row_count) {
    fail Problem { reason: :wrong_row_count(row_count, worded), span: body.rest_span() }
  }

  if per_round.any(count => count != per_round[0]) {
    fail body.unclear_rest(
      "Its label is for all sizes, but its rows are spaced differently in each."
    )
  }

  Work { ..work, range: RowRange { rows: row_count, per_round: per_round[0] } }
}

// Moves past "the last 2 rows", "dec row" or "Rows 1–4", and returns those rows' positions.
fn referred_to(edit cursor: Cursor, history: History) -> List<Size>? {
  if cursor.eat("the? last|these|this|previous") {
    if cursor.sees(plural_row_word) { return none }
    count = cursor.plain_number() else 1
    return if cursor.eat(row_word) { history.recent.last(count) } else { none }
  }

  if not cursor.eat(row_word) {
    start = cursor.at
    while not cursor.is_done() and not cursor.eat(row_word) { cursor.at += 1 }
    name = Cursor { ..cursor.up_to(cursor.at), at: start }
    if name.has("#|{plural_row_word}") { return none }
    return [try history.nearest_called(name)]
  }

  first = try cursor.plain_number()
  is_pair = cursor.eat("and|&")
  last = if is_pair or cursor.eat("-|to|through") { try cursor.plain_number() } else { first }
  if is_pair and last != first + 1 { return none }
  history.numbering.range(first, last)
}
