// Shaping that's described and not spelled out, such as "Dec 1 st at each end of next row".
import ../rules/markers { Course, Cue }
import ../rules/rows { Amount, Part, Row, Step, Stitch, Term, one }
import ../rules/work { Work }
import ./cursor { Cursor }
import ./schedules
import ./steps
import ./turns
import ./vocabulary { row_word, sts }

// Returns none if the line isn't of that kind.
pub fn read_shaping(body: Cursor) -> Work? {
  var cursor = copy body
  cursor.eat("knit|k|purl|p|work to? end|across|around? ,")
  start = cursor.at
  stitch = try read_verb(edit cursor)
  count = try cursor.amount_in("# {sts}?")
  term = Term { ..stitch, factors: [count] }

  (edge, width) = at_edge(stitch, count)
  if cursor.eat("at? each|both end|ends|side|sides|edge|edges") {
    between = steps.plain_stitches(:until(width, 0))
    return read_schedule(cursor, row_with([term, term], [edge, between, edge], cursor, start))
  }

  at_start = "at the? beg|beginning|start of the? next"
  times = cursor.amount_in("{at_start} # {row_word}")
  is_spaced = cursor.eat("evenly spaced? across|around? the? {row_word}?")
  is_once = is_spaced or cursor.eat("{at_start} {row_word}")
  if not cursor.is_done() or (times is none and not is_once) { return none }
  spaced = Stitch { uses: Amount { plus: stitch.uses }, makes: stitch.makes, kind: :spaced }
  first: Step = if is_spaced { :stitches(spaced, :times(count)) } else { edge }
  row = row_with([term], [first, steps.plain_stitches(steps.to_the_end)], cursor, start)
  Work { rows: [row], rounds: :times(times else one) }
}

// The shaping at one edge, and the stitches that it takes. A decrease is worked as one stitch, so
// that it keeps as near to the edge as it can.
fn at_edge(term: Term, count: Amount) -> (Step, Amount) {
  if term.uses == 0 {
    return (:stitches(Stitch { uses: Amount {}, makes: 1 }, :times(count)), Amount {})
  }

  if term.makes == 0 {
    return (:stitches(Stitch { uses: one, makes: 0, kind: :gone }, :times(count)), count)
  }

  uses = Amount { ..count, plus: 1 }
  (:stitches(Stitch { uses, makes: 1 }, :times(one)), uses)
}

fn read_verb(edit cursor: Cursor) -> Term? {
  if cursor.eat("inc|increase|increasing") { return Term { uses: 0, makes: 1 } }
  if cursor.eat("dec|decrease|decreasing") { return Term { uses: 2, makes: 1 } }
  if cursor.eat_any(vocabulary.bind_off) { return Term { uses: 1, makes: 0 } }
  if cursor.eat_any(vocabulary.cast_on) { return Term { uses: 0, makes: 1 } }
  none
}

// A row that has these stitches, and is otherwise plain.
fn row_with(take terms: List<Term>, take order: List<Step>, cursor: Cursor, start: Size) -> Row {
  parts: List<Part> = [
    Part { span: cursor.span_from(start), terms },
    steps.plain_to_end(cursor.line),
  ]
  Row(parts, order)
}

// Reads "of next row", "every 6th row 8 times" or "of next row, then every 6th row 7 more times".
fn read_schedule(rest: Cursor, take row: Row) -> Work? {
  var cursor = copy rest
  cursor.eat("of|on the? needle?")
  has_first = cursor.eat("on? the? next|this rs|ws? {row_word}?")
  if not has_first { cursor.eat(row_word) }
  side = turns.side_in(rest.up_to(cursor.at))
  first: List<Cue> = if side is some(wanted) { [:some_rows, :next_is(wanted)] } else { [] }
  if cursor.is_done() { return Work { rows: [row], course: Course { first } } }

  // After "next row and every 6th row", a bare "7 times" may or may not count the first.
  follows = cursor.eat(",? and? then")
  cursor.eat(",? and?")
  start = cursor.at
  if not schedules.eat_interval(edit cursor) { return none }
  interval = Cursor { ..cursor.up_to(cursor.at), at: start }

  // "Every RS row" begins with the next of those, however soon it comes.
  var course =
    schedules.at_intervals(interval, if turns.side_in(interval) is none { 0 } else { none })
  if has_first { course.first = first }
  cursor.eat(",")
  var work = schedules.read_rounds(cursor, [row], course, is_repeat: follows, is_new: not has_first)
  if has_first and work.rounds is :to_total(_) { work.rounds = :to_total(true) }
  if has_first and work.rounds is :times(amount) {
    work.rounds = :times(Amount { ..amount, plus: amount.plus + 1 })
  }

  work
}
