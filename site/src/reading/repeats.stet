// Lines that work earlier rows again, such as "Rep Rows 3–4 5 (6, 7) more times".
import ../rules/markers { Course, Cue, Implied }
import ../rules/rows { Amount, Row, Span }
import ../rules/work { RowRange, Work }
import ./cursor { Cursor, Problem }
import ./labels { RowLabel }
import ./naming { RowName }
import ./schedules
import ./vocabulary { plural_row_word, row_word }

const verbs: List<Str> = ["rep|repeat", "work|same? as", "work"]

// A line that has a name has no position unless it's one row.
pub data Named { name: RowName, position: Size? }

// The rows of the piece so far, by the ways that a later line may refer to them. `numbered`,
// `named` and `latest` hold positions in `rows`.
pub data History {
  rows: List<Row> = [],
  numbered: Map<Int, Size> = Map(),
  named: List<Named> = [],
  // The rows that were worked last, as far back as their order is known.
  latest: List<Size> = [],
  // The row that "and all WS rows" stands for.
  gap_filler: Size? = none,
  // The rows that are worked at several points, and the latest of those that doesn't list them.
  scattered: Set<Size> = Set(),
  standing: Size? = none,
  has_unread_row: Bool = false,
  // The line that `latest` begins after, if that was vouched for.
  vouched_line: Size? = none,
  // The number of the last row that had one, which for the cast-on is 0, and the highest that a
  // label such as "Rows 2, 4 and 6" has listed ahead.
  last_number: Int = 0,
  last_listed: Int = 0,
  // Where each of the latest rows is written, as far back as no other may be implied between them.
  unbroken: List<Span> = [],
}

// A line with no number of its own comes after all the rows that have been listed.
fn History.next_number(self, label: RowLabel) -> Int? {
  if label.numbers.first() is some(number) { return number }
  if @last_listed > @last_number { @last_listed + 1 } else { none }
}

// The cues in a row's label.
pub fn History.cues_of(self, label: RowLabel) -> List<Cue> {
  var cues = copy label.lead
  if @next_number(label) is some(number) { cues.push(:numbered(number, number > @last_number + 1)) }

  if label.side is some(side) { cues.push(:next_is(side)) }
  cues
}

pub fn History.record(edit self, line: Size, label: RowLabel, work: Work) {
  // The numbering has started again, so the old numbers no longer apply.
  if label.numbers.any(number => @numbered.has(number)) {
    @numbered.clear()
    (@gap_filler, @standing, @last_listed) = (none, none, 0)
  }

  if implies_rows(label.lead) { @forget_latest() }
  is_known = work.rounds is :times(amount)
    and amount.figure is none
    and amount.plus * work.rows.size == label.row_count
  @record_order(label, work, is_known)
  first = @rows.size
  if not label.name.parts.is_empty() {
    position: Size? = if is_known and work.rows.size == 1 { first } else { none }
    @named.push(Named { name: label.name, position })
  }

  if not is_known { return @forget_latest() }
  for row in work.rows {
    side = if label.row_count == 1 { label.side } else { none }
    @rows.push(Row { ..row, repeated_from: row.repeated_from + [line], side })
  }

  for i, number in label.numbers { @numbered[number] = first + i % work.rows.size }
  for i in 0..label.row_count { @latest.push(first + i % work.rows.size) }
  if label.covers_gaps { @gap_filler = first }
  if label.is_scattered {
    @forget_latest()
    @scattered.add(first)
    if label.covers_gaps or label.numbers.is_empty() { @standing = first }
  }
}

pub fn History.forget_latest(edit self) { (@latest, @vouched_line) = ([], none) }

// Such a line may have any rows in it.
pub fn History.record_vouched(edit self, line: Size) {
  (@latest, @unbroken, @vouched_line) = ([], [], line)
}

// The rows that need markers among those whose numbers a label skips.
pub fn History.skipped_by(self, label: RowLabel) -> List<Implied> {
  next = @next_number(label) else return []
  if @scattered.is_empty() { return [] }
  var found = Set<(Size, Bool)>()
  for number in @last_number + 1..next {
    is_other_side = (next - number) % 2 == 1
    listed = @numbered.get(number)
    if listed is some(position) and @scattered.has(position) {
      found.add((position, is_other_side))
    } else if is_other_side and @standing is some(position) {
      found.add((position, true))
    }
  }

  var rows = List<Implied>()
  for (position, is_other_side) in found { rows.extend(@implied(position, is_other_side)) }
  rows
}

// The same, for the rows between those of "every 4th row".
pub fn History.spaced_by(self, course: Course) -> List<Implied> {
  if not course.has_interval { return [] }
  @implied(@standing else return [], is_other_side: true)
}

fn History.implied(self, position: Size, is_other_side: Bool) -> List<Implied> {
  row = @rows[position]
  line = row.repeated_from.last() else panic("a recorded row has its line")
  if row.needs_markers { [Implied { row, line, is_other_side }] } else { [] }
}

fn History.record_order(edit self, label: RowLabel, work: Work, is_known: Bool) {
  if not label.numbers.is_empty() {
    @last_number = label.numbers[if label.is_range { label.numbers.size - 1 } else { 0 }]
    if label.is_scattered { @last_listed = max(@last_listed, label.numbers.max() else 0) }
  } else {
    @last_number = max(@last_number, @last_listed)
  }

  course = work.course
  if not is_known or implies_rows(course.before + course.first + course.between) {
    @unbroken.clear()
  }

  for i in 0..if is_known { label.row_count } else { work.rows.size } {
    if work.row_at(i).parts.first() is some(part) { @unbroken.push(part.span) }
  }

  if implies_rows(course.after) { @unbroken.clear() }
}

fn implies_rows(cues: [Cue]) -> Bool {
  cues.any(cue => cue is :rows(_) | :some_rows | :numbered(_, true))
}

// How many rows have been worked since this one.
fn History.rows_since(self, row: Row) -> Int? {
  span = (try row.parts.first()).span
  @unbroken.size - 1 - try @unbroken.find_last_where(other => other == span)
}

// Returns none if the line isn't a repeat of rows.
pub fn History.read_repeat(self, body: Cursor, label: RowLabel?) -> Work? {
  var cursor = copy body
  if not cursor.has(row_word) or not cursor.eat_any(verbs) { return none }

  before = @cues_to_repeat(cursor, label)
  rows = @referred_to(edit cursor) else {
    if body.sees("work") and not body.sees("work as|{row_word}") { return none }
    if @has_unread_row {
      fail Problem { reason: :repeats_unread_row, span: body.span_from(body.at) }
    }

    if @vouched_line is some(line) and body.has("last|these|this|previous #? {row_word}") {
      fail body.unclear_rest(
        "It reaches back past line {line + 1}, which may have rows of its own. Name the rows instead, as in “Rep Rows 1–2”."
      )
    }

    fail body.unclear_rest("The page can’t find the rows that it repeats in this piece.")
  }

  cursor.eat(",")
  start = cursor.at
  has_interval = rows.size == 1 and schedules.eat_interval(edit cursor)
  (row_count, is_range) = (label?.row_count else 1, label?.is_range == true)
  interval = Cursor { ..cursor.up_to(cursor.at), at: start }
  per_round: List<Int> = if has_interval and is_range {
    schedules.spacing(interval)
  } else {
    [rows.size]
  }

  course = if has_interval {
    schedules.at_intervals(interval, @rows_since(rows[0]), is_range)
  } else {
    Course { before, is_unordered: @may_have_gaps(rows, body) }
  }

  if not cursor.is_done() {
    work = schedules.read_rounds(cursor, rows, course, is_repeat: body.sees("rep|repeat"))
    return if is_range { held_to_range(work, row_count, per_round, body) } else { work }
  }

  width = per_round[0]
  is_whole = width > 0 and row_count % width == 0 and per_round.all(count => count == width)
  if label is not none and is_whole {
    return Work { rounds: :times(Amount { plus: row_count / width }), rows, course }
  }

  fail body.unclear_rest("It doesn’t say how many times.")
}

// Whether the words are a repeat that could be read if its rows were there.
pub fn is_repeat_of_rows(words: Cursor) -> Bool {
  var cursor = copy words
  ways: List<Str> = [
    "the? last|these|this|previous #? {row_word}",
    "{row_word} # -|to|through|and|& #",
    "{row_word} #",
  ]
  if not (cursor.eat_any(verbs) and cursor.eat_any(ways)) { return false }
  cursor.eat(",")
  _ = schedules.eat_interval(edit cursor)
  _ = schedules.read_rounds(cursor, [], Course {}, is_repeat: true) catch problem {
    return problem.reason is :wrong_size_count(_, _)
  }

  true
}

// Where every other row is implied, as by "all WS rows", one may come before "Rep Rows 1–4".
fn History.cues_to_repeat(self, rows: Cursor, label: RowLabel?) -> List<Cue> {
  var cursor = copy rows
  if @standing is none or label?.numbers.is_empty() == false or not cursor.eat(row_word) {
    return []
  }

  [:numbered(cursor.plain_number() else return [], true)]
}

// "The last 2 rows" may have had others between them, if their numbers or their sides say so.
fn History.may_have_gaps(self, rows: [Row], body: Cursor) -> Bool {
  if rows.size == 1 or not body.has("last|these|previous") { return false }
  for at in 1..rows.size {
    if rows[at].side is not none and rows[at].side == rows[at - 1].side { return true }
  }

  rows.size > @unbroken.size
}

// A stated number of rounds has to come to the label's rows in every size. `per_round` has one
// number for them all, or one for each.
fn held_to_range(take work: Work, row_count: Size, per_round: [Int], body: Cursor) -> Work {
  :times(amount) = work.rounds else return work
  times = body.figures[amount.figure else return work]
  worded = List.filled_by(
    max(times.numerals.size, per_round.size),
    size => (times.printed(size) + amount.plus) * (per_round.get(size) else per_round[0]),
  )
  if worded.any(count => count != row_count) {
    fail Problem { reason: :wrong_row_count(row_count, worded), span: body.rest_span() }
  }

  if per_round.any(count => count != per_round[0]) {
    fail body.unclear_rest(
      "Its label is for all sizes, but its rows are spaced differently in each."
    )
  }

  Work { ..work, range: RowRange { rows: row_count, per_round: per_round[0] } }
}

fn History.referred_to(self, edit cursor: Cursor) -> List<Row>? {
  positions = try @positions(edit cursor)
  positions.map(position => @rows[position])
}

fn History.positions(self, edit cursor: Cursor) -> List<Size>? {
  if cursor.eat("the? last|these|this|previous") {
    if cursor.sees(plural_row_word) { return none }
    count = cursor.plain_number() else 1
    if not cursor.eat(row_word) or not (0 < count <= @latest.size) { return none }
    return @latest[@latest.size - count..]
  }

  if not cursor.eat(row_word) {
    start = cursor.at
    while not cursor.is_done() and not cursor.eat(row_word) { cursor.at += 1 }
    name = Cursor { ..cursor.up_to(cursor.at), at: start }
    if name.has("#|{plural_row_word}") { return none }
    return [try @nearest_called(name)]
  }

  first = try cursor.plain_number()
  is_pair = cursor.eat("and|&")
  last = if is_pair or cursor.eat("-|to|through") { try cursor.plain_number() } else { first }
  if last < first or (is_pair and last != first + 1) or last > (try @numbered.keys().max()) + 1 {
    return none
  }

  var found = List<Size>()
  for number in first..=last { found.push(@numbered.get(number) else try @gap_filler) }
  found
}

// A row for another side, or a round in place of a row, is only taken if there's no other.
fn History.nearest_called(self, words: Cursor) -> Size? {
  name = naming.name_of(words)
  last = try @named.last_where(row => row.name.is_called(name))
  nearest =
    @named.last_where(row => row.name.mentions(name) and not row.name.is_unlike(name)) else last
  if not nearest.name.is_called(name) {
    fail words.unclear_rest(
      "It may mean a nearer row, whose name has more words. Give the row’s number instead."
    )
  }

  nearest.position
}
