// The order in which a piece's rows were worked, for "the last 2 rows" and "every 4th row".
import ../rules/markers { Cue }
import ../rules/rows { Row, Span }
import ../rules/work { Work }
import ./labels { RowLabel }

type Event =
  // A row has a `position` in the History if it can be repeated, and `span` is where it's written.
  | row(position: Size?, span: Span?)
  // The rows above aren't the last ones that were worked, or aren't known to be.
  | barrier
  // Rows may be implied here, so there's no telling how many have followed one above.
  | gap
  // A line that's vouched for may have any rows in it, so it's both a barrier and a gap.
  | vouched(line: Size)
  // This is neither, since the lines below it are unchecked anyway.
  | unread

// Nothing is ever cleared. Each question looks back as far as the event that stops it.
pub type Recent { events: List<Event> }

pub fn Recent.new() -> Recent { Recent { events: [] } }

// `first` is the position of the line's first row, unless it's unknown how many rows the line has.
// The rows of any plain work, as in "K2tog, k to end. Work 3 rows even.", aren't among them.
pub fn Recent.add_rows(edit self, label: RowLabel, work: Work, first: Size?, has_plain_work: Bool) {
  course = work.course
  if implies_rows(label.lead) { @events.push(:barrier) }
  if first is none or implies_rows(course.before + course.first + course.between) {
    @events.push(:gap)
  }

  for i in 0..if first is none { work.rows.size } else { label.row_count } {
    position = first.map(at => at + i % work.rows.size)
    @events.push(:row(position, work.row_at(i).parts.first()?.span))
  }

  if first is none or label.is_scattered or has_plain_work { @events.push(:barrier) }
  if implies_rows(course.after) { @events.push(:gap) }
}

pub fn Recent.add_vouched(edit self, line: Size) { @events.push(:vouched(line)) }

pub fn Recent.add_unread(edit self) { @events.push(:unread) }

fn implies_rows(cues: [Cue]) -> Bool {
  cues.any(cue => cue is :rows(_) | :some_rows | :numbered(_, true))
}

// The positions of "the last 2 rows".
pub fn Recent.last(self, count: Int) -> List<Size>? {
  var positions = List<Size>()
  for event in reverse @events {
    if event is :barrier | :vouched(_) { break }
    :row(some(position), _) = event else continue
    positions.push(position)
    if positions.size == count { return positions.reversed() }
  }

  none
}

// The line that "the last 2 rows" can't reach back past, if that was vouched for.
pub fn Recent.vouched_line(self) -> Size? {
  barrier = try @events.last_where(event => event is :barrier | :vouched(_))
  if barrier is :vouched(line) { line } else { none }
}

// Counts the latest rows, back to the first that `is_enough`. Returns none if a gap comes before.
fn Recent.count_back(self, is_enough: fn(Span, Int) -> Bool) -> Int? {
  var count = 0
  for event in reverse @events {
    if event is :gap | :vouched(_) { break }
    :row(_, some(span)) = event else continue
    count += 1
    if is_enough(span, count) { return count }
  }

  none
}

// How many rows have been worked since this one, if that's known.
pub fn Recent.rows_since(self, row: Row) -> Int? {
  written = (try row.parts.first()).span
  (try @count_back((span, _) => span == written)) - 1
}

// Whether no row may be implied between any of the last `count`.
pub fn Recent.are_unbroken(self, count: Int) -> Bool {
  @count_back((_, found) => found == count) is not none
}

pub fn Recent.has_unread(self) -> Bool { @events.any(event => event is :unread) }
