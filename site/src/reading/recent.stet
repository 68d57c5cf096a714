// The order in which a piece's rows were worked, for "the last 2 rows" and "every 4th row".
import ../rules/markers { Cue }
import ../rules/rows { Span }
import ../rules/work { Work }
import ./labels { RowLabel }

type Event =
  // A row has a `position` in the History if it can be repeated, and `span` is where it's written.
  | row(position: Size?, span: Span?)
  // The rows above aren't the last ones that were worked, or aren't known to be.
  | barrier
  // Rows may be implied here, so there's no telling how many have followed one above.
  | gap
  // A line that's vouched for may have any rows in it, so it's both a barrier and a gap.
  | vouched(line: Size)
  // This is neither, since the lines below it are unchecked anyway.
  | unread

// Nothing is ever cleared. Each question looks back as far as the event that stops it.
pub type Recent { events: List<Event> }

pub fn Recent.new() -> Recent { Recent { events: [] } }

// `first` is the position of the line's first row, unless it's unknown how many rows the line has.
// The rows of any plain work, as in "K2tog, k to end. Work 3 rows even.", aren't among them.
pub fn Recent.add_rows(edit self, label: RowLabel, work: Work, first: Size?, has_plain_work: Bool) {
  course = work.course
  if implies_rows(label.lead) { @events.push(:barrier) }
  if first is none or implies_rows(course.before + course.first + course.between) {
    @events.push(:gap)
  }

  for i in 0..if first is none { work.rows.size } else { label.row_count } {
    position = first.map(at => at + i % work.rows.size)
    @events.push(:row(position, work.row_at(i).parts.first()?.span))
  }

  if first is none or label.is_scattered or has_plain_work { @events.push(:barrier) }
  if implies_rows(course.after) { @events.push(:gap) }
}

pub fn Recent.add_vouched(edit self, line: Size) { @events.push(:vouched(line)) }

pub fn Recent.add_unread(edit self) { @events.push(:unread) }

fn implies_rows(cues: [Cue]) -> Bool {
  cues.any(cue => cue is :rows(_) | :some_rows | :numbered(_, true))
}

fn Recent.last_barrier(self) -> Size? {
  @events.find_last_where(event => event is :barrier | :vouched(_))
}

// The positions of "the last 2 rows".
pub fn Recent.last(self, count: Int) -> List<Size>? {
  positions = @events[(@last_barrier() else 0)..].filter_map(event => {
    if event is :row(position, _) { position } else { none }
  })

  if 0 < count <= positions.size { positions[positions.size - count..] } else { none }
}

// The line that "the last 2 rows" can't reach back past, if that was vouched for.
pub fn Recent.vouched_line(self) -> Size? {
  if @events[try @last_barrier()] is :vouched(line) { line } else { none }
}

// Where each of the latest rows is written, as far back as no other may be implied between them.
pub fn Recent.unbroken(self) -> List<Span> {
  gap = @events.find_last_where(event => event is :gap | :vouched(_)) else 0
  @events[gap..].filter_map(event => if event is :row(_, span) { span } else { none })
}

pub fn Recent.has_unread(self) -> Bool { @events.any(event => event is :unread) }
