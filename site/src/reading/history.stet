// The rows since the last cast-on, by the ways that a later line may refer to them.
import ../rules/markers { Course, Implied }
import ../rules/rows { Row }
import ../rules/work { Work }
import ./cursor { Cursor }
import ./labels { RowLabel }
import ./naming { RowName }
import ./numbering { Numbering }
import ./recent { Recent }

// A line that has a name has no position unless it's one row.
data Named { name: RowName, position: Size? }

// A row is found by its name, its number or its order. Each of those gives a position in `rows`.
pub type History {
  pub readonly rows: List<Row> = [],
  named: List<Named> = [],
  pub readonly numbering: Numbering,
  pub readonly recent: Recent,
}

pub fn History.new() -> History { History { numbering: Numbering(), recent: Recent() } }

// A line's rows can only be repeated if there are just as many as its label says, in every size.
pub fn History.record(edit self, line: Size, label: RowLabel, work: Work, has_plain_work: Bool) {
  is_known = work.rounds is :times(amount)
    and amount.figure is none
    and amount.plus * work.rows.size == label.row_count
  first: Size? = if is_known { @rows.size } else { none }
  @numbering.move_to(label)
  @recent.add_rows(label, work, first, has_plain_work)
  if not label.name.parts.is_empty() {
    @named.push(Named {
      name: label.name,
      position: if work.rows.size == 1 { first } else { none },
    })
  }

  @numbering.assign(label, first else return, work.rows.size)
  for row in work.rows {
    var recorded = copy row
    recorded.repeated_from.push(line)
    recorded.side = if label.row_count == 1 { label.side } else { none }
    @rows.push(recorded)
  }
}

pub fn History.record_vouched(edit self, line: Size) { @recent.add_vouched(line) }

pub fn History.record_unread(edit self) { @recent.add_unread() }

// The rows that need markers among those whose numbers a label skips.
pub fn History.skipped_by(self, label: RowLabel) -> List<Implied> {
  var rows = List<Implied>()
  for (position, is_other_side) in @numbering.skipped_by(label) {
    rows.extend(@implied(position, is_other_side))
  }

  rows
}

// The same, for the rows between those of "every 4th row".
pub fn History.spaced_by(self, course: Course) -> List<Implied> {
  if not course.has_interval { return [] }
  @implied(@numbering.standing else return [], is_other_side: true)
}

fn History.implied(self, position: Size, is_other_side: Bool) -> List<Implied> {
  row = @rows[position]
  line = row.repeated_from.last() else panic("a recorded row has its line")
  if row.needs_markers { [Implied { row, line, is_other_side }] } else { [] }
}

// A row for another side, or a round in place of a row, is only taken if there's no other.
pub fn History.nearest_called(self, words: Cursor) -> Size? {
  name = naming.name_of(words)
  last = try @named.last_where(row => row.name.is_called(name))
  nearest =
    @named.last_where(row => row.name.mentions(name) and not row.name.is_unlike(name)) else last
  if not nearest.name.is_called(name) {
    fail words.unclear_rest(
      "It may mean a nearer row, whose name has more words. Give the row’s number instead."
    )
  }

  nearest.position
}
