// Which of a piece's rows each number stands for, and which numbers a label skips.
import ../rules/markers { Cue }
import ./labels { RowLabel }

// A row is given by its position in the History.
pub type Numbering {
  numbered: Map<Int, Size> = Map(),
  // The row that "and all WS rows" stands for.
  gap_filler: Size? = none,
  // The rows that are worked at several points, and the latest of those that doesn't list them.
  scattered: Set<Size> = Set(),
  pub readonly standing: Size? = none,
  // The number of the last row that had one, which for the cast-on is 0, and the highest that a
  // label such as "Rows 2, 4 and 6" has listed ahead.
  last_number: Int = 0,
  last_listed: Int = 0,
}

pub fn Numbering.new() -> Numbering { Numbering {} }

// Goes on to the numbers of a line's label.
pub fn Numbering.move_to(edit self, label: RowLabel) {
  // The numbering has started again, so the old numbers no longer apply.
  if label.numbers.any(number => @numbered.has(number)) {
    @numbered.clear()
    (@gap_filler, @standing, @last_listed) = (none, none, 0)
  }

  if not label.numbers.is_empty() {
    @last_number = label.numbers[if label.is_range { label.numbers.size - 1 } else { 0 }]
    if label.is_scattered { @last_listed = max(@last_listed, label.numbers.max() else 0) }
  } else {
    @last_number = max(@last_number, @last_listed)
  }
}

// Gives those numbers, in turn, to the `count` rows from `first` on.
pub fn Numbering.assign(edit self, label: RowLabel, first: Size, count: Size) {
  for i, number in label.numbers { @numbered[number] = first + i % count }
  if label.covers_gaps { @gap_filler = first }
  if label.is_scattered {
    @scattered.add(first)
    if label.covers_gaps or label.numbers.is_empty() { @standing = first }
  }
}

// The rows of "Rows 1–4". The last may be one that's only implied, as by "all WS rows".
pub fn Numbering.range(self, first: Int, last: Int) -> List<Size>? {
  if last < first or last > (try @numbered.keys().max()) + 1 { return none }
  var found = List<Size>()
  for number in first..=last { found.push(@numbered.get(number) else try @gap_filler) }
  found
}

// A line with no number of its own comes after all the rows that have been listed.
fn Numbering.next_number(self, label: RowLabel) -> Int? {
  if label.numbers.first() is some(number) { return number }
  if @last_listed > @last_number { @last_listed + 1 } else { none }
}

// The cues in a row's label.
pub fn Numbering.cues_of(self, label: RowLabel) -> List<Cue> {
  var cues = copy label.lead
  if @next_number(label) is some(number) { cues.push(:numbered(number, number > @last_number + 1)) }

  if label.side is some(side) { cues.push(:next_is(side)) }
  cues
}

// The rows whose numbers a label skips, and whether each is on the other side from its own row.
pub fn Numbering.skipped_by(self, label: RowLabel) -> Set<(Size, Bool)> {
  var found = Set<(Size, Bool)>()
  next = @next_number(label) else return found
  if @scattered.is_empty() { return found }
  for number in @last_number + 1..next {
    is_other_side = (next - number) % 2 == 1
    listed = @numbered.get(number)
    if listed is some(position) and @scattered.has(position) {
      found.add((position, is_other_side))
    } else if is_other_side and @standing is some(position) {
      found.add((position, true))
    }
  }

  found
}
