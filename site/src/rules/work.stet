// What one line of a pattern does to the count, and whether its numbers agree with that.
import ./knitting
import ./markers { Course, Markers, Needle }
import ./rows { Amount, Count, Row, Worked }
import ./tracker { Doubt, Tracker, is_as_knitted }

// A line that works more rows than this isn't counted.
const most_passes = 1000

// How often a line's rows are worked: "5 more times", "until it measures 10 cm" or "until 40 sts
// remain". That `owes_one` whatever the count is if it begins "on the next row".
pub type Rounds = times(Amount) | to_length | to_total(owes_one: Bool)

// A printed change such as "4 sts dec'd".
pub data Change { figure: Size, is_decrease: Bool }

// The `rows` of a label such as "Rows 3–10". A round takes up `per_round` of them, with the plain
// ones between in "every 4th row".
pub data RowRange { rows: Size, per_round: Int }

// The rows that a line works. Most lines have one, "Rep Rows 1–4" has four, and "Work even" none.
pub data Work {
  rows: List<Row>,
  rounds: Rounds = :times(rows.one),
  total: Size? = none,
  change: Change? = none,
  range: RowRange? = none,
  course: Course = Course {},
}

pub type Mismatch =
  | misfit(pass: Size)
  | total(printed: Int, counted: Int)
  | change(printed: Int, counted: Int)

// `passes` has the rows in the order that they were worked. Once a round of them leaves the count
// as it was, and the markers have come back to where they were, every later round would be the
// same, and those are left out. `markers` is as the line leaves them.
pub data Outcome {
  available: Int,
  after: Int,
  passes: List<Worked>,
  mismatch: Mismatch?,
  markers: Markers?,
}

pub fn Outcome.needle(self) -> Needle { Needle { count: @after, markers: @markers } }

// Returns none if the line can't be counted. With `takes_nearer`, a row that fails on the nearer of
// two markers that it could mean is a mismatch, and is counted.
pub fn Work.outcome(
  self,
  numbers: [Count],
  needle: Needle,
  takes_nearer: Bool = false,
) -> Outcome? {
  spec available = needle.count
  claim if result is some(outcome) {
    outcome.available == available and is_chain(outcome.passes, available, outcome.after)
  }

  // The passes are the line's rows, in turn, and none that could change the count is left out.
  claim if result is some(outcome) {
    works_in_turn(@rows, numbers, outcome.passes)
      and has_every_round(self, numbers, outcome.passes, outcome.after)
  }

  // A line is passed just when each row uses exactly the stitches that it has and meets its
  // markers, and what's printed agrees with what's made.
  claim if result is some(outcome) {
    (outcome.mismatch is none)
      == ((every pass in outcome.passes { pass.fits() })
        and (if @total is some(figure) { numbers[figure] == outcome.after })
        and (if @change is some(change) { change.value(numbers) == outcome.after - available }))
  }

  claim result is none or fills_its_range(self, numbers)

  if @range is some(range) and @stated_rows(numbers) != range.rows { return none }
  var tracker = Tracker(@course, numbers, needle.markers, needle.count, takes_nearer)
  (passes, after) = try (@work_rounds(numbers, needle.count, edit tracker) catch _ { return none })
  mismatch = @compare(numbers, passes, needle.count, after)
  Outcome { available: needle.count, after, passes, mismatch, markers: tracker.finish(after) }
}

// Why the line can't be counted, if it's the markers that stop it.
pub fn Work.doubt(self, numbers: [Count], needle: Needle) -> Doubt? {
  var tracker = Tracker(@course, numbers, needle.markers, needle.count)
  _ = @work_rounds(numbers, needle.count, edit tracker) catch doubt { return doubt }
  none
}

// How many rows the words have, where the label has a range of them.
pub fn Work.stated_rows(self, numbers: [Count]) -> Int? {
  :times(amount) = @rounds else return none
  amount.value(numbers) * (try @range).per_round
}

// A knitter who goes by the label stops on the same row as one who goes by the words.
pub spec fn fills_its_range(work: Work, numbers: [Count]) -> Bool {
  range = work.range else return true
  work.rounds is :times(amount) and knitting.number(amount, numbers) * range.per_round == range.rows
}

pub fn Change.value(self, numbers: [Count]) -> Int {
  if @is_decrease { -numbers[@figure] } else { numbers[@figure] }
}

// The count that the line's own text says it ends with, if it says.
pub fn Work.printed_after(self, numbers: [Count], available: Int) -> Int? {
  if @total is some(figure) { return numbers[figure] }
  available + (try @change).value(numbers)
}

// The row that one of an outcome's passes worked.
pub fn Work.row_at(self, pass: Size) -> read Row { @rows[pass % @rows.size] }

// Each row starts with the stitches that the one before it left.
spec fn is_chain(passes: [Worked], first: Int, last: Int) -> Bool {
  if passes.is_empty() { return first == last }
  passes[0].available == first
    and passes[passes.size - 1].after() == last
    and every i in 1..passes.size { passes[i].available == passes[i - 1].after() }
}

pub spec fn works_in_turn(rows: [Row], numbers: [Count], passes: [Worked]) -> Bool {
  if rows.is_empty() { return passes.is_empty() }
  every i, pass in passes { is_as_knitted(pass, rows[i % rows.size], numbers) }
}

// A line stops short of its stated rounds only after one that left the count as it was.
spec fn has_every_round(work: Work, numbers: [Count], passes: [Worked], after: Int) -> Bool {
  if work.rows.is_empty() { return true }
  rounds = passes.size / work.rows.size
  is_steady = rounds > 0 and passes[passes.size - work.rows.size].available == after
  passes.size % work.rows.size == 0 and match work.rounds {
    :times(amount) => rounds == knitting.number(amount, numbers)
      or (is_steady and rounds < knitting.number(amount, numbers))
    :to_length => is_steady
    :to_total(owes_one) => stops_at_total(work, owes_one, numbers, passes, after)
  }
}

// The last round isn't begun with the total already on the needle, and doesn't end on the way to
// it.
spec fn stops_at_total(
  work: Work,
  owes_one: Bool,
  numbers: [Count],
  passes: [Worked],
  after: Int,
) -> Bool {
  figure = work.total else return true
  total = numbers.get(figure) else return true
  if passes.size < work.rows.size or work.rows.is_empty() { return after == total and not owes_one }
  before = passes[passes.size - work.rows.size].available
  is_owed = owes_one and passes.size == work.rows.size
  (before != total or is_owed) and not (before < after < total) and not (before > after > total)
}

fn Work.work_rounds(
  self,
  numbers: [Count],
  available: Int,
  edit tracker: Tracker,
) -> (List<Worked>, Int)? {
  proved require tracker.uses(numbers)
  claim if succeeds and result is some((passes, after)) { is_chain(passes, available, after) }
  claim if succeeds and result is some((passes, _)) { works_in_turn(@rows, numbers, passes) }
  claim if succeeds and result is some((passes, after)) {
    has_every_round(self, numbers, passes, after)
  }

  var passes = List<Worked>(), count = available
  var rounds_left = if @rounds is :times(amount) { amount.value(numbers) } else { most_passes }
  if rounds_left < 0 { return none }
  if @rounds is :to_total(false) and @total is some(figure) and numbers[figure] == available {
    return (passes, count)
  }

  spec wanted = rounds_left
  while rounds_left > 0 {
    invariant 0 <= rounds_left <= wanted and passes.size == (wanted - rounds_left) * @rows.size
    invariant if @rounds is :to_total(owes_one) and @total is some(figure) {
      numbers.get(figure) != some(count) or (owes_one and rounds_left == wanted)
    }

    before = count
    tracker.begin_round(count)
    spec start = passes.size
    for at, row in @rows {
      invariant passes.size == start + at and works_in_turn(@rows, numbers, passes)
      invariant if at == 0 { count == before } else { passes[start].available == before }

      worked = try tracker.work(row, count)
      count = worked.after()
      passes.push(worked)
    }

    rounds_left -= 1
    tracker.end_round()
    if count == before and @may_stop(tracker, rounds_left) { break }
    if count != before and @has_reached_total(numbers, before, count) { break }

    // Nothing says how many rounds make up a length, so the count that they end with is unknown.
    if (@rounds is :to_length and count != before) or passes.size >= most_passes { return none }
  }

  if @rounds is :to_length {
    tracker.blur_by_length(not @course.spaced.is_empty() or @rows.any(row => row.needs_markers))
  }

  (passes, count)
}

// Whether a round that has left the count as it was can be the last.
fn Work.may_stop(self, tracker: Tracker, rounds_left: Int) -> Bool {
  match @rounds {
    :times(_) => rounds_left == 0 or tracker.may_stop(rounds_left)
    :to_length => tracker.may_stop(none)
    :to_total(_) => true
  }
}

// Whether another round could only take the count further from the printed total.
fn Work.has_reached_total(self, numbers: [Count], before: Int, count: Int) -> Bool {
  if @rounds is not :to_total(_) { return false }
  figure = @total else return true
  if count > before { count >= numbers[figure] } else { count <= numbers[figure] }
}

// A row that doesn't fit makes no meaningful total, so that's reported first.
fn Work.compare(self, numbers: [Count], passes: [Worked], available: Int, after: Int) -> Mismatch? {
  if passes.find_where(pass => not pass.fits()) is some(pass) { return :misfit(pass) }
  if @total is some(figure) and numbers[figure] != after { return :total(numbers[figure], after) }
  if @change is some(change) and change.value(numbers) != after - available {
    return :change(change.value(numbers), after - available)
  }

  none
}
