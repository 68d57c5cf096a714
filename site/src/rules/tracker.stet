// Follows the markers through the rows of one line.
import ./finding { finds_its_markers }
import ./knitting { is_true_to }
import ./markers { Course, Implied, Layout, Loss, Markers }
import ./rows { Count, Row, Worked }
import ./walk { Blur, Miss, Start, Walk }

// Why a row that needs its markers can't be checked. `implied_from` is as in a Snag.
pub type Doubt = lost(Loss) | unknown_side | which_marker(implied_from: Size?)

// How a row missed a marker, and the places that it met them at. If it was a row that's only
// implied just before this one, `implied_from` is the line where that's written.
pub data Snag { miss: Miss, places: List<Int>, implied_from: Size? = none }

// `markers` is none in a piece that has none, where there's nothing to follow.
pub type Tracker {
  course: read Course,
  numbers: [Count],
  markers: Markers?,
  // How each of the rounds so far has left them.
  ends: List<Markers> = [],
  has_moved: Bool = false,
  implied_snag: Snag? = none,
  // The round in which a row first didn't fit.
  failed_in: Size? = none,
  // Whether a row that could mean two markers is worked on from the nearer, even if it then fails.
  takes_nearer: Bool,
}

pub fn Tracker.new(
  course: Course,
  numbers: [Count],
  take markers: Markers?,
  count: Int,
  takes_nearer: Bool = false,
) -> Tracker {
  if edit markers is some(known) { known.follow(course.before, course, numbers, count) }
  Tracker { course, numbers, markers, takes_nearer }
}

// Once a row hasn't fitted, the markers' places are only a guess for the rest of its line. So the
// line stays a mismatch: it raises no doubt, tries no implied row, and isn't blamed for a blur.
fn Tracker.is_guessing(self) -> Bool { @failed_in is not none }

// Leaves the line unchecked, unless it's wrong already.
fn Tracker.raise(self, doubt: Doubt) fails Doubt {
  if not @is_guessing() { fail doubt }
}

pub fn Tracker.begin_round(edit self, count: Int) fails Doubt {
  some(markers) = edit @markers else return
  cues = if @ends.is_empty() { @course.first } else { @course.between }
  markers.follow(cues, @course, @numbers, count)
  if @is_guessing() { return }
  if @ends.is_empty() { @try_implied(@course.skipped, count) }
  @try_implied(@course.spaced, count)
}

// Such a row leaves the markers where they are, so it only has to find them.
fn Tracker.try_implied(edit self, rows: [Implied], count: Int) fails Doubt {
  for implied in rows {
    if @implied_snag is not none { return }
    var markers = copy @markers else return
    if implied.is_other_side { markers.turn(@course) }
    if implied.row.side is some(side) { markers.follow([:next_is(side)], @course, @numbers, count) }
    @require_known(markers, count)
    places = markers.layouts[0].as_met(count)
    walked = @walk_on(implied.row, count, places) else continue
    if @is_unclear(implied.row, walked) { @raise(:which_marker(implied.line)) }
    miss = walked.miss else continue
    @implied_snag = Snag { miss, places, implied_from: implied.line }
  }
}

// An implied row that has missed a marker is about to make this one a mismatch.
fn Tracker.is_unclear(self, row: Row, walked: Walk) -> Bool {
  not @takes_nearer and @implied_snag is none and walked.may_mean_another_marker(row.steps)
}

fn Tracker.require_known(self, markers: Markers, count: Int) fails Doubt {
  if markers.loss is some(loss) { @raise(:lost(loss)) }
  if not markers.are_met_alike(count) { @raise(:unknown_side) }
}

// What's said of the row is what a knitter would find, by its count and among its markers.
pub spec fn is_as_knitted(worked: Worked, row: Row, numbers: [Count]) -> Bool {
  (row.goes_to_marker or is_true_to(worked, row, numbers))
    and finds_its_markers(worked, row, numbers)
}

pub spec fn Tracker.uses(self, numbers: [Count]) -> Bool { @numbers == numbers }

// Returns none if the row can't be counted.
pub fn Tracker.work(edit self, row: Row, count: Int) -> Worked? fails Doubt {
  claim @numbers == old @numbers
  claim if succeeds and result is some(worked) {
    worked.available == count and is_as_knitted(worked, row, @numbers)
  }

  // Unless the line is wrong already, no row is counted on markers that have been lost.
  claim if succeeds and result is not none and row.needs_markers and (old @failed_in) is none {
    (old @markers) is some(known) and known.loss is none
  }

  // Where there are no markers, a row is just counted.
  claim if (old @markers) is none and not row.needs_markers {
    succeeds and result == row.work(@numbers, count) and @markers is none
  }

  var markers = @markers.take()
    else return if row.needs_markers { none } else { row.work(@numbers, count) }

  if @course.is_unordered { markers.follow([:some_rows], @course, @numbers, count) }
  if row.side is some(side) { markers.prefer(side) }
  if row.needs_markers { @require_known(markers, count) }
  var worked = try if row.is_even() {
    row.work(@numbers, count)
  } else {
    @walk_along(row, count, edit markers)
  }

  if @implied_snag.take() is some(snag) { worked.snag = snag }
  if not worked.fits() { @failed_in = @failed_in else @ends.size }
  markers.turn(@course)
  @markers = markers
  worked
}

fn Tracker.walk_along(edit self, row: Row, count: Int, edit markers: Markers) -> Worked?
    fails Doubt {
  claim @numbers == old @numbers
  claim if succeeds and result is some(worked) {
    worked.available == count and is_as_knitted(worked, row, @numbers)
  }

  // If this row sets the layouts apart, the first is shown, and has them in the row's order.
  if markers.are_placed_alike() { markers.layouts.sort_by(layout => layout.is_reversed) }
  walked = try @walk_on(row, count, markers.layouts[0].as_met(count))
  counted = try if row.goes_to_marker { walked.worked() } else { row.work(@numbers, count) }
  @raise_doubts(row, walked, counted)
  worked = try judged(row, walked, counted)
  has_moved = try @move_markers(row, walked, worked, edit markers)
  if has_moved { @has_moved = true }
  worked
}

// A row that doesn't add up is wrong wherever its markers are.
fn is_plainly_wrong(row: Row, counted: Worked) -> Bool {
  not row.goes_to_marker and not counted.is_exact()
}

fn Tracker.raise_doubts(self, row: Row, walked: Walk, counted: Worked) fails Doubt {
  if walked.is_in_doubt and not is_plainly_wrong(row, counted) {
    @raise(:lost(loss_by(walked.blur() else panic("only a blur raises a doubt"), @course)))
  }

  if @is_unclear(row, walked) { @raise(:which_marker(none)) }
}

// Adds to a row's count how it met its markers. It's never passed unless its sum and its walk
// agree.
fn judged(row: Row, walked: Walk, take counted: Worked) -> Worked? {
  if walked.miss is some(miss) and not (walked.is_in_doubt and is_plainly_wrong(row, counted)) {
    counted.snag = Snag { miss, places: walked.start.places }
  }

  if row.needs_markers or row.goes_to_marker {
    if counted.fits() and walked.makes_exactly() != counted.after() { return none }
    counted.start = walked.start
  }

  counted
}

// Leaves each layout as the row would, and says whether any marker has moved. Returns none if the
// row would never end on one of them.
fn Tracker.move_markers(
  self,
  row: Row,
  walked: Walk,
  worked: Worked,
  edit markers: Markers,
) -> Bool? {
  (count, after) = (walked.start.count, worked.after())
  var layouts = List<Layout>(), blur = walked.blur(), has_moved = false
  for layout in markers.layouts {
    met = layout.as_met(count)
    left = if met == walked.start.places {
      walked.places_after(after)
    } else {
      other = try @walk_on(row, count, met)
      blur = blur else other.blur()
      other.places_after(after)
    }

    if left != met { has_moved = true }
    layouts.push(layout.left_by_row(left, after))
  }

  if walked.has_removed_all() { markers.loss = none }
  if markers.loss is none { markers.set_layouts(layouts) }
  if blur is some(cause) and not @is_guessing() and (worked.fits() or not row.needs_markers) {
    markers.lose(loss_by(cause, @course))
  }

  has_moved
}

fn Tracker.walk_on(self, row: Row, count: Int, places: [Int]) -> Walk? {
  walk.walk(row.steps, @numbers, Start { count, places, is_round: @course.is_round }) catch _ {
    none
  }
}

fn loss_by(blur: Blur, course: Course) -> Loss {
  Loss { line: course.line, cause: if blur is :spaced { :spaced } else { :straddled } }
}

pub fn Tracker.end_round(edit self) { @ends.push(@markers else return) }

// It takes two rounds for flat work to face the same way again.
fn Tracker.is_in_cycle(self) -> Bool { @ends is [.., earlier, _, last] and earlier == last }

// Whether it has seen enough of rows that keep the count. Rows to a length have no `rounds_left`.
pub fn Tracker.may_stop(self, rounds_left: Int?) -> Bool {
  if @markers is none { return true }
  if rounds_left is some(count) { @is_in_cycle() and count % 2 == 0 } else { @ends.size >= 3 }
}

// Rows that were repeated to a length may have stopped anywhere.
pub fn Tracker.blur_by_length(edit self, needs_markers: Bool) fails Doubt {
  if not @has_moved { return }
  loss = Loss { line: @course.line, cause: :to_length }

  // This isn't left to `raise`, since only the first round is sure to be worked. A row that fails
  // in a later one doesn't make the line wrong.
  if needs_markers and not @is_in_cycle() and @failed_in != 0 { fail Doubt.lost(loss) }
  if edit @markers is some(markers) and markers.has_any() { markers.lose(loss) }
}

pub fn Tracker.finish(take self, count: Int) -> Markers? {
  if edit @markers is some(markers) { markers.follow(@course.after, @course, @numbers, count) }
  @markers
}
