// Follows the markers through the rows of one line.
import ./markers { Course, Layout, Loss, Markers }
import ./rows { Count, Row, Worked }
import ./walk { Blur, Miss, Start }

// Why a row that needs its markers can't be checked.
pub type Doubt = lost(Loss) | unknown_side

// How a row missed a marker, and the places that it met them at.
pub data Snag { miss: Miss, places: List<Int> }

// `markers` is none in a piece that has none, where there's nothing to follow.
pub type Tracker {
  course: read Course,
  numbers: [Count],
  markers: Markers?,
  // How each of the rounds so far has left them.
  ends: List<Markers> = [],
  has_moved: Bool = false,
  // The round in which a row first didn't fit. Where they are after that is only a guess, so it
  // raises no doubt.
  failed_in: Size? = none,
}

pub fn Tracker.new(
  course: Course,
  numbers: [Count],
  take markers: Markers?,
  count: Int,
) -> Tracker {
  if edit markers is some(known) { known.follow(course.before, course, numbers, count) }
  Tracker { course, numbers, markers }
}

pub fn Tracker.begin_round(edit self, count: Int) {
  some(markers) = edit @markers else return
  cues = if @ends.is_empty() { @course.first } else { @course.between }
  markers.follow(cues, @course, @numbers, count)
}

// Returns none if the row can't be counted.
pub fn Tracker.work(edit self, row: Row, count: Int) -> Worked? fails Doubt {
  var worked = try row.work(@numbers, count)
  some(markers) = edit @markers else return if row.needs_markers { none } else { worked }
  if @course.is_unordered { markers.follow([:some_rows], @course, @numbers, count) }
  if row.side is some(side) { markers.prefer(side) }
  is_guess = @failed_in is not none
  if row.needs_markers and not is_guess {
    if markers.loss is some(loss) { fail Doubt.lost(loss) }
    if not markers.are_met_alike(count) { fail Doubt.unknown_side }
  }

  if not row.is_even() {
    // If this row sets the layouts apart, the first is shown, and has them in its order.
    if markers.are_placed_alike() { markers.layouts.sort_by(layout => layout.is_reversed) }
    var layouts = List<Layout>(), blur: Blur? = none
    for layout in markers.layouts {
      start = Start { count, places: layout.as_met(count), is_round: @course.is_round }
      walked = walk.walk(row.steps, @numbers, start) catch _ { return none }
      blur = blur else walked.blur()
      if walked.is_in_doubt and worked.is_exact() and not is_guess {
        fail Doubt.lost(loss_by(blur else panic("only a blur raises a doubt"), @course))
      }

      if walked.miss is some(miss) and not walked.is_in_doubt {
        worked.snag = Snag { miss, places: start.places }
      }

      places = walked.places_after(worked.after())
      if places != start.places { @has_moved = true }
      layouts.push(layout.left_by_row(places, worked.after()))
    }

    if markers.loss is none { markers.set_layouts(layouts) }
    if blur is some(cause) and not is_guess and (worked.fits() or not row.needs_markers) {
      markers.lose(loss_by(cause, @course))
    }
  }

  if not worked.fits() { @failed_in = @failed_in else @ends.size }
  markers.turn(@course)
  worked
}

fn loss_by(blur: Blur, course: Course) -> Loss {
  Loss { line: course.line, cause: if blur is :spaced { :spaced } else { :straddled } }
}

pub fn Tracker.end_round(edit self) { @ends.push(@markers else return) }

// It takes two rounds for flat work to face the same way again.
fn Tracker.is_in_cycle(self) -> Bool { @ends is [.., earlier, _, last] and earlier == last }

// Whether it has seen enough of rows that keep the count. Rows to a length have no `rounds_left`.
pub fn Tracker.may_stop(self, rounds_left: Int?) -> Bool {
  if @markers is none { return true }
  if rounds_left is some(count) { @is_in_cycle() and count % 2 == 0 } else { @ends.size >= 3 }
}

// Rows that were repeated to a length may have stopped anywhere.
pub fn Tracker.blur_by_length(edit self, needs_markers: Bool) fails Doubt {
  if not @has_moved { return }
  loss = Loss { line: @course.line, cause: :to_length }
  if needs_markers and not @is_in_cycle() and @failed_in != 0 { fail Doubt.lost(loss) }
  if edit @markers is some(markers) and markers.has_any() { markers.lose(loss) }
}

pub fn Tracker.finish(take self, count: Int) -> Markers? {
  if edit @markers is some(markers) { markers.follow(@course.after, @course, @numbers, count) }
  @markers
}
