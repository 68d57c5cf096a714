// Works one row along the needle, to see whether it finds its markers and where it leaves them.
import ./rows { Action, Count, Extent, Step, Stitch, most_stitches }

// The stitches that a row starts with. A marker's place is how many of them come before it, and
// the one at the end of a round isn't among `places`.
pub data Start { count: Int, places: List<Int>, is_round: Bool }

// How a row fails to meet its markers, once it has `taken` some stitches.
pub type Miss = not_there(action: Action, taken: Int, nearest: Int?)

// What keeps the page from knowing where the markers are.
pub type Blur = straddled | spaced

// The row comes to more stitches, markers or repeats than any needle holds.
pub data Endless {}

// `is_new` if this row placed it.
data Pin { place: Int, is_new: Bool = false }

// The right needle, which has what the row has made.
data Right {
  count: Int = 0,
  pins: List<Pin> = [],
  // How many stitches and pins there were when the end of the round was slipped.
  round_end: (Int, Size)? = none,
  // Where the stitches that "psso" would pass over end.
  slipped_to: Int? = none,
  is_binding_off: Bool = false,
  blur: Blur? = none,
}

pub type Walk {
  numbers: [Count],
  start: Start,
  taken: Int = 0,
  // How many markers have gone by. The end of a round is the last.
  passed: Size = 0,
  has_passed_start: Bool = false,
  // The latest marker to go by, unless the row mentioned it.
  unmentioned: Int? = none,
  right: Right = Right {},
  turns: Int = 0,
  // Whether the stitches have run out, or a repeat hasn't ended where it says.
  is_astray: Bool = false,
  pub readonly miss: Miss? = none,
  // Whether the row needs a marker after it has itself lost them.
  pub readonly is_in_doubt: Bool = false,
}

// After a miss the row is worked on as well as it can be, so that the count goes on.
pub fn walk(steps: [Step], numbers: [Count], take start: Start) -> Walk {
  var walked = Walk { numbers, start }
  walked.work_all(steps)
  walked
}

pub fn Walk.blur(self) -> Blur? { @right.blur }

// Where the markers are among the `count` stitches that the row leaves, in the order worked.
pub fn Walk.places_after(self, count: Int) -> List<Int> {
  var pins = @right.pins
  for at in @passed..@start.places.size {
    pins.push(Pin { place: @right.count + max(0, @start.places[at] - @taken) })
  }

  // What's made on the far side of a round's marker belongs to the other end of the round.
  if @right.round_end is some((stitches, at)) {
    pins = pins[at..].map(pin => Pin { ..pin, place: pin.place - stitches })
      + pins[..at].map(pin => Pin { ..pin, place: pin.place + count - stitches })
  }

  if count == 0 { return [] }
  pins
    .filter(pin => not (@start.is_round and pin.is_new and not (0 < pin.place < count)))
    .map(pin => pin.place.clamp(0, count))
    .sorted()
}

// The place of the next marker that hasn't been slipped or removed.
fn Walk.next_marker(self) -> Int? {
  if @start.is_round and @passed == @start.places.size { return @start.count }
  @start.places.get(@passed)
}

// Only the first thing that goes wrong says anything about the row.
fn Walk.is_on_course(self) -> Bool { @miss is none and not @is_astray }

fn Walk.note(edit self, miss: Miss) {
  if @is_on_course() { @miss = miss }
}

fn Walk.need_marker(edit self) {
  if @right.blur is not none and @is_on_course() { @is_in_doubt = true }
}

fn Walk.work_all(edit self, steps: [Step]) fails Endless {
  for step in steps { @work(step) }
}

fn Walk.work(edit self, step: Step) fails Endless {
  @turns += 1
  if @turns > 10 * most_stitches { fail Endless {} }
  match step {
    :marker(:place) => @right.pins.push(Pin { place: @right.count, is_new: true })
    :marker(action) => @meet(action)
    :stitches(stitch, :times(times)) => @work_stitches(stitch, times.value(@numbers))
    :stitches(stitch, :until(leave, least) | :to_marker(leave, least)) => {
      uses = stitch.uses.value(@numbers)
      if uses <= 0 { fail Endless {} }
      filled = rows.fill(@start.count - leave.value(@numbers) - @taken, uses, stitch.makes, least)
      if filled.spare != 0 { @is_astray = true }
      @work_stitches(stitch, filled.times)
    }
    :repeat(steps, :times(times)) => for _ in 0..times.value(@numbers) { @work_all(steps) }
    :repeat(steps, :until(leave, least) | :to_marker(leave, least)) =>
      @repeat_to(@start.count - leave.value(@numbers), steps, least)
  }
}

fn Walk.repeat_to(edit self, goal: Int, steps: [Step], least: Size) fails Endless {
  var times = 0, width = 0
  while times < least or @taken + max(width, 1) <= goal {
    before = @taken
    @work_all(steps)
    (times, width) = (times + 1, @taken - before)
    if width == 0 { fail Endless {} }
  }

  if @taken != goal { @is_astray = true }
}

// Slips or removes the marker that's at the tip of the needle.
fn Walk.meet(edit self, action: Action) {
  @need_marker()
  is_here = @next_marker() == some(@taken)
  if is_here and @passed < @start.places.size {
    (@passed, @unmentioned) = (@passed + 1, none)
    if action is :slip { @right.pins.push(Pin { place: @right.count }) }
  } else if is_here {
    @passed += 1
    @right.pass_round_end(action)
  } else if @start.is_round and @taken == 0 and not @has_passed_start {
    @has_passed_start = true
    @right.pass_round_end(action)
  } else {
    known = [@unmentioned, @next_marker()].filter_map(place => place)
    @note(:not_there(action, @taken, known.min_by(place => (place - @taken).abs())))
  }
}

fn Right.pass_round_end(edit self, action: Action) {
  if action is :slip and (@round_end?.0 else 0) == 0 { @round_end = (@count, @pins.size) }
}

// A marker goes by just before the stitch that follows it is taken.
fn Walk.work_stitches(edit self, stitch: Stitch, times: Int) fails Endless {
  if times <= 0 { return }
  uses = stitch.uses.value(@numbers)
  end = @taken + uses * times
  while uses > 0 and @start.places.get(@passed) is some(place) and place < end {
    @right.carry(stitch, uses, place - @taken)
    (@passed, @unmentioned) = (@passed + 1, place)
  }

  @taken = end
  if end > @start.count { @is_astray = true }
  if stitch.kind is :spaced and not @start.places.is_empty() { @right.blur = :spaced }
  @right.make(stitch, times)
  if max(@taken, @right.count.abs()) > 2 * most_stitches { fail Endless {} }
}

// Takes over a marker that's `offset` stitches into a run of this stitch.
fn Right.carry(edit self, stitch: Stitch, uses: Int, offset: Int) {
  if stitch.kind is :gone and (offset > 0 or @is_binding_off) { return }
  if offset % uses != 0 { @blur = :straddled }
  @pins.push(Pin { place: @count + offset.ceil_div(uses) * stitch.makes })
}

fn Right.make(edit self, stitch: Stitch, times: Int) {
  // "Psso" lifts the slipped stitch over all that has been made since.
  if stitch.makes < 0 {
    from = (@slipped_to else @count - 1) + stitch.makes * times
    if @pins.last() is some(pin) and pin.place > from { @blur = :straddled }
    @slipped_to = @slipped_to.map(_ => from)
  }

  @count += stitch.makes * times
  if stitch.kind is :slipped { @slipped_to = @count }
  @is_binding_off = stitch.kind is :gone
}
