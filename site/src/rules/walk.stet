// Works one row along the needle, to see whether it finds its markers and where it leaves them.
import ./finding {
  Hands, knit_along, knit_run, knit_run_to, knit_step, knit_steps, knit_times, knit_to,
}
import ./knitting
import ./rows { Action, Count, Extent, Step, Stitch, Stretch, Worked, most_stitches }

// The stitches that a row starts with. A marker's place is how many of them come before it, and
// the one at the end of a round isn't among `places`.
pub data Start { count: Int, places: List<Int>, is_round: Bool }

// How a row fails to meet its markers, once it has `taken` some stitches.
pub type Miss =
  | not_there(action: Action, taken: Int, nearest: Int?)
  | none_ahead(taken: Int)
  | too_few(needs: Int, has: Int)
  | uneven(width: Int, room: Int)

// What keeps the page from knowing where the markers are.
pub type Blur = straddled | spaced

// The row comes to more stitches, markers or repeats than any needle holds.
pub data Endless {}

const plain = Stitch { uses: rows.one, makes: 1 }

// `is_new` if this row placed it.
data Pin { place: Int, is_new: Bool = false }

// The right needle, which has what the row has made.
data Right {
  count: Int = 0,
  pins: List<Pin> = [],
  // How many stitches and pins there were when the end of the round was slipped.
  round_end: (Int, Size)? = none,
  // Where the stitches that "psso" would pass over end.
  slipped_to: Int? = none,
  is_binding_off: Bool = false,
  blur: Blur? = none,
}

// How often a step was worked, and how far short of the row's stated end it stopped.
data Run { times: Int, spare: Int = 0 }

pub type Walk {
  numbers: [Count],
  pub readonly start: Start,
  taken: Int = 0,
  // How many markers have gone by. The end of a round is the last.
  passed: Size = 0,
  has_passed_start: Bool = false,
  // The marker that the latest "to m" went to, counted from 0.
  went_to: Int? = none,
  // Whether a "to m" went to the marker at the tip, and could have meant the one beyond.
  has_had_choice: Bool = false,
  // The latest marker to go by, unless the row mentioned it.
  unmentioned: Int? = none,
  // Whether the latest stitch was worked "removing markers", and whether any has been taken
  // without.
  is_removing: Bool = false,
  has_kept_any: Bool = false,
  right: Right = Right {},
  turns: Int = 0,
  stretches: List<Stretch> = [],
  // Whether the stitches have run out, or a repeat hasn't ended where it says.
  is_astray: Bool = false,
  pub readonly miss: Miss? = none,
  // Whether the row needs a marker after it has itself lost them.
  pub readonly is_in_doubt: Bool = false,
}

spec fn Walk.hands(self) -> Hands {
  Hands {
    taken: @taken,
    made: @right.count,
    passed: @passed,
    has_passed_start: @has_passed_start,
    went_to: @went_to,
  }
}

// It's still the same row, and if nothing has gone wrong, it has got as far as the knitter would.
spec fn Walk.follows(self, before: Walk, knitted: Hands?) -> Bool {
  @numbers == before.numbers
    and @start == before.start
    and if @is_on_course() { before.is_on_course() and knitted == some(@hands()) }
}

// After a miss the row is worked on as well as it can be, so that the count goes on.
pub fn walk(steps: [Step], numbers: [Count], take start: Start) -> Walk {
  claim if succeeds { result.start == old start }
  claim if succeeds and result.makes_exactly() is some(count) {
    knit_along(steps, numbers, old start) == some(count)
  }

  var walked = Walk { numbers, start }
  spec first = walked
  for at, step in steps {
    invariant walked.follows(first, knit_steps(steps[..at], numbers, first.start, first.hands()))

    (taken, made) = (walked.taken, walked.right.count)
    run = walked.work(step)
    times = if run.times > 0 and is_fixed(step) { run.times } else { 1 }
    (uses, makes) = ((walked.taken - taken) / times, (walked.right.count - made) / times)
    walked.stretches.push(Stretch { uses, makes, times, spare: run.spare })
  }

  walked
}

// What the row makes, if it met its markers and used just the stitches that it had.
pub fn Walk.makes_exactly(self) -> Int? {
  if @is_on_course() and @taken == @start.count { @right.count } else { none }
}

// Whether the row may only have failed by taking the nearer of two markers. A designer who writes
// "sm" or "rm" anywhere among its `steps` is taken to have left none out.
pub fn Walk.may_mean_another_marker(self, steps: [Step]) -> Bool {
  @has_had_choice and @makes_exactly() is none and not steps.any(has_sm_or_rm)
}

fn has_sm_or_rm(step: Step) -> Bool {
  step is :marker(:slip | :remove) or (step is :repeat(steps, _) and steps.any(has_sm_or_rm))
}

// The count of a row that goes to a marker, with a stretch for each step.
pub fn Walk.worked(self) -> Worked? {
  worked = Worked { available: @start.count, stretches: @stretches }
  if worked.after() > most_stitches or worked.makes() < 0 { none } else { worked }
}

// Whether each time that it's worked is like the last, wherever the markers are.
fn is_fixed(step: Step) -> Bool {
  :repeat(steps, _) = step else return true
  steps.all(inner => {
    inner is not (:stitches(_, :to_marker(_, _)) | :repeat(_, :to_marker(_, _))) and is_fixed(inner)
  })
}

pub fn Walk.blur(self) -> Blur? { @right.blur }

// Whether the whole row was worked "removing markers".
pub fn Walk.has_removed_all(self) -> Bool {
  @is_removing and not @has_kept_any and @taken >= @start.count
}

// Where the markers are among the `count` stitches that the row leaves, in the order worked.
pub fn Walk.places_after(self, count: Int) -> List<Int> {
  var pins = @right.pins
  for at in @passed..@start.places.size {
    if @is_removing and @start.places[at] <= @taken { continue }
    pins.push(Pin { place: @right.count + max(0, @start.places[at] - @taken) })
  }

  // What's made on the far side of a round's marker belongs to the other end of the round.
  if @right.round_end is some((stitches, at)) {
    pins = pins[at..].map(pin => Pin { ..pin, place: pin.place - stitches })
      + pins[..at].map(pin => Pin { ..pin, place: pin.place + count - stitches })
  }

  if count == 0 { return [] }
  pins
    .filter(pin => not (@start.is_round and pin.is_new and not (0 < pin.place < count)))
    .map(pin => pin.place.clamp(0, count))
    .sorted()
}

// The place of the next marker that hasn't been slipped or removed.
fn Walk.next_marker(self) -> Int? {
  if @start.is_round and @passed == @start.places.size { return @start.count }
  @start.places.get(@passed)
}

fn Walk.is_at_marker(self) -> Bool { @next_marker() == some(@taken) }

fn Walk.has_marker_beyond(self) -> Bool {
  @passed + 1 < @start.places.size or (@start.is_round and @passed < @start.places.size)
}

// Whether the marker at the tip of the needle is one that a "to m" has gone to.
fn Walk.has_arrived(self) -> Bool { @is_at_marker() and @went_to == some(@passed) }

// Only the first thing that goes wrong says anything about the row.
fn Walk.is_on_course(self) -> Bool { @miss is none and not @is_astray }

fn Walk.note(edit self, miss: Miss) {
  if @is_on_course() { @miss = miss }
}

fn Walk.need_marker(edit self) {
  if @right.blur is not none and @is_on_course() { @is_in_doubt = true }
}

fn Walk.work(edit self, step: Step) -> ignorable Run fails Endless {
  claim if succeeds {
    @follows(old self, knit_step(step, @numbers, @start, (old self).hands()))
  }

  @turns += 1
  if @turns > 10 * most_stitches { fail Endless {} }
  match step {
    :marker(action) => {
      @meet(action)
      Run { times: 1 }
    }
    :stitches(stitch, :times(amount)) => {
      @work_stitches(stitch, amount.value(@numbers))
      Run { times: amount.value(@numbers) }
    }
    :repeat(steps, :times(amount)) => {
      @work_times(steps, amount.value(@numbers))
      Run { times: amount.value(@numbers) }
    }
    :stitches(_, :until(leave, least)) | :repeat(_, :until(leave, least)) => {
      goal = @start.count - leave.value(@numbers)
      times = @work_to(goal, step, least)
      if @taken != goal { @is_astray = true }
      Run { times, spare: goal - @taken }
    }
    :stitches(_, :to_marker(leave, least)) | :repeat(_, :to_marker(leave, least)) => {
      @set_out(step)
      Run { times: @work_to_marker(step, leave.value(@numbers), least) }
    }
  }
}

fn Walk.work_all(edit self, steps: [Step]) fails Endless {
  claim if succeeds {
    @follows(old self, knit_steps(steps, @numbers, @start, (old self).hands()))
  }

  for at, step in steps {
    // It has kept pace with the knitter through the steps so far.
    invariant @follows(old self, knit_steps(steps[..at], @numbers, @start, (old self).hands()))

    @work(step)
  }
}

fn Walk.work_times(edit self, steps: [Step], times: Int) fails Endless {
  claim if succeeds {
    @follows(old self, knit_times(steps, times, @numbers, @start, (old self).hands()))
  }

  for done in 0..times {
    invariant @follows(old self, knit_times(steps, done, @numbers, @start, (old self).hands()))

    @work_all(steps)
  }
}

spec fn Walk.knitted_to(self, goal: Int, step: Step, least: Int) -> Hands? {
  match step {
    :stitches(stitch, _) => knit_run_to(stitch, goal, least, @numbers, @start, @hands())
    :repeat(steps, _) => knit_to(steps, goal, least, most_stitches, @numbers, @start, @hands())
    :marker(_) => none
  }
}

// Begins a "to m", which goes on past a marker that an earlier one has arrived at.
fn Walk.set_out(edit self, step: Step) {
  claim @follows(old self, finding.set_out(@start, (old self).hands()))

  if @has_arrived() {
    if @passed < @start.places.size { @right.carry(first_stitch(step) else plain, 1, 0) }
    (@passed, @unmentioned) = (@passed + 1, @taken)
  } else if @is_at_marker() and @has_marker_beyond() and @is_on_course() {
    @has_had_choice = true
  }

  @went_to = @passed
}

fn first_stitch(step: Step) -> Stitch? {
  match step {
    :stitches(stitch, _) => stitch
    :marker(_) => none
    :repeat(steps, _) => steps.filter_map(first_stitch).first()
  }
}

fn Walk.work_to_marker(edit self, step: Step, leave: Int, least: Size) -> Int fails Endless {
  claim if succeeds {
    @follows(
      old self,
      if finding.next_marker(@start, (old self).hands()) is some(place) {
        (old self).knitted_to(place - leave, step, least)
      } else {
        none
      },
    )
  }

  @need_marker()
  from = @taken
  marker = @next_marker() else {
    @note(:none_ahead(from))
    return 0
  }

  if marker - from < leave {
    @note(:too_few(leave, marker - from))
    return 0
  }

  times = @work_to(marker - leave, step, least)
  if @taken != marker - leave {
    (width, room) = ((@taken - from) / max(times, 1), marker - leave - from)
    @note(if room < width { :too_few(width + leave, marker - from) } else { :uneven(width, room) })
  }

  times
}

// Works the step until `goal` stitches have been taken, or as near as it can, and says how often.
fn Walk.work_to(edit self, goal: Int, step: Step, least: Size) -> Int fails Endless {
  claim if succeeds { @numbers == old @numbers and @start == old @start }
  claim if succeeds and @taken == goal {
    @follows(old self, (old self).knitted_to(goal, step, least))
  }

  match step {
    :stitches(stitch, _) => {
      uses = stitch.uses.value(@numbers)
      if uses <= 0 { fail Endless {} }
      times = rows.fill(goal - @taken, uses, stitch.makes, least).times
      @work_stitches(stitch, times)
      times
    }
    :repeat(steps, _) => @repeat_to(goal, steps, least, has_width: is_fixed(step))
    :marker(_) => panic("a marker has no extent")
  }
}

// A repeat that `has_width` stops short of the goal if there's no room for another.
fn Walk.repeat_to(edit self, goal: Int, steps: [Step], least: Size, has_width: Bool) -> Int
    fails Endless {
  spec knitted =
    knit_to(steps, goal, least, most_stitches, old @numbers, old @start, (old self).hands())
  claim if succeeds { @numbers == old @numbers and @start == old @start }
  claim if succeeds and @taken == goal { @follows(old self, knitted) }

  var times = 0, width = 1
  while times < least or @taken + width <= goal {
    invariant width >= 1 and @numbers == old @numbers and @start == old @start
    invariant if @is_on_course() {
      (old self).is_on_course()
        and knitted
          == knit_to(steps, goal, least - times, most_stitches - times, @numbers, @start, @hands())
    }

    if times >= most_stitches { fail Endless {} }
    (taken, passed, had_arrived) = (@taken, @passed, @has_arrived())
    @work_all(steps)
    times += 1
    if has_width { width = max(1, @taken - taken) }
    is_stuck = (@taken, @passed, @has_arrived()) == (taken, passed, had_arrived)
    if is_stuck and @is_on_course() { fail Endless {} }
    if is_stuck or (not has_width and not @is_on_course() and @next_marker() is none) { break }
  }

  times
}

// Places a marker, or slips or removes the one that's at the tip of the needle.
fn Walk.meet(edit self, action: Action) {
  if action is :place {
    return @right.pins.push(Pin { place: @right.count, is_new: true })
  }

  @need_marker()
  is_here = @is_at_marker()
  if is_here and @passed < @start.places.size {
    (@passed, @unmentioned) = (@passed + 1, none)
    if action is :slip { @right.pins.push(Pin { place: @right.count }) }
  } else if is_here {
    @passed += 1
    @right.pass_round_end(action)
  } else if @start.is_round and @taken == 0 and not @has_passed_start {
    @has_passed_start = true
    @right.pass_round_end(action)
  } else {
    known = [@unmentioned, @next_marker()].filter_map(place => place)
    @note(:not_there(action, @taken, known.min_by(place => (place - @taken).abs())))
  }
}

fn Right.pass_round_end(edit self, action: Action) {
  if action is :slip and (@round_end?.0 else 0) == 0 { @round_end = (@count, @pins.size) }
}

// A marker goes by just before the stitch that follows it is taken.
fn Walk.work_stitches(edit self, stitch: Stitch, times: Int) fails Endless {
  claim if succeeds {
    @follows(old self, knit_run(stitch, times, @numbers, @start, (old self).hands()))
      and @taken == old @taken + knitting.number(stitch.uses, @numbers) * max(times, 0)
  }

  if times <= 0 { return }
  uses = stitch.uses.value(@numbers)
  end = @taken + uses * times
  while uses > 0 and @start.places.get(@passed) is some(place) and place < end {
    invariant @right.count == old @right.count and (uses > 0 or @passed == old @passed)

    // The knitter would go by the same markers from here as from where the run began.
    invariant finding.gone_by(@start.places, @passed, end)
      == finding.gone_by(@start.places, old @passed, end)

    @right.carry(stitch, uses, place - @taken)
    (@passed, @unmentioned) = (@passed + 1, place)
  }

  @taken = end
  if uses > 0 { @is_removing = stitch.removes_markers }
  if uses > 0 and not @is_removing { @has_kept_any = true }
  if end > @start.count { @is_astray = true }
  if stitch.kind is :spaced and not stitch.removes_markers and not @start.places.is_empty() {
    @right.blur = :spaced
  }

  @right.make(stitch, times)
  if max(@taken, @right.count.abs()) > 2 * most_stitches { fail Endless {} }
}

// Takes over a marker that's `offset` stitches into a run of this stitch.
fn Right.carry(edit self, stitch: Stitch, uses: Int, offset: Int) {
  if stitch.removes_markers or (stitch.kind is :gone and (offset > 0 or @is_binding_off)) { return }
  if offset % uses != 0 { @blur = :straddled }
  @pins.push(Pin { place: @count + offset.ceil_div(uses) * stitch.makes })
}

fn Right.make(edit self, stitch: Stitch, times: Int) {
  // "Psso" lifts the slipped stitch over all that has been made since.
  if stitch.makes < 0 {
    from = (@slipped_to else @count - 1) + stitch.makes * times
    if @pins.last() is some(pin) and pin.place > from { @blur = :straddled }
    @slipped_to = @slipped_to.map(_ => from)
  }

  @count += stitch.makes * times
  if stitch.kind is :slipped { @slipped_to = @count }
  @is_binding_off = stitch.kind is :gone
}
