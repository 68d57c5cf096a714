// What it means to knit a row among markers, for the claims about them to be stated in. None of
// this is built, and it calls none of the code that it judges.
import ./knitting { number, repeats_in }
import ./rows { Count, Row, Step, Stitch, Worked, most_stitches }
import ./walk { Start }

// How far a knitter has got: the stitches that she has taken and made, how many markers have gone
// by, and whether she has slipped the one at the beginning of the round. `went_to` is the marker
// that the row's latest "to m" went to, counted from 0.
pub spec data Hands {
  taken: Int,
  made: Int,
  passed: Int,
  has_passed_start: Bool,
  went_to: Int? = none,
}

// If the row needs markers and is found to fit, a knitter who starts as it did finds each one just
// where she needs it, has no stitch over, and makes as many as it says.
pub spec fn finds_its_markers(worked: Worked, row: Row, numbers: [Count]) -> Bool {
  if not (row.needs_markers or row.goes_to_marker) or not worked.fits() { return true }
  worked.start is some(start)
    and start.count == worked.available
    and knit_along(row.steps, numbers, start) == some(worked.after())
}

pub spec fn knit_along(steps: [Step], numbers: [Count], start: Start) -> Int? {
  opaque

  hands = try knit_steps(steps, numbers, start, Hands {
    taken: 0,
    made: 0,
    passed: 0,
    has_passed_start: false,
  })

  if hands.taken == start.count { hands.made } else { none }
}

// These all return none if she's stuck.
pub spec fn knit_steps(steps: [Step], numbers: [Count], start: Start, hands: Hands) -> Hands? {
  decreases (weight(steps), 1, steps.size)

  if steps.is_empty() { return hands }
  earlier = try knit_steps(steps[..steps.size - 1], numbers, start, hands)
  knit_step(steps[steps.size - 1], numbers, start, earlier)
}

pub spec fn knit_step(step: Step, numbers: [Count], start: Start, hands: Hands) -> Hands? {
  decreases (weight_of(step), 0, 0)

  match step {
    :marker(:place) => hands
    :marker(_) => take_marker(start, hands)
    :stitches(stitch, :times(times)) =>
      knit_run(stitch, number(times, numbers), numbers, start, hands)
    :stitches(stitch, :until(leave, least)) =>
      knit_run_to(stitch, start.count - number(leave, numbers), least, numbers, start, hands)
    :stitches(stitch, :to_marker(leave, least)) => {
      going = set_out(start, hands)
      goal = (try next_marker(start, going)) - number(leave, numbers)
      knit_run_to(stitch, goal, least, numbers, start, going)
    }
    :repeat(steps, :times(times)) =>
      knit_times(steps, number(times, numbers), numbers, start, hands)
    :repeat(steps, :until(leave, least)) => knit_to(
      steps,
      start.count - number(leave, numbers),
      least,
      most_stitches,
      numbers,
      start,
      hands,
    )
    :repeat(steps, :to_marker(leave, least)) => {
      going = set_out(start, hands)
      goal = (try next_marker(start, going)) - number(leave, numbers)
      knit_to(steps, goal, least, most_stitches, numbers, start, going)
    }
  }
}

pub spec fn knit_times(
  steps: [Step],
  times: Int,
  numbers: [Count],
  start: Start,
  hands: Hands,
) -> Hands? {
  decreases (weight(steps), 2, max(times, 0))

  if times <= 0 { return hands }
  knit_steps(steps, numbers, start, try knit_times(steps, times - 1, numbers, start, hands))
}

// She repeats the steps from `least` to `most` times, and has to end with just `goal` taken.
pub spec fn knit_to(
  steps: [Step],
  goal: Int,
  least: Int,
  most: Int,
  numbers: [Count],
  start: Start,
  hands: Hands,
) -> Hands? {
  decreases (weight(steps), 2, max(most, 0))

  if least <= 0 and hands.taken >= goal {
    return if hands.taken == goal { hands } else { none }
  }

  if most <= 0 { return none }
  knit_to(
    steps,
    goal,
    least - 1,
    most - 1,
    numbers,
    start,
    try knit_steps(steps, numbers, start, hands),
  )
}

pub spec fn knit_run_to(
  stitch: Stitch,
  goal: Int,
  least: Int,
  numbers: [Count],
  start: Start,
  hands: Hands,
) -> Hands? {
  times = try repeats_in(goal - hands.taken, number(stitch.uses, numbers), least)
  knit_run(stitch, times, numbers, start, hands)
}

// She slips any marker that comes before a stitch that she takes.
pub spec fn knit_run(
  stitch: Stitch,
  times: Int,
  numbers: [Count],
  start: Start,
  hands: Hands,
) -> Hands? {
  if times <= 0 { return hands }
  uses = number(stitch.uses, numbers)
  taken = hands.taken + uses * times
  if taken > start.count { return none }
  passed = if uses > 0 { gone_by(start.places, hands.passed, taken) } else { hands.passed }
  Hands { ..hands, taken, made: hands.made + stitch.makes * times, passed }
}

pub spec fn gone_by(places: [Int], passed: Int, taken: Int) -> Int {
  decreases places.size - passed

  if 0 <= passed < places.size and places[passed] < taken {
    gone_by(places, passed + 1, taken)
  } else {
    passed
  }
}

// A round has one more marker, after its last stitch.
pub spec fn next_marker(start: Start, hands: Hands) -> Int? {
  if 0 <= hands.passed < start.places.size { return start.places[hands.passed] }
  if start.is_round and hands.passed == start.places.size { start.count } else { none }
}

// She begins a "to m". If the marker at the tip of her needle is one that an earlier "to m" went
// to, she slips it and goes to the next.
pub spec fn set_out(start: Start, hands: Hands) -> Hands {
  is_at_tip = next_marker(start, hands) == some(hands.taken)
  slips = is_at_tip and hands.went_to == some(hands.passed)
  passed = if slips { hands.passed + 1 } else { hands.passed }
  Hands { ..hands, passed, went_to: passed }
}

// The marker has to be at the tip of her needle, or be the round's before she has begun.
pub spec fn take_marker(start: Start, hands: Hands) -> Hands? {
  if next_marker(start, hands) == some(hands.taken) {
    return Hands { ..hands, passed: hands.passed + 1 }
  }

  if not start.is_round or hands.taken != 0 or hands.has_passed_start { return none }
  Hands { ..hands, has_passed_start: true }
}

// How many steps there are, at any depth, which shows that knitting them comes to an end.
spec fn weight(steps: [Step]) -> Int {
  claim result >= 0

  if steps.is_empty() {
    0
  } else {
    weight(steps[..steps.size - 1]) + weight_of(steps[steps.size - 1])
  }
}

spec fn weight_of(step: Step) -> Int {
  claim result > 0

  if step is :repeat(steps, _) { 1 + weight(steps) } else { 1 }
}
