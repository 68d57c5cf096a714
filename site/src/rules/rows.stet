// How many stitches one row uses and makes, in one size.
import ./knitting {
  Needles, is_absurd, is_true_to, knit_row, knit_parts, made_by, product, times_worked, used_by,
}

import ./markers { Side }
import ./tracker { Snag }
import ./walk { Start }

// A number that's printed in a pattern.
pub type Count = Int where 0 <= it <= 9999

// No needle holds this many. A row that goes past it isn't counted, so no sum can overflow.
pub const most_stitches = 100_000

// A number in a row. It names a printed figure and doesn't hold its value, so one reading of the
// row serves every size. `plus` makes "3 more times" into 4, and is all there is of an unprinted
// number, such as the 1 in "to last st".
pub data Amount { figure: Size? = none, plus: Int = 0 }

pub const one = Amount { plus: 1 }

// `numbers` has the value of each figure in one size.
pub fn Amount.value(self, numbers: [Count]) -> Int {
  figure = @figure else return @plus
  numbers[figure] + @plus
}

// A kind of stitch and how often it's worked. The k3 in "[k3, yo] twice" has the factors 3 and 2.
pub data Term { uses: Int, makes: Int, factors: List<Amount> = [] }

// A part is worked a number of times, or until `leave` stitches remain, in the row or before the
// next marker, and at least `least` times.
pub type Extent =
  | times(Amount)
  | until(leave: Amount, least: Size)
  | to_marker(leave: Amount, least: Size)

// A stitch that's `gone` is bound off or held. One that's `spaced` evenly may be anywhere in its
// row.
pub type Kind = worked | slipped | gone | spaced

pub data Stitch { uses: Amount, makes: Int, kind: Kind = :worked, removes_markers: Bool = false }

pub type Action = place | slip | remove

// Terms only add up a row. Steps have it in the order that it's worked, which markers depend on.
pub type Step = stitches(Stitch, Extent) | marker(Action) | repeat(List<Step>, Extent)

// Some bytes of one line of the pattern.
pub data Span { line: Size, start: Size, end: Size }

// "K2, *p2, k2; rep from * to end" has two parts.
pub data Part { span: Span, terms: List<Term>, extent: Extent = :times(one) }

// `repeated_from` has the lines above that the row was taken from. After "Row 3: As Row 1", the row
// in "Rep Row 3" is from them both. `side` is from the label that it had there.
//
// The four flags say nothing that `steps` doesn't, and only Row.new sets them. They're stored since
// the search for a repair asks them of each row again for every number that it tries.
pub type Row {
  pub readonly parts: List<Part>,
  pub readonly steps: List<Step>,
  // Whether it has "pm" or "rm".
  pub readonly changes_markers: Bool,
  // Whether any of it is worked "removing markers".
  pub readonly removes_markers: Bool,
  // Whether it slips, removes or goes to a marker.
  pub readonly needs_markers: Bool,
  pub readonly goes_to_marker: Bool,
  pub repeated_from: List<Size> = [],
  pub side: Side? = none,
}

pub fn Row.new(take parts: List<Part>, take steps: List<Step>) -> Row {
  goes_to_marker =
    has_step(steps, step => step is :stitches(_, :to_marker(_, _)) | :repeat(_, :to_marker(_, _)))
  Row {
    parts,
    changes_markers: has_step(steps, step => step is :marker(:place | :remove)),
    removes_markers: has_step(
      steps,
      step => step is :stitches(stitch, _) and stitch.removes_markers,
    ),
    needs_markers: goes_to_marker or has_step(steps, step => step is :marker(:slip | :remove)),
    goes_to_marker,
    steps,
  }
}

// The same row, with other steps.
pub fn Row.with_steps(self, take steps: List<Step>) -> Row {
  Row { ..Row(@parts, steps), repeated_from: @repeated_from, side: @side }
}

// It looks inside repeats too.
fn has_step(steps: [Step], is_wanted: fn(Step) -> Bool) -> Bool {
  steps.any(step => is_wanted(step) or (step is :repeat(inner, _) and has_step(inner, is_wanted)))
}

// Whether it only works one stitch into each, and pays the markers no heed.
pub fn Row.is_even(self) -> Bool {
  not @removes_markers
    and not @needs_markers
    and @parts.all(part => part.terms.all(term => term.uses == 1 and term.makes == 1))
}

// A part as it was worked. `uses` and `makes` are for one of its `times`. `spare` is how many
// stitches before its stated end a repeat stopped, and is negative if it ran past.
pub data Stretch { uses: Int, makes: Int, times: Int, spare: Int = 0 }

// A row as it was worked, with a stretch for each of its parts. One that needs markers has the
// `start` that it met them from.
pub data Worked {
  available: Int,
  stretches: List<Stretch>,
  start: Start? = none,
  snag: Snag? = none,
}

pub fn Worked.uses(self) -> Int { @stretches.sum(stretch => stretch.uses * stretch.times) }

pub fn Worked.makes(self) -> Int { @stretches.sum(stretch => stretch.makes * stretch.times) }

// Whether the row uses exactly the stitches available, with each repeat ending where it says.
pub fn Worked.is_exact(self) -> Bool {
  @uses() == @available and @stretches.all(stretch => stretch.spare == 0)
}

// Whether it meets its markers too.
pub fn Worked.fits(self) -> Bool { @is_exact() and @snag is none }

// The count after the row. Stitches that it didn't reach are still on the needle.
pub fn Worked.after(self) -> Int {
  claim if @is_exact() and @makes() >= 0 { result == @makes() }

  max(0, @available - @uses() + @makes())
}

// Returns none if the row can't be counted, as when a repeat uses no stitches and so never ends.
// A row that goes to a marker is counted by walking it instead.
pub fn Row.work(self, numbers: [Count], available: Int) -> Worked? {
  claim if result is some(worked) {
    worked.available == available
      and worked.stretches.size == @parts.size
      and worked.snag is none
      and not @goes_to_marker
  }

  // The row is found to fit just when a knitter could work it and have no stitch over, and it
  // makes what she would.
  claim if result is some(worked) { is_true_to(worked, self, numbers) }

  // Each part is shown as using and making what its stitches do, even in a row that doesn't fit.
  claim if result is some(worked) {
    every i, stretch in worked.stretches { is_once_through(stretch, @parts[i].terms, numbers) }
  }

  // A row that she could work is counted, unless it's absurdly long.
  claim if knit_row(self, numbers, available) is some(made) and 0 <= made <= most_stitches {
    result is not none or any part in @parts { is_absurd(part.terms, numbers) }
  }

  if @goes_to_marker { return none }
  var stretches = List<Stretch>(), remaining = available
  for at, part in @parts {
    invariant stretches.size == at
    invariant remaining == available - stretches.sum(stretch => stretch.uses * stretch.times)
    invariant knit_parts(@parts[..at], numbers, available)
      == if stretches.all(stretch => stretch.spare == 0) {
        some(Needles {
          left: remaining,
          right: stretches.sum(stretch => stretch.makes * stretch.times),
        })
      } else {
        none
      }

    proof knitting.stays_stuck(@parts, at + 1, numbers, available)
    stretch = try part.work(numbers, remaining)
    remaining -= stretch.uses * stretch.times
    stretches.push(stretch)
  }

  worked = Worked { available, stretches }
  if worked.after() > most_stitches or worked.makes() < 0 { return none }
  worked
}

fn Part.work(self, numbers: [Count], remaining: Int) -> Stretch? {
  claim if result is some(stretch) {
    is_once_through(stretch, @terms, numbers)
      and times_worked(self, numbers, remaining)
        == if stretch.spare == 0 { some(stretch.times) } else { none }
  }

  claim if result is none {
    is_absurd(@terms, numbers) or times_worked(self, numbers, remaining) is none
  }

  (uses, makes) = try tally(@terms, numbers)
  match @extent {
    :times(amount) => Stretch { uses, makes, times: amount.value(numbers) }
    :until(leave, least) => {
      if uses <= 0 { return none }
      fill(remaining - leave.value(numbers), uses, makes, least)
    }
    :to_marker(_, _) => none
  }
}

spec fn is_once_through(stretch: Stretch, terms: [Term], numbers: [Count]) -> Bool {
  stretch.uses == used_by(terms, numbers) and stretch.makes == made_by(terms, numbers)
}

// Works as many whole repeats as there's room for.
pub fn fill(room: Int, uses: Int, makes: Int, least: Size) -> Stretch {
  require uses > 0
  claim result.times >= least and result.times * uses + result.spare == room
  claim (result.spare == 0) == (room % uses == 0 and room >= least * uses)
  claim knitting.repeats_in(room, uses, least)
    == if result.spare == 0 { some(result.times) } else { none }

  proof knitting.repeats_divide(room, uses, least)
  times = max(least, room / uses)
  Stretch { uses, makes, times, spare: room - times * uses }
}

// The stitches that the terms use and make, worked once through.
fn tally(terms: [Term], numbers: [Count]) -> (Int, Int)? {
  claim result is not none or is_absurd(terms, numbers)
  claim if result is some((used, made)) {
    used == used_by(terms, numbers) and made == made_by(terms, numbers)
  }

  var uses = 0, makes = 0
  for i, term in terms {
    invariant uses == used_by(terms[..i], numbers) and makes == made_by(terms[..i], numbers)

    var times = 1
    for j, factor in term.factors {
      invariant times == product(term.factors[..j], numbers)

      times *= factor.value(numbers)
      if times > most_stitches { return none }
    }

    uses += term.uses * times
    makes += term.makes * times
    if max(uses, makes.abs()) > most_stitches { return none }
  }

  (uses, makes)
}
