// Small changes that might mend a line. These are only proposals, and repairs.stet judges them.
import ./pattern { Edit, Pattern, start_from }
import ./rows { Amount, Count, Part, Step, one }
import ./walk { Miss }
import ./work { Outcome, Work }

// No guess moves a number further than this, unless it's by just what the line is out by, or it
// swaps two digits.
pub const reach = 12

// They're in order of how little they disturb the design, which breaks ties between repairs.
pub type Target = total | cast_on | other_stitches | repeat

pub data Guess { target: Target, edits: List<Edit> }

// A figure that the line works with. `is_repeated` is true if it's inside a repeat, where a change
// has a larger effect.
data Knob { figure: Size, target: Target, is_repeated: Bool }

// Changes to one of the line's own numbers, or to two equal ones, such as the stitches at each
// edge.
pub fn in_row(
  pattern: Pattern,
  size: Size,
  line: Size,
  work: Work,
  outcome: Outcome,
) -> List<Guess> {
  claim every guess in result { start_from(guess.edits, pattern.numbers[size]) }

  knobs = knobs_of(work).filter(knob => pattern.figures[knob.figure].span.line == line)
  changes_to(knobs, pattern.numbers[size], outcome)
}

fn changes_to(knobs: [Knob], numbers: [Count], outcome: Outcome) -> List<Guess> {
  claim every guess in result { start_from(guess.edits, numbers) }

  var found = List<Guess>()
  for at, knob in knobs {
    from = numbers[knob.figure]
    nearby = if knob.is_repeated {
      near(from, (from / 2).clamp(2, reach), [])
    } else {
      near(from, reach, gaps(outcome))
    }

    twins = knobs[at + 1..].filter(
      other => numbers[other.figure] == from and other.is_repeated == knob.is_repeated
    )
    for to in nearby {
      change = Edit { figure: knob.figure, from, to }
      found.push(Guess { target: knob.target, edits: [change] })
      if twins.last() is some(twin) {
        found.push(Guess {
          target: knob.target,
          edits: [change, Edit { ..change, figure: twin.figure }],
        })
      }
    }
  }

  found
}

// Changes to the cast-on that the line's count comes from.
pub fn to_cast_on(pattern: Pattern, size: Size, line: Size, outcome: Outcome) -> List<Guess> {
  claim every guess in result { start_from(guess.edits, pattern.numbers[size]) }

  above = pattern.instructions[..line].find_last_where(it => it.as_cast_on() is not none)
  cast_on = pattern.instructions[above else return []].as_cast_on() else return []
  knobs = cast_on.figures.map(figure => Knob { figure, target: :cast_on, is_repeated: false })
  changes_to(knobs, pattern.numbers[size], outcome)
}

// Prints what the line really makes.
pub fn to_total(numbers: [Count], work: Work, outcome: Outcome) -> Guess? {
  claim if result is some(guess) { start_from(guess.edits, numbers) }

  (figure, counted) = match try outcome.mismatch {
    :misfit(_) => return none
    :total(_, counted) => (try work.total, counted)
    :change(_, counted) => ((try work.change).figure, counted.abs())
  }

  Guess {
    target: :total,
    edits: [Edit { figure, from: numbers[figure], to: try Count.of(counted) }],
  }
}

// How far out the line is.
pub fn gaps(outcome: Outcome) -> List<Int> {
  match outcome.mismatch else return [] {
    :misfit(pass) => {
      row = outcome.passes[pass]
      [row.available - row.uses()] + if row.snag is some(snag) { gaps_of(snag.miss) } else { [] }
    }
    :total(printed, counted) | :change(printed, counted) => [printed - counted]
  }
}

pub fn gaps_of(miss: Miss) -> List<Int> {
  match miss {
    :not_there(_, taken, some(nearest)) => [nearest - taken]
    :not_there(_, _, none) | :none_ahead(_) => []
    :too_few(needs, has) => [needs - has]
    :uneven(width, room) => [room % width, width - room % width]
  }
}

// The positive numbers that `from` might be a slip for.
pub fn near(from: Int, distance: Int, gaps: [Int]) -> List<Count> {
  var values = Set<Int>()
  for step in List.filled_by(distance, i => i + 1) + gaps {
    values.add(from - step)
    values.add(from + step)
  }

  if from >= 10 {
    values.add(from - from % 100 + from % 10 * 10 + from % 100 / 10)
  }

  var found = List<Count>()
  for value in values {
    if value > 0 and value != from and Count.of(value) is some(count) { found.push(count) }
  }

  found
}

fn knobs_of(work: Work) -> List<Knob> {
  var knobs = List<Knob>()
  if work.rounds is :times(amount) { add_knob(edit knobs, amount, :repeat, is_repeated: false) }
  for row in work.rows {
    for part in row.parts { add_knobs(edit knobs, part) }
    if row.goes_to_marker { add_ways_to_markers(edit knobs, row.steps) }
  }

  knobs
}

fn add_knobs(edit knobs: List<Knob>, part: Part) {
  is_repeated = part.extent != :times(one)
  for term in part.terms {
    for factor in term.factors {
      add_knob(edit knobs, factor, if is_repeated { :repeat } else { :other_stitches }, is_repeated)
    }
  }

  match part.extent {
    :times(amount) => add_knob(edit knobs, amount, :repeat, is_repeated: false)
    :until(leave, _) | :to_marker(leave, _) =>
      add_knob(edit knobs, leave, :other_stitches, is_repeated: false)
  }
}

// The 2 in "[k to 2 sts before m, k2tog, sm] twice" is in none of the row's terms.
fn add_ways_to_markers(edit knobs: List<Knob>, steps: [Step]) {
  for step in steps {
    if step is :stitches(_, :to_marker(leave, _)) | :repeat(_, :to_marker(leave, _)) {
      add_knob(edit knobs, leave, :repeat, is_repeated: true)
    }

    if step is :repeat(inner, _) { add_ways_to_markers(edit knobs, inner) }
  }
}

fn add_knob(edit knobs: List<Knob>, amount: Amount, target: Target, is_repeated: Bool) {
  figure = amount.figure else return
  if not knobs.any(knob => knob.figure == figure) {
    knobs.push(Knob { figure, target, is_repeated })
  }
}
