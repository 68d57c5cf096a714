// Decides which guesses are offered as repairs, and in what order.
import ./counts { Check, is_knittable }
import ./guesses { Guess, Target }
import ./pattern { Edit, Pattern, edited, start_from, with_edits }
import ./rows { Count }
import ./work { Mismatch, Outcome, Work }

const most_repairs = 5

// `clears` has the lines that add up after it and didn't before, and `upsets` the reverse.
pub data Repair { target: Target, edits: List<Edit>, clears: List<Size>, upsets: List<Size> }

// The repairs for one line in one size, with the likeliest first.
pub fn repairs_for(pattern: Pattern, size: Size, line: Size) -> List<Repair> {
  claim every repair in result {
    if pattern.check_with(size, repair.edits) returns after {
      is_safe(pattern.check(size), after, line)
    }
  }

  claim every repair in result { makes_knittable(pattern, size, line, repair.edits) }
  claim every repair in result { start_from(repair.edits, pattern.numbers[size]) }

  before = pattern.check(size)
  var found = List<Repair>()
  for guess in propose(pattern, size, line, before) {
    invariant every repair in found {
      if pattern.check_with(size, repair.edits) returns after { is_safe(before, after, line) }
    }

    invariant every repair in found { makes_knittable(pattern, size, line, repair.edits) }

    if judge(pattern, size, line, before, guess) is some(repair) { found.push(repair) }
  }

  found.sort_by(repair => unlikeliness(repair, pattern, size))
  shortlist(found)
}

// With the edits made, a knitter of that size can work each row of the line and have no stitch
// over.
pub spec fn makes_knittable(pattern: Pattern, size: Size, line: Size, edits: [Edit]) -> Bool {
  opaque

  size < pattern.numbers.size and line < pattern.instructions.size and every numbers: List<Count> {
    if numbers == with_edits(pattern.numbers[size], edits)
        and counts.check_lines(pattern.instructions, numbers) returns after {
      is_knittable(pattern.instructions[line], numbers, after[line])
    }
  }
}

// After a repair, each row of the line uses exactly the stitches that are available to it and
// meets its markers, and no line above it that added up has stopped adding up.
spec fn is_safe(before: [Check], after: [Check], line: Size) -> Bool {
  uses_exactly(after[line]) and spares_lines_above(before, after, line)
}

spec fn uses_exactly(check: Check) -> Bool {
  check is :counted(outcome)
    and every pass in outcome.passes { pass.uses() == pass.available and pass.fits() }
}

spec fn spares_lines_above(before: [Check], after: [Check], line: Size) -> Bool {
  every above in 0..line {
    if before[above].is_sound() { after[above].is_sound() }
  }
}

// Counts the whole size again with the guess in place.
fn judge(pattern: Pattern, size: Size, line: Size, before: [Check], guess: Guess) -> Repair? {
  claim if result is some(repair) {
    is_safe(before, pattern.check_with(size, repair.edits), line)
      and makes_knittable(pattern, size, line, repair.edits)
  }

  after = pattern.check_with(size, guess.edits)
  if not mends(before, after, line) { return none }
  Repair {
    target: guess.target,
    edits: guess.edits,
    clears: newly_sound(before, after),
    upsets: newly_sound(after, before),
  }
}

fn mends(before: [Check], after: [Check], line: Size) -> Bool {
  claim if result {
    uses_exactly(after[line]) and spares_lines_above(before, after, line)
  }

  (:counted(was), :counted(now)) = (before[line], after[line]) else return false
  if not now.passes.all(pass => pass.fits()) { return false }
  for above in 0..line {
    if before[above].is_sound() and not after[above].is_sound() { return false }
  }

  is_better(was, now)
}

// A line's fit is settled first, then its total and then its stated change. Each repair has to get
// further than before, and not by leaving the rows out.
fn is_better(was: Outcome, now: Outcome) -> Bool {
  progress(now.mismatch) > progress(was.mismatch)
    and (was.passes.is_empty() or not now.passes.is_empty())
}

table progress(mismatch: Mismatch?) -> Int {
  some(:misfit(_))    => 0
  some(:total(_, _))  => 1
  some(:change(_, _)) => 2
  none                => 3
}

fn propose(pattern: Pattern, size: Size, line: Size, checks: [Check]) -> List<Guess> {
  claim every guess in result { start_from(guess.edits, pattern.numbers[size]) }

  (:work(work), :counted(outcome), some(start)) =
    (pattern.instructions[line], checks[line], counts.needle_before(checks, line)) else return []
  numbers = pattern.numbers[size]

  // Most guesses fail on the line itself, which is far quicker to try than the whole pattern.
  var found = guesses.in_row(pattern, size, line, work, outcome).filter(guess => {
    work.outcome(edited(numbers, guess.edits), start) is some(now) and is_better(outcome, now)
  })

  found.extend(guesses.to_cast_on(pattern, size, line, outcome)
    .filter(guess => { may_mend(pattern, size, line, checks, guess.edits) }))

  if guesses.to_total(numbers, work, outcome) is some(guess) {
    found.push(guess)
    later = totals_out_by_as_much(pattern, size, line, checks)
    if not later.is_empty() { found.push(Guess { ..guess, edits: guess.edits + later }) }
  }

  found
}

// Tries another cast-on only as far as the line, or the first one above it that it spoils.
fn may_mend(pattern: Pattern, size: Size, line: Size, checks: [Check], edits: [Edit]) -> Bool {
  start = checks[..line].find_last_where(check => check is :cast_on(_)) else return false
  cast_on = pattern.instructions[start].as_cast_on() else return false
  var needle = cast_on.needle(edited(pattern.numbers[size], edits))
  for at in start + 1..=line {
    (:work(work), :counted(was)) = (pattern.instructions[at], checks[at]) else continue
    now = work.outcome(pattern.numbers[size], needle) else return false
    if at == line { return is_better(was, now) }
    if was.mismatch is none and now.mismatch is not none { return false }
    needle = now.needle()
  }

  false
}

// A designer who adds on from a wrong total gets each later one wrong by the same amount.
fn totals_out_by_as_much(pattern: Pattern, size: Size, line: Size, checks: [Check]) -> List<Edit> {
  claim result.is_empty() or start_from(result, pattern.numbers[size])

  some(:total(printed, counted)) = checks[line].mismatch() else return []
  var edits = List<Edit>()
  for later in line + 1..checks.size {
    if checks[later] is :cast_on(_) { break }
    (:work(work), :counted(outcome)) = (pattern.instructions[later], checks[later]) else continue
    if work.total is none { continue }
    if guesses.gaps(outcome) != [printed - counted] or outcome.mismatch is not some(:total(_, _)) {
      break
    }

    edits.extend((guesses.to_total(pattern.numbers[size], work, outcome) else break).edits)
  }

  edits
}

fn newly_sound(before: [Check], after: [Check]) -> List<Size> {
  var lines = List<Size>()
  for line, check in after {
    if check.is_sound() and not before[line].is_sound() { lines.push(line) }
  }

  lines
}

// The likeliest repair is the one that mends the most. After that, a number that's given for each
// size is more suspect than one that they share, and the sizes' numbers should stay in order.
fn unlikeliness(repair: Repair, pattern: Pattern, size: Size) -> (Int, Int, Int, Int, Int) {
  is_shared = repair.edits.any(change => pattern.figures[change.figure].is_shared())
  is_out_of_order = repair.edits.any(change => breaks_order(pattern, size, change))
  oddness = if is_shared { 2 } else if is_out_of_order { 1 } else { 0 }
  distance = repair.edits.sum(change => (change.to - change.from).abs())
  (
    repair.upsets.size - repair.clears.size,
    oddness,
    Int(repair.target),
    repair.edits.size,
    distance,
  )
}

fn breaks_order(pattern: Pattern, size: Size, change: Edit) -> Bool {
  is_below_smaller = size > 0 and change.to < pattern.numbers[size - 1][change.figure]
  is_below_smaller
    or (pattern.numbers.get(size + 1) is some(larger) and change.to > larger[change.figure])
}

// Keeps the best few of each kind, so that there's a real choice.
fn shortlist(ranked: [Repair]) -> List<Repair> {
  claim every repair in result {
    any other in ranked { identical(other, repair) }
  }

  var kept = List<Repair>()
  for repair in ranked {
    has_room = kept.size < most_repairs or repair.target is :total
    if has_room and kept.count(other => other.target == repair.target) < 2 { kept.push(repair) }
  }

  kept
}
