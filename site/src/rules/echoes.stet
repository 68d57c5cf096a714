// Finds the mismatches that a faulty row causes further down, by being repeated.
import ./counts { Check }
import ./pattern { Pattern }
import ./repairs { Repair }
import ./rows { Row }

// The lines that follow from the first fault at `origin` because its row is repeated. A repeat does
// if it fails on the row that doesn't fit, or if a repair that's offered for the fault clears it.
// So does each later line that such a repair clears.
pub fn echoes_of(pattern: Pattern, size: Size, checks: [Check], origin: Size) -> List<Size> {
  claim every line in origin + 1..checks.size {
    if is_wrong_repeat(pattern, checks, origin, line) {
      (if fails_on_same_row(pattern, checks, origin, line) { result.has(line) })
        and every repair in repairs.repairs_for(pattern, size, origin) {
          has_cleared(result, repair, line)
        }
    }
  }

  var repeats = List<Size>()
  for line in origin + 1..checks.size {
    invariant every done in origin + 1..line {
      if is_wrong_repeat(pattern, checks, origin, done) { repeats.has(done) }
    }

    if is_wrong_repeat(pattern, checks, origin, line) { repeats.push(line) }
  }

  // The search for repairs is slow, and most faults aren't repeated.
  if repeats.is_empty() { return [] }
  var echoes = repeats.filter(line => fails_on_same_row(pattern, checks, origin, line))
  for repair in repairs.repairs_for(pattern, size, origin) {
    invariant every line in repeats {
      if fails_on_same_row(pattern, checks, origin, line) { echoes.has(line) }
    }

    first = repeats.filter(line => repair.clears.has(line)).min() else continue
    echoes.extend(repair.clears.filter(line => line >= first))
  }

  echoes
}

// If the repair clears the repeat, the echoes have all that it clears from there on.
spec fn has_cleared(echoes: [Size], repair: Repair, repeat: Size) -> Bool {
  if repair.clears.has(repeat) {
    every line in repair.clears { line < repeat or echoes.has(line) }
  }
}

fn is_wrong_repeat(pattern: Pattern, checks: [Check], origin: Size, line: Size) -> Bool {
  checks[line].mismatch() is not none and pattern.repeats(line, origin)
}

fn fails_on_same_row(pattern: Pattern, checks: [Check], origin: Size, line: Size) -> Bool {
  if checks[line].implied_failure() is some(implied) {
    return implied == origin and misfit_row(pattern, checks, origin) is not none
  }

  (some(faulty), some(repeated)) =
    (misfit_row(pattern, checks, origin), misfit_row(pattern, checks, line)) else return false
  repeated.repeated_from.has(origin) and repeated.parts == faulty.parts
}

// The first of a line's rows that doesn't fit.
fn misfit_row(pattern: Pattern, checks: [Check], line: Size) -> Row? {
  (:work(work), some(:misfit(pass))) =
    (pattern.instructions[line], checks[line].mismatch()) else return none
  work.row_at(pass)
}
