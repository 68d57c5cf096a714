// Tells the first wrong number from the mismatches that only follow from it.
//
// A fault suggests counts that the designer may have meant, such as the printed total, or what the
// row would make once it's repaired. Each is carried down the pattern for as long as the rows add
// up with it. A later mismatch follows from the fault if it adds up with one of those counts.
//
// Such a count has its markers, where the designer may have meant them to be.
//
// A mismatch that echoes a fault, as a repeat of its row may, follows from that one in any case.
import ./counts { Check }
import ./echoes { echoes_of }
import ./guesses
import ./markers { Needle }
import ./meant
import ./pattern { Pattern, edited }
import ./work { Work }
import ./rows

// Older suspects are dropped past this, which bounds the work on a pattern that's full of faults.
const most_suspects = 80

// A first fault is in `doubt` if one above it may yet change the count that it starts from.
pub type Role = clear | first(doubt: Size?) | follows(origin: Size)

// A count that the fault at `origin` suggests was meant.
data Suspect { origin: Size, needle: Needle }

// Returns a role for each line of one size. `checks` is `pattern.check(size)`.
pub fn assign(pattern: Pattern, size: Size, checks: [Check]) -> List<Role> {
  claim result.size == checks.size
  claim every line in 0..result.size { is_accounted_for(checks, result, line) }
  claim every line in 0..result.size { is_queued_once(pattern, size, checks, result, line) }

  var roles = List<Role>(), suspects = List<Suspect>()

  // The lines that echo a fault, each with the earliest that it echoes.
  var echoed = Map<Size, Size>()
  for line, check in checks {
    // Each suspect comes from a first fault in this piece, so a follower's origin is one too.
    invariant roles.size == line
    invariant every suspect in suspects { is_origin(checks, roles, suspect.origin, line) }
    invariant every _, origin in echoed { is_origin(checks, roles, origin, line) }
    invariant every origin in 0..line {
      if is_origin(checks, roles, origin, line) {
        every echo in echoes_of(pattern, size, checks, origin) { echoed.has(echo) }
      }
    }

    if check is :cast_on(_) {
      suspects.clear()
      echoed.clear()
    }

    :counted(outcome) = check else {
      roles.push(:clear)
      continue
    }

    fitting = carry(suspects, pattern, size, line, must_add_up: true)
    if outcome.mismatch is none {
      roles.push(:clear)
      suspects = fitting
    } else if fitting.first() is some(suspect) {
      roles.push(:follows(echoed.get(line) else suspect.origin))
      suspects = fitting
    } else {
      origin = echoed.get(line) else line
      if origin == line {
        roles.push(:first(suspects.first()?.origin))
        add_echoes(edit echoed, echoes_of(pattern, size, checks, line), line)
      } else {
        roles.push(:follows(origin))
      }

      if suspects.size > most_suspects { suspects.remove_range(0, suspects.size - most_suspects) }
      suspects = carry(suspects, pattern, size, line, must_add_up: false)
      suspects.extend(suspects_at(pattern, size, checks, line, origin))
    }
  }

  roles
}

// No mismatch is lost: each is a first fault, or is listed under one above it in the same piece.
pub spec fn is_accounted_for(checks: [Check], roles: [Role], line: Int) -> Bool {
  match roles[line] {
    :clear => checks[line].mismatch() is none
    :first(_) => checks[line].mismatch() is not none
    :follows(origin) =>
      checks[line].mismatch() is not none and is_origin(checks, roles, origin, line)
  }
}

// No first fault is an echo of one above it in the same piece.
spec fn is_queued_once(
  pattern: Pattern,
  size: Size,
  checks: [Check],
  roles: [Role],
  line: Size,
) -> Bool {
  roles[line] is not :first(_) or every origin in 0..line {
    if is_origin(checks, roles, origin, line) {
      not echoes_of(pattern, size, checks, origin).has(line)
    }
  }
}

spec fn is_origin(checks: [Check], roles: [Role], origin: Int, line: Int) -> Bool {
  origin < line
    and roles[origin] is :first(_)
    and every k in origin..line { checks[k] is not :cast_on(_) }
}

// A line that already echoes an earlier fault stays with that one.
fn add_echoes(edit echoed: Map<Size, Size>, lines: [Size], origin: Size) {
  claim every line in lines { echoed.has(line) }
  claim every line, earlier in old echoed { echoed.get(line) == earlier }
  claim every line, fault in echoed { fault == origin or (old echoed).get(line) == fault }

  for line in lines {
    if not echoed.has(line) { echoed[line] = origin }
  }
}

// Works the line from each suspect's count. A choice of markers that only a suspect has doesn't
// rule it out.
fn carry(
  suspects: [Suspect],
  pattern: Pattern,
  size: Size,
  line: Size,
  must_add_up: Bool,
) -> List<Suspect> {
  claim every kept in result {
    any suspect in suspects { suspect.origin == kept.origin }
  }

  :work(work) = pattern.instructions[line] else return []
  suspects.filter_map(suspect => {
    outcome = try work.outcome(pattern.numbers[size], suspect.needle, takes_nearer: true)
    if must_add_up and outcome.mismatch is not none { return none }
    Suspect { origin: suspect.origin, needle: outcome.needle() }
  })
}

// An echo suggests counts too, and its `origin` is the fault that it echoes.
fn suspects_at(
  pattern: Pattern,
  size: Size,
  checks: [Check],
  line: Size,
  origin: Size,
) -> List<Suspect> {
  claim every suspect in result { suspect.origin == origin }

  meant_counts(pattern, size, checks, line).map(needle => Suspect { origin, needle })
}

// The counts other than its own that a faulty line may have been meant to leave.
fn meant_counts(pattern: Pattern, size: Size, checks: [Check], line: Size) -> List<Needle> {
  (:work(work), :counted(outcome), some(start)) =
    (pattern.instructions[line], checks[line], counts.needle_before(checks, line)) else return []
  (numbers, left) = (pattern.numbers[size], outcome.needle())
  var ends = Set<Needle>()
  if work.printed_after(numbers, outcome.available) is some(count) {
    ends.add(left.resized(count))
    for needle in meant.regrown(left, count) { ends.add(needle) }
  }

  // A total says what count was meant, but not where the markers were meant to be.
  is_misfit = outcome.mismatch is some(:misfit(_))
  if (work.total is none and is_misfit) or start.markers is not none {
    near = guesses.near(outcome.available, guesses.reach, guesses.gaps(outcome))
    starts = if is_misfit {
      near.map(count => start.resized(count)) + meant.starts(work, numbers, start, outcome)
    } else {
      []
    }

    for needle in starts {
      if sound_end(work, numbers, needle) is some(end) { ends.add(end) }
    }

    for guess in guesses.in_row(pattern, size, line, work, outcome) {
      if sound_end(work, edited(numbers, guess.edits), start) is some(end) { ends.add(end) }
    }
  }

  var found = List<Needle>()
  for needle in ends {
    if needle != left { found.push(needle) }
  }

  found
}

fn sound_end(work: Work, numbers: [rows.Count], start: Needle) -> Needle? {
  outcome = try work.outcome(numbers, start)
  if outcome.mismatch is none { outcome.needle() } else { none }
}
