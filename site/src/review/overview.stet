// The whole pattern at a glance: its pieces, and what each line comes to in each size.
import ./coverage { is_unchecked_somewhere, is_wrong }
import ./review { Review, Spot, fault_of, positions_where }
import ./wording

// The instructions from one cast-on to the next.
pub data Piece { name: Text, lines: List<Size> }

pub fn pieces(review: Review) -> List<Piece> {
  var found = List<Piece>()
  for line, instruction in review.pattern.instructions {
    if instruction is :note { continue }
    if instruction.as_cast_on() is not none or found.is_empty() {
      found.push(Piece { name: review.lines[line].section, lines: [] })
    }

    found[found.size - 1].lines.push(line)
  }

  found
}

// The query that a line is listed under in one size, if it's wrong or unchecked there.
pub fn spot_for(review: Review, size: Size, line: Size) -> Spot? {
  match review.statuses[size][line] {
    :note | :sound => none
    :first => Spot { line, size }
    :follows(origin) => Spot { line: origin, size }
    :unread => Spot { line, size: none }
    :unchecked(origin) => Spot { line: origin, size: none }
  }
}

pub fn is_corrected(review: Review, size: Size, line: Size) -> Bool {
  review.changes.any(change => change.touches(line) and (change.verdict.size else size) == size)
}

// Such as "88 sts" or "Uses 86 of 89 sts, following from line 7".
pub fn finding(review: Review, size: Size, line: Size) -> Text {
  check = review.checks[size][line]
  fault = fault_of(check).map(wording.headline) else ""
  match review.statuses[size][line] {
    :note => ""
    :sound => wording.stitches(check.after() else 0)
    :first => fault
    :follows(origin) => "{fault}, following from line {origin + 1}"
    :unread => "Unchecked"
    :unchecked(origin) => "Unchecked, since it depends on line {origin + 1}"
  }
}

// Such as "82 → 90" for the stitches that a line uses and makes, or "82" if those are the same.
pub fn brief_count(review: Review, size: Size, line: Size) -> Text {
  match review.checks[size][line] {
    :skipped => ""
    :unchecked(_) => "unchecked"
    :cast_on(needle) => "{needle.count}"
    :counted(outcome) => match fault_of(review.checks[size][line]) {
      some(:misfit(available, uses)) => "{uses} of {available}"
      some(:marker(_, _)) => "marker"
      else => if outcome.after == outcome.available {
        "{outcome.after}"
      } else {
        "{outcome.available} → {outcome.after}"
      }
    }
  }
}

// Past this many sections, equal ones are gathered.
const most_listed = 8

// The stitches between the known markers after a line, such as "28", "12" and "8 ×10". A row that
// doesn't fit leaves none that are worth showing.
pub fn sections(review: Review, size: Size, line: Size) -> List<Text> {
  check = review.checks[size][line]
  if check.mismatch() is some(:misfit(_)) { return [] }
  needle = check.needle() else return []
  counts = needle.markers?.sections(needle.count) else return []
  var shown = List<Text>(), at = 0
  while at < counts.size {
    equal = counts[at..].find_where(count => count != counts[at]) else counts.size - at
    is_gathered = counts.size > most_listed and equal > 2
    shown.push(if is_gathered { "{counts[at]} ×{equal}" } else { "{counts[at]}" })
    at += if is_gathered { equal } else { 1 }
  }

  shown
}

// The figures for the top of the page. They count what's still wrong, whatever has been decided.
pub data Tally { first_faults: Int, followers: Int, unchecked_lines: Int }

pub fn tally(review: Review) -> Tally {
  // The page says "Every row adds up" when both of these are 0.
  claim (result.first_faults == 0) == every size in review.checks {
    every check in size { not is_wrong(check) }
  }

  claim (result.unchecked_lines == 0) == every size in review.checks {
    every check in size { check is not :unchecked(_) }
  }

  unchecked = positions_where(review.lines.size, line => is_unchecked(review, line))
  Tally {
    first_faults: review.statuses.sum(size => size.count(status => status is :first)),
    followers: review.statuses.sum(size => size.count(status => status is :follows(_))),
    unchecked_lines: unchecked.size,
  }
}

fn is_unchecked(review: Review, line: Size) -> Bool {
  require line < review.lines.size
  claim result == is_unchecked_somewhere(review.checks, line)
  claim never panics

  review.checks.any(size => size[line] is :unchecked(_))
}
