// What it means to knit a row, for the claims about counting to be stated in. None of this is
// built. It works a repeat once at a time where the code divides, and calls none of that code.
import ./rows { Amount, Count, Part, Row, Term, Worked, most_stitches }

// The stitches that are still to be worked, and those that have been made.
pub spec data Needles { left: Int, right: Int }

// The count after the row, if it can be knitted as it's written and leaves no stitch over.
pub spec fn knit_row(row: Row, numbers: [Count], available: Int) -> Int? {
  if row.goes_to_marker { return none }
  needles = try knit_parts(row.parts, numbers, available)
  if needles.left == 0 { needles.right } else { none }
}

// Whether `worked` tells the truth about the row: that it fits or doesn't, and what it then makes.
pub spec fn is_true_to(worked: Worked, row: Row, numbers: [Count]) -> Bool {
  knit_row(row, numbers, worked.available)
    == if worked.is_exact() { some(worked.after()) } else { none }
}

// Returns none if a repeat doesn't end where it says.
pub spec fn knit_parts(parts: [Part], numbers: [Count], available: Int) -> Needles? {
  part = parts.last() else return Needles { left: available, right: 0 }
  needles = try knit_parts(parts[..parts.size - 1], numbers, available)
  times = try times_worked(part, numbers, needles.left)
  Needles {
    left: needles.left - used_by(part.terms, numbers) * times,
    right: needles.right + made_by(part.terms, numbers) * times,
  }
}

// How often a part is worked when it starts with `left` stitches to go.
pub spec fn times_worked(part: Part, numbers: [Count], left: Int) -> Int? {
  match part.extent {
    :times(amount) => number(amount, numbers)
    :until(leave, least) =>
      repeats_in(left - number(leave, numbers), used_by(part.terms, numbers), least)
    :to_marker(_, _) => none
  }
}

// Repeats `width` stitches until there's no room left, and at least `least` times.
pub spec fn repeats_in(room: Int, width: Int, least: Int) -> Int? {
  decreases room

  if width <= 0 { return none }
  if room == 0 and least <= 0 { return 0 }
  if room < width { return none }
  1 + try repeats_in(room - width, width, least - 1)
}

pub spec fn used_by(terms: [Term], numbers: [Count]) -> Int {
  terms.sum(term => term.uses * product(term.factors, numbers))
}

pub spec fn made_by(terms: [Term], numbers: [Count]) -> Int {
  terms.sum(term => term.makes * product(term.factors, numbers))
}

pub spec fn product(factors: [Amount], numbers: [Count]) -> Int {
  last = factors.last() else return 1
  product(factors[..factors.size - 1], numbers) * number(last, numbers)
}

pub spec fn number(amount: Amount, numbers: [Count]) -> Int {
  figure = amount.figure else return amount.plus
  (numbers.get(figure) else 0) + amount.plus
}

// Whether some of the terms come to more stitches than any needle holds.
pub spec fn is_absurd(terms: [Term], numbers: [Count]) -> Bool {
  any i, term in terms {
    used_by(terms[..i + 1], numbers) > most_stitches
      or made_by(terms[..i + 1], numbers).abs() > most_stitches
      or any j in 0..term.factors.size { product(term.factors[..j + 1], numbers) > most_stitches }
  }
}

// Repeating a stitch at a time comes out even just when dividing does.
pub proof fn repeats_divide(room: Int, width: Int, least: Int) {
  require width > 0
  decreases room
  claim repeats_in(room, width, least)
    == if room >= 0 and room % width == 0 and room >= least * width {
      some(room / width)
    } else {
      none
    }

  if room >= width { repeats_divide(room - width, width, least - 1) }
}

// A row can't be knitted if its first few parts can't.
pub proof fn stays_stuck(parts: [Part], count: Int, numbers: [Count], available: Int) {
  require 0 <= count <= parts.size
  claim if knit_parts(parts[..count], numbers, available) is none {
    knit_parts(parts, numbers, available) is none
  }

  if count < parts.size {
    stays_stuck(parts[..parts.size - 1], count, numbers, available)
  }
}
