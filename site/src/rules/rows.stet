// How many stitches one row uses and makes, in one size.

// A number that's printed in a pattern.
pub type Count = Int where 0 <= it <= 9999

// No needle holds this many. A row that goes past it isn't counted, so no sum can overflow.
pub const most_stitches = 100_000

// A number in a row. It names a printed figure and doesn't hold its value, so one reading of the
// row serves every size. `plus` makes "3 more times" into 4, and is all there is of an unprinted
// number, such as the 1 in "to last st".
pub data Amount { figure: Size? = none, plus: Int = 0 }

pub const one = Amount { plus: 1 }

// `numbers` has the value of each figure in one size.
pub fn Amount.value(self, numbers: [Count]) -> Int {
  figure = @figure else return @plus
  numbers[figure] + @plus
}

// A kind of stitch and how often it's worked. The k3 in "[k3, yo] twice" has the factors 3 and 2.
pub data Term { uses: Int, makes: Int, factors: List<Amount> = [] }

// A part is worked a number of times, or until `leave` stitches remain and at least `least` times.
pub type Extent = times(Amount) | until(leave: Amount, least: Size)

// Some bytes of one line of the pattern.
pub data Span { line: Size, start: Size, end: Size }

// "K2, *p2, k2; rep from * to end" has two parts.
pub data Part { span: Span, terms: List<Term>, extent: Extent = :times(one) }

// `repeated_from` has the lines above that the row was taken from. After "Row 3: As Row 1", the row
// in "Rep Row 3" is from them both.
pub data Row { parts: List<Part>, goes_to_marker: Bool = false, repeated_from: List<Size> = [] }

// A part as it was worked. `uses` and `makes` are for one of its `times`. `spare` is how many
// stitches before its stated end a repeat stopped, and is negative if it ran past.
pub data Stretch { uses: Int, makes: Int, times: Int, spare: Int = 0 }

// A row as it was worked, with a stretch for each of its parts.
pub data Worked { available: Int, stretches: List<Stretch> }

pub fn Worked.uses(self) -> Int { @stretches.sum(stretch => stretch.uses * stretch.times) }

pub fn Worked.makes(self) -> Int { @stretches.sum(stretch => stretch.makes * stretch.times) }

// Whether the row uses exactly the stitches available, with each repeat ending where it says.
pub fn Worked.is_exact(self) -> Bool {
  @uses() == @available and @stretches.all(stretch => stretch.spare == 0)
}

// The count after the row. Stitches that it didn't reach are still on the needle.
pub fn Worked.after(self) -> Int {
  claim if @is_exact() and @makes() >= 0 { result == @makes() }

  max(0, @available - @uses() + @makes())
}

// Returns none if the row can't be counted, as when a repeat uses no stitches and so never ends.
pub fn Row.work(self, numbers: [Count], available: Int) -> Worked? {
  claim if result is some(worked) {
    worked.available == available and worked.stretches.size == @parts.size
  }

  var stretches = List<Stretch>(), remaining = available
  for part in @parts {
    stretch = try part.work(numbers, remaining)
    remaining -= stretch.uses * stretch.times
    stretches.push(stretch)
  }

  worked = Worked { available, stretches }
  if worked.after() > most_stitches or worked.makes() < 0 { return none }
  worked
}

fn Part.work(self, numbers: [Count], remaining: Int) -> Stretch? {
  (uses, makes) = try tally(@terms, numbers)
  match @extent {
    :times(amount) => Stretch { uses, makes, times: amount.value(numbers) }
    :until(leave, least) => {
      if uses <= 0 { return none }
      fill(remaining - leave.value(numbers), uses, makes, least)
    }
  }
}

// Works as many whole repeats as there's room for.
fn fill(room: Int, uses: Int, makes: Int, least: Size) -> Stretch {
  require uses > 0
  claim result.times >= least and result.times * uses + result.spare == room
  claim (result.spare == 0) == (room % uses == 0 and room >= least * uses)

  times = max(least, room / uses)
  Stretch { uses, makes, times, spare: room - times * uses }
}

// The stitches that the terms use and make, worked once through.
fn tally(terms: [Term], numbers: [Count]) -> (Int, Int)? {
  var uses = 0, makes = 0
  for term in terms {
    var times = 1
    for factor in term.factors {
      times *= factor.value(numbers)
      if times > most_stitches { return none }
    }

    uses += term.uses * times
    makes += term.makes * times
    if max(uses, makes.abs()) > most_stitches { return none }
  }

  (uses, makes)
}
