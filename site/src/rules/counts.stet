// Follows the count through a whole pattern, in one size.
import ./finding { finds_its_markers }
import ./knitting { knit_row }
import ./markers { Course, Needle }
import ./rows { Count }
import ./work { Mismatch, Outcome, Work, fills_its_range }

// `figures` has the stitches between its markers, so most cast-ons have one. Markers are only
// followed if the piece `has_markers`.
pub data CastOn { figures: List<Size>, course: Course = Course {}, has_markers: Bool = false }

pub fn CastOn.needle(self, numbers: [Count]) -> Needle {
  claim result.count == @figures.sum(figure => Int(numbers[figure]))

  var count = 0, ends = List<Int>()
  for figure in @figures {
    count += numbers[figure]
    ends.push(count)
  }

  if not @has_markers { return Needle { count } }
  _ = ends.pop()
  if @course.is_round { ends.retain(place => 0 < place < count) }
  Needle { count, markers: markers.cast_on(count, ends, @course, numbers) }
}

// What a line tells the knitter to do. Only the count can say whether "Bind off 20 sts" ended a
// piece, so a cast-on below that is a `cast_on_if_empty`.
pub type Instruction = note | cast_on(CastOn) | cast_on_if_empty(CastOn) | work(Work) | unread

pub spec fn works_no_row(instruction: Instruction) -> Bool {
  instruction is :work(work) and work.rows.is_empty()
}

// A cast-on of either kind.
pub fn Instruction.as_cast_on(self) -> read CastOn? {
  match self {
    :cast_on(start) | :cast_on_if_empty(start) => start
    :note | :work(_) | :unread => none
  }
}

// An unchecked line names the line where the count was lost, which may be itself.
pub type Check = skipped | cast_on(Needle) | counted(Outcome) | unchecked(cause: Size)

type State = empty | holding(Needle) | lost(cause: Size)

pub fn Check.mismatch(self) -> Mismatch? {
  :counted(outcome) = self else return none
  outcome.mismatch
}

// The line whose row missed a marker, if that's a row which this line only implies.
pub fn Check.implied_failure(self) -> Size? {
  :counted(outcome) = self else return none
  some(:misfit(pass)) = outcome.mismatch else return none
  (try outcome.passes[pass].snag).implied_from
}

// The stitches on the needle before a line's rows, if they were counted.
pub fn Check.before(self) -> Int? {
  :counted(outcome) = self else return none
  outcome.available
}

// The stitches on the needle after the line, if it was counted.
pub fn Check.after(self) -> Int? {
  match self {
    :cast_on(needle) => needle.count
    :counted(outcome) => outcome.after
    :skipped | :unchecked(_) => none
  }
}

// The same, with the markers.
pub fn Check.needle(self) -> Needle? {
  match self {
    :cast_on(needle) => needle
    :counted(outcome) => outcome.needle()
    :skipped | :unchecked(_) => none
  }
}

// What the instruction before a line left, if that was counted.
pub fn needle_before(checks: [Check], line: Size) -> Needle? {
  checks[try checks[..line].find_last_where(check => check is not :skipped)].needle()
}

// Whether the line was counted and nothing is wrong with it.
pub fn Check.is_sound(self) -> Bool { self is :counted(outcome) and outcome.mismatch is none }

// Returns a check for each line. It's given the numbers of one size, so it can't mix in another's.
pub fn check_lines(instructions: [Instruction], numbers: [Count]) -> List<Check> {
  claim result.size == instructions.size
  claim unread_lines_spread(instructions, result)
  claim every line in 0..result.size { is_justified(instructions, numbers, result, line) }

  // A line whose rows were all found to fit can really be knitted.
  claim every line, check in result {
    if check is :counted(outcome) and every pass in outcome.passes { pass.fits() } {
      is_knittable(instructions[line], numbers, check)
    }
  }

  var checks = List<Check>(), state = State.empty

  // The latest line that isn't a note, which is what the state comes from.
  spec var last = -1
  for line, instruction in instructions {
    invariant every k in last + 1..line { instructions[k] is :note }
    invariant state == if last < 0 { State.empty } else { state_after(checks[last]) }

    check = check_line(instruction, line, numbers, state)
    if check is not :skipped {
      state = state_after(check)
      spec last = line
    }

    checks.push(check)
  }

  checks
}

fn check_line(instruction: Instruction, line: Size, numbers: [Count], state: State) -> Check {
  match (instruction, state) {
    (:note, _) => :skipped
    (:cast_on(start), _) => :cast_on(start.needle(numbers))
    (:cast_on_if_empty(start), :holding(left)) if left.count == 0 => :cast_on(start.needle(numbers))
    (:unread, _) | (:cast_on_if_empty(_), _) | (:work(_), :empty) => :unchecked(line)
    (:work(_), :lost(cause)) => :unchecked(cause)
    (:work(work), :holding(needle)) => {
      :counted(work.outcome(numbers, needle) else return :unchecked(line))
    }
  }
}

fn state_after(check: Check) -> State {
  match check {
    :skipped => :empty
    :cast_on(needle) => :holding(needle)
    :counted(outcome) => :holding(outcome.needle())
    :unchecked(cause) => :lost(cause)
  }
}

// A knitter can work each of the line's rows in turn, using every stitch that the one before left
// and finding each marker that it needs, and has as many to work by its label as by its words.
pub spec fn is_knittable(instruction: Instruction, numbers: [Count], check: Check) -> Bool {
  opaque

  (:work(work), :counted(outcome)) = (instruction, check) else return false
  if not fills_its_range(work, numbers) { return false }
  if work.rows.is_empty() { return outcome.passes.is_empty() }
  every i, pass in outcome.passes {
    row = work.rows[i % work.rows.size]
    pass.fits()
      and finds_its_markers(pass, row, numbers)
      and (row.goes_to_marker or knit_row(row, numbers, pass.available) == some(pass.after()))
  }
}

// Only notes are skipped, and nothing is counted from an unread line to the next cast-on.
pub spec fn skips_only_notes(instructions: [Instruction], checks: [Check]) -> Bool {
  checks.size == instructions.size
    and unread_lines_spread(instructions, checks)
    and every line, check in checks { (check is :skipped) == (instructions[line] is :note) }
}

// A line that can't be read is unchecked, and so is every instruction from there to the next
// cast-on.
spec fn unread_lines_spread(instructions: [Instruction], checks: [Check]) -> Bool {
  every j in 0..checks.size {
    every i in 0..=j {
      if instructions[i] is :unread and has_no_cast_on(instructions, i, j + 1) {
        instructions[j] is :note or checks[j] is :unchecked(_)
      }
    }
  }
}

spec fn has_no_cast_on(instructions: [Instruction], from: Int, to: Int) -> Bool {
  every k in from..to { instructions[k] is not :cast_on(_) }
}

// Only notes are skipped, and a line is counted from what the instruction before it left. One
// that's unchecked has a cause in its own piece.
spec fn is_justified(
  instructions: [Instruction],
  numbers: [Count],
  checks: [Check],
  line: Int,
) -> Bool {
  match checks[line] {
    :skipped => instructions[line] is :note
    :cast_on(needle) => match instructions[line] {
      :cast_on(start) => start.needle(numbers) == needle
      :cast_on_if_empty(start) => start.needle(numbers) == needle and any before in 0..line {
        checks[before].after() == some(0)
          and every k in before + 1..line { instructions[k] is :note }
      }
      :note | :work(_) | :unread => false
    }
    :counted(outcome) => instructions[line] is :work(work) and any before in 0..line {
      checks[before].needle() is some(needle)
        and work.outcome(numbers, needle) == outcome
        and every k in before + 1..line { instructions[k] is :note }
    }
    :unchecked(cause) => cause <= line
      and checks[cause] == :unchecked(cause)
      and has_no_cast_on(instructions, cause, line + 1)
  }
}
