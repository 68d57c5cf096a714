// A pattern's instructions, and the numbers that each size follows them with.
import ./counts { Check, Instruction }
import ./figures { Figure }
import ./rows { Count }

// There's an instruction for each line. `numbers[size][figure]` starts as what's printed, and every
// size has its own copy, even of a figure that's printed once for them all.
pub data Pattern {
  instructions: List<Instruction>,
  figures: List<Figure>,
  numbers: List<List<Count>>,
}

pub fn Pattern.check(self, size: Size) -> List<Check> {
  claim counts.skips_only_notes(@instructions, result)

  counts.check_lines(@instructions, @numbers[size])
}

// Whether `line` works a row of the line `earlier` again.
pub fn Pattern.repeats(self, line: Size, earlier: Size) -> Bool {
  :work(work) = @instructions[line] else return false
  work.rows.any(row => row.repeated_from.has(earlier))
    or work.course.skipped.any(implied => implied.line == earlier)
    or work.course.spaced.any(implied => implied.line == earlier)
}

// A change to one figure. Which size it's for is said beside it.
pub data Edit { figure: Size, from: Count, to: Count }

// Each edit changes a figure from the value that it has now.
pub spec fn start_from(edits: [Edit], numbers: [Count]) -> Bool {
  every change in edits {
    change.figure < numbers.size and numbers[change.figure] == change.from
  }
}

pub spec fn with_edits(numbers: [Count], edits: [Edit]) -> [Count] {
  claim result.size == numbers.size

  last = edits.last() else return numbers
  earlier = with_edits(numbers, edits[..edits.size - 1])
  if last.figure < earlier.size { earlier.with_item_at(last.figure, last.to) } else { earlier }
}

pub fn edited(numbers: [Count], edits: [Edit]) -> List<Count> {
  claim result.size == numbers.size and result == with_edits(numbers, edits)
  claim every figure in 0..numbers.size {
    result[figure] == numbers[figure] or edits.any(change => change.figure == figure)
  }

  var changed: List<Count> = numbers
  for change in edits { changed[change.figure] = change.to }

  changed
}

// What would be found in a size if these edits were made.
pub fn Pattern.check_with(self, size: Size, edits: [Edit]) -> List<Check> {
  counts.check_lines(@instructions, edited(@numbers[size], edits))
}

// This is the only way that a pattern's numbers change.
pub fn Pattern.fix(edit self, size: Size, edits: [Edit]) {
  claim @numbers[size] == edited(old @numbers[size], edits)
  claim identical(self, Pattern { ..old self, numbers: @numbers })
  claim @numbers.size == old @numbers.size

  // Fixing one size never changes another: not its numbers, and not what's found in it.
  claim every other in 0..@numbers.size {
    other == size
      or (@numbers[other] == old @numbers[other] and @check(other) == (old self).check(other))
  }

  @numbers[size] = edited(@numbers[size], edits)
}
