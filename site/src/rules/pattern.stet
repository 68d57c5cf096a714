// A pattern's instructions, and the numbers that each size follows them with.
import ./counts { Check, Instruction }
import ./figures { Figure }
import ./rows { Count }

// There's an instruction for each line. `numbers[size][figure]` starts as what's printed, and every
// size has its own copy, even of a figure that's printed once for them all.
pub data Pattern {
  instructions: List<Instruction>,
  figures: List<Figure>,
  numbers: List<List<Count>>,
}

pub fn Pattern.check(self, size: Size) -> List<Check> {
  counts.check_lines(@instructions, @numbers[size])
}
