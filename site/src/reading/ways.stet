// Decides which lines are worked flat and which in the round.
import ../rules/counts { Instruction, works_no_row }
import ./cursor { Cursor }
import ./turns
import ./vocabulary { flat_word, full_row_word, single_round_word }

const start_marker = "pm|marker for|at the? beg|beginning|start|end of the? {single_round_word}"

// What a line's words call its rows. A row that's worked `around` may be a loose name for a round,
// and one on a named `side` can't be.
pub type Name = unsaid | round | row | row_around | row_on_side

// What a line says about which way it's worked. One that `joins` does so after its own rows.
pub data Hint { name: Name = :unsaid, joins: Bool = false }

// A piece is `joined` until it calls a round by that name, and till then a "row" is a round too.
type Way = unknown | flat | joined | in_rounds

table next_way(way: Way, name: Name) -> Way {
  _       | :unsaid      => way
  _       | :round       => :in_rounds
  _       | :row_on_side => :flat
  :joined | _            => :joined
  :flat   | _            => :flat
  _       | :row_around  => :joined
  _       | :row         => :flat
}

// In words that aren't read, "around" may have nothing to do with a round.
pub fn hint_in(line: Cursor, instruction: Instruction, is_read: Bool) -> Hint {
  if instruction is :note | :unread { return Hint {} }
  joins = line.has("in the? round")
    or line.has("bor")
    or line.has(start_marker)
    or line.without_last(".").tokens.last()?.text == "join"

  // The first word for a row is the label's, if there's a label.
  first = line.find_word(full_row_word)
  is_around = is_read and instruction is :work(_) and line.has("around")
  name: Name = if first is some(at) and (Cursor { ..line, at }).sees(flat_word) {
    if turns.side_in(line) is not none {
      :row_on_side
    } else if is_around {
      :row_around
    } else {
      :row
    }
  } else if first is some(at) and at > 0 and line.tokens[at - 1].text is "the" | "of" and joins {
    :unsaid
  } else if first is not none or is_around {
    :round
  } else {
    :unsaid
  }

  Hint { name, joins }
}

// Gives each line's course its way. A line that doesn't say goes on as the one before it, or at the
// start of a piece as the first that does say. A piece that never says is flat.
pub fn settle(edit instructions: List<Instruction>, hints: [Hint]) {
  claim instructions.size == old instructions.size
  claim every line, was in old instructions {
    if works_no_row(was) { works_no_row(instructions[line]) }
  }

  var way = Way.unknown, was_round = false
  for line in 0..instructions.size {
    is_cast_on = instructions[line].as_cast_on() is not none
    if is_cast_on { way = :unknown }
    has_rows = instructions[line] is :work(work) and not work.rows.is_empty()
    way = next_way(way, hints[line].name)
    if hints[line].joins and not has_rows { way = joined(way) }
    is_round = if way is not :unknown {
      way is not :flat
    } else if is_cast_on {
      begins_in_round(instructions, hints, line)
    } else {
      was_round
    }

    if edit instructions[line] is :work(work) {
      (work.course.line, work.course.is_round) = (line, is_round)
      if is_round != was_round { work.course.before.insert(0, :new_way) }
    } else if edit instructions[line] is :cast_on(start) | :cast_on_if_empty(start) {
      (start.course.line, start.course.is_round) = (line, is_round)
    }

    if instructions[line] is not :note { was_round = is_round }
    if hints[line].joins { way = joined(way) }
  }
}

fn joined(way: Way) -> Way {
  if way is :in_rounds { way } else { :joined }
}

fn begins_in_round(instructions: [Instruction], hints: [Hint], cast_on: Size) -> Bool {
  for line in cast_on + 1..instructions.size {
    if instructions[line].as_cast_on() is not none { break }
    way = next_way(:unknown, hints[line].name)
    if way is not :unknown { return way is not :flat }
    if hints[line].joins { return true }
  }

  false
}
