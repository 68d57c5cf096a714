// Reads a whole pattern.
import ../rules/counts { Instruction, works_no_row }
import ../rules/figures { Figure, are_in_order }
import ../rules/pattern { Pattern }
import ./cursor { Cursor, Problem }
import ./glossary { Definition }
import ./lines { LineReader }
import ./sizes
import ./tokens { Token }
import ./vouching { Vouch }
import ./ways { Hint }
import ./written { is_as_printed }

// `section` is the headings that the line is under, as in "Back, Armholes". `heading` is empty
// unless the line is one.
pub data Line {
  text: Text,
  name: Text,
  section: Text,
  heading: Text,
  is_pick_up: Bool,
  problem: Problem?,
  vouch: Vouch,
}

pub data Manuscript { title: Text, sizes: List<Text>, lines: List<Line>, pattern: Pattern }

pub fn Line.is_heading(self) -> Bool { not @heading.is_empty() }

// Such as "Back, Row 3".
pub fn Line.place(self) -> Text {
  if @section.is_empty() { @name } else { "{@section}, {@name}" }
}

// `vouched` has the lines that the editor says leave the count alone.
pub fn read(texts: [Str], definitions: [Definition], vouched: [Size] = []) -> Manuscript {
  claim result.lines.size == texts.size and result.pattern.instructions.size == texts.size
  claim result.sizes.size > 0 and result.pattern.numbers.size == result.sizes.size
  claim are_in_order(result.pattern.figures)

  // Each line keeps its text, and each size starts with the numbers that are printed for it.
  claim every line, text in texts {
    result.lines[line].text == text and is_as_printed(line, result.pattern)
  }

  // A line is only taken on trust if it was vouched for, and then it works no row.
  claim every at, line in result.lines {
    if line.vouch is :given {
      vouched.has(at) and works_no_row(result.pattern.instructions[at])
    }
  }

  var figures = List<Figure>(), all_tokens = List<List<Token>>()
  for line, text in texts {
    invariant are_in_order(figures) and every figure in figures { figure.span.line < line }

    all_tokens.push(tokens.tokenize(text, line, edit figures))
  }

  // The sizes depend on which lines are instructions, so those are read first. They only have to be
  // read again if one of them turns out not to suit the sizes.
  var (found, instructions) = read_lines(texts, all_tokens, figures, definitions, vouched, none)
  given = figures.filter(figure => instructions[figure.span.line] is not :note)
  names = sizes.size_names(texts, given)
  if not given.all(figure => figure.suits(names.size)) {
    (found, instructions) = read_lines(texts, all_tokens, figures, definitions, vouched, names.size)
  }

  numbers = List.filled_by(names.size, size => figures.map(figure => figure.printed(size)))
  first: read Line? = found.first_where(line => not line.text.is_blank())
  Manuscript {
    title: if first is some(line) and line.is_heading() {
      line.heading
    } else {
      "Untitled pattern"
    },
    sizes: names,
    lines: found,
    pattern: Pattern { instructions, figures, numbers },
  }
}

fn read_lines(
  texts: [Str],
  all_tokens: [List<Token>],
  figures: [Figure],
  definitions: [Definition],
  vouched: [Size],
  size_count: Size?,
) -> (List<Line>, List<Instruction>) {
  claim result.0.size == texts.size and result.1.size == texts.size
  claim every line, text in texts { result.0[line].text == text }
  claim every at, line in result.0 {
    if line.vouch is :given { vouched.has(at) and works_no_row(result.1[at]) }
  }

  var reader = LineReader(definitions, sizes.size_phrases(texts))
  var found = List<Line>(), instructions = List<Instruction>(), hints = List<Hint>()
  for line, text in texts {
    cursor = Cursor { tokens: all_tokens[line], figures, size_count, line }
    reading = reader.read(text, cursor, is_vouched: vouched.has(line))
    section = reader.move_past(reading, cursor)
    found.push(Line {
      text,
      name: if reading.name.is_empty() { "Line {line + 1}" } else { reading.name },
      section,
      heading: if reading.instruction is :note { reading.heading } else { "" },
      is_pick_up: reading.is_pick_up,
      problem: reading.problem,
      vouch: reading.vouch,
    })

    hints.push(ways.hint_in(cursor, reading.instruction, is_read: reading.vouch is not :given))
    instructions.push(reading.instruction)
  }

  ways.settle(edit instructions, hints)
  find_pieces_with_markers(edit instructions)
  (found, instructions)
}

fn find_pieces_with_markers(edit instructions: List<Instruction>) {
  claim instructions.size == old instructions.size
  claim every line, was in old instructions {
    if works_no_row(was) { works_no_row(instructions[line]) }
  }

  var has_markers = false
  for line in reverse 0..instructions.size {
    match edit instructions[line] {
      :work(work) => if work.rows.any(row => row.changes_markers or row.needs_markers) {
        has_markers = true
      }
      :cast_on(start) | :cast_on_if_empty(start) => {
        (start.has_markers, has_markers) = (has_markers or start.figures.size > 1, false)
      }
      :note | :unread => {}
    }
  }
}
