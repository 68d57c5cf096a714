// What it means for a line to be written back faithfully, for the writer's claims to be stated in.
import ../rules/figures { Figure }
import ../rules/pattern { Pattern }
import ./writer { Run }

// A figure with the wrong number of sizes is left as it is.
pub spec fn is_written(figure: Figure, line: Size, pattern: Pattern) -> Bool {
  figure.span.line == line
    and (figure.numerals.size == 1 or figure.numerals.size == pattern.numbers.size)
}

// No size has a correction on the line.
pub spec fn is_as_printed(line: Size, pattern: Pattern) -> Bool {
  every index, figure in pattern.figures {
    if is_written(figure, line, pattern) {
      every size, numbers in pattern.numbers {
        numbers.get(index)
          == some(figure.numerals[if figure.numerals.size == 1 { 0 } else { size }].value)
      }
    }
  }
}

pub spec fn are_end_to_end(runs: [Run], start: Int, end: Int) -> Bool {
  if runs.is_empty() { return start == end }
  runs[0].start == start
    and runs[runs.size - 1].end == end
    and every i in 1..runs.size { runs[i].start == runs[i - 1].end }
}

pub spec fn has_each_size(runs: [Run], figure: Int, size_count: Int) -> Bool {
  every size in 0..size_count {
    any run in runs { run.figure == some(figure) and is_for(run, size) }
  }
}

spec fn is_for(run: Run, size: Int) -> Bool { run.size is none or run.size == some(size) }

pub spec fn is_kept(run: Run, text: Str) -> Bool {
  run.start <= run.end <= text.size and run.text.bytes == text.bytes[run.start..run.end]
}

// A run is the printed text, or the punctuation of a list of sizes, or a number that's right for
// each size that it's for.
pub spec fn is_faithful(run: Run, text: Str, line: Size, pattern: Pattern) -> Bool {
  index = run.figure else return is_kept(run, text) or is_punctuation(run, pattern)
  pattern.figures.get(index) is some(figure)
    and is_written(figure, line, pattern)
    and every size, numbers in pattern.numbers {
      if is_for(run, size) {
        numbers.get(index) is some(value) and gives(run, text, figure, size, value)
      }
    }
}

spec fn is_punctuation(run: Run, pattern: Pattern) -> Bool {
  run.start == run.end
    and (run.text is " (" | ", " | ")" | " "
      or any figure in pattern.figures { run.text == figure.suffix })
}

// A size's number stays in its own place, and is untouched unless its own value has changed. Only a
// number that the sizes shared can become a list.
spec fn gives(run: Run, text: Str, figure: Figure, size: Int, value: Int) -> Bool {
  if figure.numerals.size == 1 and run.size is not none { return run.text == "{value}" }
  numeral = figure.numerals.get(if figure.numerals.size == 1 { 0 } else { size }) else return false
  run.start == numeral.start
    and run.end == numeral.end
    and if value == numeral.value {
      is_kept(run, text)
    } else {
      run.text == "{value}{figure.suffix}"
    }
}

pub proof fn put_back(runs: [Run], text: Str, start: Int, end: Int) {
  require are_end_to_end(runs, start, end), 0 <= start, end <= text.size
  require every run in runs { is_kept(run, text) }
  claim start <= end and runs.flat_map(run => run.text.bytes) == text.bytes[start..end]

  if runs.last() is some(last) { put_back(runs[..runs.size - 1], text, start, last.start) }
}
