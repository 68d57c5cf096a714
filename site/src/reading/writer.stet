// Writes lines back out with their corrected numbers, and every other character as it was.
import unicode
import ../rules/figures { Figure, Numeral }
import ../rules/pattern { Pattern }
import ../rules/rows { Span }
import ./written {
  are_end_to_end, has_each_size, is_as_printed, is_faithful, is_kept, is_written, put_back,
}

// A run of a line's text, which takes the place of the printed bytes from `start` to `end`. One
// that's a number has the size that it's for, unless it's for them all.
pub data Run { text: Text, start: Size, end: Size, figure: Size? = none, size: Size? = none }

pub fn write_line(text: Str, line: Size, pattern: Pattern) -> Text {
  claim if runs(text, line, pattern) returns all { result == all.flat_map(run => run.text.bytes) }
  claim if is_as_printed(line, pattern) { result == text }

  all = runs(text, line, pattern)
  proof if is_as_printed(line, pattern) { put_back(all, text, 0, text.size) }
  var written = ""
  for run in all { written.add(run.text) }

  written
}

pub fn runs(text: Str, line: Size, pattern: Pattern) -> List<Run> {
  // No byte is dropped, moved or repeated, and only numbers are rewritten.
  claim are_end_to_end(result, 0, text.size)
  claim every run in result { is_faithful(run, text, line, pattern) }

  // Each size has its own value written for each of the line's figures.
  claim every index, figure in pattern.figures {
    if is_written(figure, line, pattern) { has_each_size(result, index, pattern.numbers.size) }
  }

  claim if is_as_printed(line, pattern) {
    every run in result { is_kept(run, text) }
  }

  var found = List<Run>(), at: Size = 0
  for index, figure in pattern.figures {
    invariant are_end_to_end(found, 0, at)
    invariant every done in 0..index {
      if is_written(pattern.figures[done], line, pattern) {
        has_each_size(found, done, pattern.numbers.size)
      }
    }

    if figure.span.line != line or not figure.suits(pattern.numbers.size) { continue }
    found.extend(figure_runs(text, at, index, pattern))
    at = figure.numerals[figure.numerals.size - 1].end
  }

  found.push(kept(text, at, text.size))
  found
}

// The runs from the byte `from` to the end of a figure's last number.
fn figure_runs(text: Str, from: Size, index: Size, pattern: Pattern) -> List<Run> {
  proved require index < pattern.figures.size
  spec own = pattern.figures[index]
  proved require is_written(own, own.span.line, pattern)
  claim are_end_to_end(result, from, own.numerals[own.numerals.size - 1].end)
  claim every run in result { is_faithful(run, text, own.span.line, pattern) }
  claim has_each_size(result, index, pattern.numbers.size)
  claim if is_as_printed(own.span.line, pattern) {
    every run in result { is_kept(run, text) }
  }

  figure = pattern.figures[index]
  values = pattern.numbers.map(numbers => Int(numbers[index]))
  if figure.is_shared() and values.any(value => value != values[0]) {
    Numeral { start, end, .. } = figure.numerals[0]
    list = spread(index, values, start, end)
    return [kept(text, from, start)] + list + [added(after_spread(figure, text[end..]), end)]
  }

  var found = List<Run>(), at = from
  for size, numeral in figure.numerals {
    found.push(kept(text, at, numeral.start))
    at = numeral.end
    found.push(Run {
      text: if values[size] == numeral.value {
        text[numeral.start..at]
      } else {
        "{values[size]}{figure.suffix}"
      },
      start: numeral.start,
      end: at,
      figure: index,
      size: if figure.is_shared() { none } else { size },
    })
  }

  found
}

fn kept(text: Str, start: Size, end: Size) -> Run { Run { text: text[start..end], start, end } }

fn added(text: Str, at: Size) -> Run { Run { text, start: at, end: at } }

// A number that the sizes shared is written out for each, so that the others keep their value.
fn spread(figure: Size, values: [Int], start: Size, end: Size) -> List<Run> {
  proved require values.size > 1

  // The values are in the order of the sizes, as in "2 (3, 2)".
  claim result.size == 2 * values.size and every size, value in values {
    result[2 * size]
        == Run { text: "{value}", start: if size == 0 { start } else { end }, end, figure, size }
      and result[2 * size + 1] == Run { text: mark_after(size, values.size), start: end, end }
  }

  var found = List<Run>()
  for size, value in values {
    found.push(Run {
      text: "{value}",
      start: if size == 0 { start } else { end },
      end,
      figure,
      size,
    })

    found.push(
      added(if size == 0 { " (" } else if size < values.size - 1 { ", " } else { ")" }, end)
    )
  }

  found
}

spec fn mark_after(size: Int, size_count: Int) -> Str {
  if size == size_count - 1 { ")" } else if size == 0 { " (" } else { ", " }
}

// The "tbl" of "k1tbl" needs a space once the 1 has become "1 (2, 1)".
fn after_spread(figure: Figure, rest: Str) -> Text {
  if rest.first_chars(1).chars.any(unicode.is_letter) { " " } else { figure.suffix }
}

// Part of a line as a knitter of one size would read it: "k4 (5, 6)" becomes "k5".
pub fn for_size(text: Str, span: Span, pattern: Pattern, size: Size) -> Text {
  var written = "", at = span.start
  for index, figure in pattern.figures {
    if figure.span.line != span.line or figure.span.start < at or figure.span.end > span.end {
      continue
    }

    value = pattern.numbers[size][index]
    if figure.is_shared() and value == figure.printed(size) { continue }
    written.add("{text[at..figure.span.start]}{value}{figure.suffix}")
    at = figure.span.end
  }

  written + text[at..span.end]
}
