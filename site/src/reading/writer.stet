// Writes lines back out with their corrected numbers, and every other character as it was.
import unicode
import ../rules/figures { Figure }
import ../rules/pattern { Pattern }
import ../rules/rows { Span }

// A run of a line's text. One that's a number has the size that it's for, unless it's for them all.
pub data Run { text: Text, figure: Size? = none, size: Size? = none }

pub fn write_line(text: Str, line: Size, pattern: Pattern) -> Text {
  runs(text, line, pattern).map(run => run.text).join("")
}

pub fn runs(text: Str, line: Size, pattern: Pattern) -> List<Run> {
  var found = List<Run>(), at: Size = 0
  for index, figure in pattern.figures {
    if figure.span.line != line or not figure.suits(pattern.numbers.size) { continue }
    values = pattern.numbers.map(numbers => Int(numbers[index]))
    for size, numeral in figure.numerals {
      found.push(Run { text: text[at..numeral.start] })
      at = numeral.end
      if figure.is_shared() and values.any(value => value != values[0]) {
        found.extend(spread(index, values))
        found.push(Run { text: after_spread(figure, text[at..]) })
        continue
      }

      written = if values[size] == numeral.value {
        text[numeral.start..at]
      } else {
        "{values[size]}{figure.suffix}"
      }

      found.push(Run {
        text: written,
        figure: index,
        size: if figure.is_shared() { none } else { size },
      })
    }
  }

  found.push(Run { text: text[at..] })
  found.filter(run => not run.text.is_empty())
}

// A number that the sizes shared is written out for each, so that the others keep their value.
fn spread(figure: Size, values: [Int]) -> List<Run> {
  var found = List<Run>()
  for size, value in values {
    if size > 0 {
      found.push(Run { text: if size == 1 { " (" } else { ", " } })
    }

    found.push(Run { text: "{value}", figure, size })
  }

  found + [Run { text: ")" }]
}

// The "tbl" of "k1tbl" needs a space once the 1 has become "1 (2, 1)".
fn after_spread(figure: Figure, rest: Str) -> Text {
  if rest.first_chars(1).chars.any(unicode.is_letter) { " " } else { figure.suffix }
}

// Part of a line as a knitter of one size would read it: "k4 (5, 6)" becomes "k5".
pub fn for_size(text: Str, span: Span, pattern: Pattern, size: Size) -> Text {
  var written = "", at = span.start
  for index, figure in pattern.figures {
    if figure.span.line != span.line or figure.span.start < at or figure.span.end > span.end {
      continue
    }

    value = pattern.numbers[size][index]
    if figure.is_shared() and value == figure.printed(size) { continue }
    written.add("{text[at..figure.span.start]}{value}{figure.suffix}")
    at = figure.span.end
  }

  written + text[at..span.end]
}
