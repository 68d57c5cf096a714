// Counts a pattern in one size, and puts the answer in a few characters a line.
import ../../reading/manuscript

// What each line leaves on the needle in one size. A fault is "!", a line that can't be read is
// "?", one that depends on it is "~", and a note is "-".
pub fn counted(text: Str, size: Size = 0, vouched: [Size] = []) -> Text {
  var marks = List<Text>()
  for line, check in manuscript.read(text.lines(), [], vouched).pattern.check(size) {
    marks.push(match check {
      :skipped => "-"
      :cast_on(needle) => "{needle.count}"
      :counted(outcome) => if outcome.mismatch is none {
        "{outcome.after}"
      } else {
        "{outcome.after}!"
      }
      :unchecked(cause) => if cause == line { "?" } else { "~" }
    })
  }

  marks.join(" ")
}

// What each line leaves between the markers, or its count if none is known. A fault is "!", an
// unchecked line is "?", and one that depends on that is "~".
pub fn followed(text: Str, size: Size = 0, vouched: [Size] = []) -> List<Text> {
  var marks = List<Text>()
  for line, check in manuscript.read(text.lines(), [], vouched).pattern.check(size) {
    if check is :unchecked(cause) {
      marks.push(if cause == line { "?" } else { "~" })
    }

    needle = check.needle() else continue
    sections = needle.markers?.sections(needle.count) else []
    marks.push(
      if check.mismatch() is not none {
        "!"
      } else if sections.is_empty() {
        "{needle.count}"
      } else {
        sections.map(count => "{count}").join("|")
      }
    )
  }

  marks
}

pub fn ends(text: Str, size: Size = 0) -> Text { followed(text, size).last() else "" }
