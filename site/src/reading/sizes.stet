// Finds out what the sizes are.
import unicode
import ../rules/figures { Figure }

const between_names = ascii_set(`,;()[]{}`)

// Uses the line "Sizes: S (M, L)" if there is one, and otherwise numbers the sizes.
pub fn size_names(lines: [Str], figures: [Figure]) -> List<Text> {
  for line in lines {
    if listed_names(line) is some(names) { return names }
  }

  count = usual_count(figures) else return ["One size"]
  List.filled_by(count, index => "{index + 1}")
}

fn listed_names(line: Str) -> List<Text>? {
  (label, some(list)) = line.cut(':') else return none
  if unicode.trim(label).lower_ascii() is not "sizes" | "size" { return none }
  var names = List<Text>()
  for name in unicode.trim(list).trim_suffix(".").split_in(between_names) {
    if not unicode.trim(name).is_empty() { names.push(unicode.trim(name)) }
  }

  if names.is_empty() { none } else { names }
}

// How many numbers most figures have, of those that have several. The first wins a tie.
fn usual_count(figures: [Figure]) -> Size? {
  lengths = figures.filter(figure => not figure.is_shared()).map(figure => figure.numerals.size)
  lengths.min_by(length => -lengths.count(other => other == length))
}
