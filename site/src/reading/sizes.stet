// Finds out what the sizes are.
import unicode
import ../rules/figures { Figure }
import ./cursor { Cursor }
import ./labels
import ./tokens
import ./vocabulary { single_row_word, size_unit }

const between_names = ascii_set(`,;()[]{}`)

const units: List<Str> = size_unit.split('|').list()

// These are units too, after the list's last bracket.
const ages: List<Str> = ["month", "months", "mos", "year", "years", "yrs"]
const around_age = ascii_set(`,;()[]{}. `)

// These have a size's name or the word "size" in them, and single none out.
const look_alikes: List<Str> = [
  "your|desired|correct|needle|us size",
  "size #? needle|needles|circular|dpn|dpns|hook",
  "on for size",
  "yarn|color|colour|chart|marker a|b|c",
  "{single_row_word}|st|marker|needle ( s )",
  "smallest|largest needle|needles",
]

// A line such as "Sizes: S (M, L)". One that says "Size:" may hold measurements instead.
data Listing { is_plural: Bool, names: List<Text>, is_by_age: Bool }

// `figures` are those of the instructions, since a note's numbers never make sizes. Sizes that no
// line lists are numbered.
pub fn size_names(lines: [Str], figures: [Figure]) -> List<Text> {
  // With no size, nothing would be counted and nothing found wrong.
  claim result.size > 0

  listings = lines.filter_map(listing)
  first = copy listings.first()?.names
  several = copy listings.first_where(it => it.is_plural and it.names.size > 1)?.names
  count = usual_count(figures) else {
    return several else if first is some([name]) { [name] } else { ["One size"] }
  }

  // A line of measurements may come above the real list.
  if first?.size != count and several is some(names) and names.size == count { return names }
  first else List.filled_by(count, index => "{index + 1}")
}

// The phrases, as Cursor.eat takes them, by which a label or a heading may single out a size.
pub fn size_phrases(lines: [Str]) -> List<Text> {
  var phrases: List<Text> = ["xxs|xs|s|m|l|xl|xxl", "size|sizes #"]
  for listed in lines.filter_map(listing).filter(it => it.names.size > 1) {
    if listed.is_by_age { phrases.push("# {ages.join("|")}") }
    for name in listed.names.filter(it => it.chars.any(unicode.is_letter)) {
      var figures = List<Figure>()
      phrases.push(tokens.tokenize(name, 0, edit figures).map(token => token.text).join(" "))
    }
  }

  phrases
}

// Whether a line names a size, or is a heading for only some. `phrases` are from size_phrases.
pub fn singles_out(text: Str, line: Cursor, phrases: [Text]) -> Bool {
  if text.trim_start().starts_with("#") and line.has("only") { return true }

  // A line may open with a size that the list spells another way, or gives as a number.
  measure = "# {size_unit}?"
  if line.sees("for? the? small|medium|large")
      or line.sees("for m")
      or line.sees("for? the? {measure} ,|:|and|chest|bust") {
    return true
  }

  (has_needles, has_exception) = (line.has("needle|needles|dpns"), line.has("but|except"))
  var cursor = copy line
  while cursor.tokens.get(cursor.at) is some(token) {
    if cursor.eat_any(look_alikes) { continue }
    if has_needles and cursor.eat("to|with|using a? size") { continue }
    if not has_exception and cursor.eat("all|both|each|every size|sizes") { continue }
    if cursor.sees("size|sizes|smallest|largest") or is_only_of_heading(cursor) { return true }

    // In lower case, these are a marker and an article.
    is_plain_word = text[token.start..token.end] is "m" | "a"
    if not is_plain_word and phrases.any(phrase => cursor.sees(phrase)) { return true }
    cursor.at += 1
  }

  false
}

// Whether the next word is the "only" of "Child only" or "Only for a child", and not of
// "Use MC only".
fn is_only_of_heading(cursor: Cursor) -> Bool {
  if not cursor.sees("only") { return false }
  if cursor.has(":") or cursor.sees("only for|)") { return true }
  line = Cursor { ..cursor, at: 0 }
  if line.sees("work|continue|cont|use|using|with|in") and not line.has("for") { return false }
  ends_clause = cursor.tokens.get(cursor.at + 1)?.is_word() != true
  ends_clause and cursor.at <= labels.most_title_words
}

fn listing(line: Str) -> Listing? {
  (before, some(list)) = line.cut(':') else return none
  label = unicode.trim(before).lower_ascii()
  if label is not "sizes" | "size" { return none }
  ageless = before_age(list)
  var names = List<Text>()
  for name in unicode.trim(ageless else list).trim_suffix(".").split_in(between_names) {
    if not unicode.trim(name).is_empty() { names.push(unicode.trim(name)) }
  }

  last = try names.find_last_where(name => not units.has(name.lower_ascii().trim_suffix(".")))
  Listing { is_plural: label == "sizes", names: names[..=last], is_by_age: ageless is not none }
}

// The "2 (4, 6)" of "2 (4, 6) years".
fn before_age(list: Str) -> Str? {
  for at, byte in list.bytes {
    if byte is not ')' | ']' | '}' { continue }
    rest = unicode.trim(list[at + 1..]).trim_chars(around_age)
    if ages.any(age => rest.equals_no_case_ascii(age)) { return list[..=at] }
  }

  none
}

// How many numbers most figures have, of those that have several. The first wins a tie.
fn usual_count(figures: [Figure]) -> Size? {
  lengths = figures.filter(figure => not figure.is_shared()).map(figure => figure.numerals.size)
  lengths.min_by(length => -lengths.count(other => other == length))
}
