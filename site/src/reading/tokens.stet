// Splits a line into words, marks and figures.
import unicode
import ../rules/figures { Figure, Numeral, are_in_order }
import ../rules/rows { Count, Span }

// `text` is in lower case, and is "#" for a figure. `figure` is then its place among the pattern's.
pub data Token { text: Text, start: Size, end: Size, figure: Size? = none }

pub fn Token.is_word(self) -> Bool { @text.chars.any(is_word_char) }

// A token before "82 (90, 98)" has been gathered into one.
data Atom { text: Text, start: Size, end: Size, value: Count? = none, suffix: Text = "" }

const digits = ascii_set("0123456789")
const digits_and_commas = ascii_set("0123456789,")

// Words that may touch a number, as in "k2" or "p2tog". Any other, such as "m1l", stays whole.
const prefixes: List<Text> = ["", "k", "p", "sl", "co", "bo", "x", "r", "row", "rnd", "inc", "dec"]
const suffixes: List<Text> = ["", "tog", "togtbl", "tbl", "wyif", "wyib"]

const number_words: List<Text> = [
  "one", "two", "three", "four", "five", "six", "seven", "eight", "nine", "ten", "eleven", "twelve",
]

// Adds the line's figures to `figures`.
pub fn tokenize(text: Str, line: Size, edit figures: List<Figure>) -> List<Token> {
  claim if are_in_order(old figures) and every figure in old figures { figure.span.line < line } {
    are_in_order(figures) and every figure in figures { figure.span.line <= line }
  }

  atoms = split(text)
  var tokens = List<Token>(), at = 0
  while at < atoms.size {
    invariant if are_in_order(old figures)
        and every figure in old figures { figure.span.line < line } {
      are_in_order(figures) and every figure in figures {
        figure.span.line < line
          or (figure.span.line == line
            and (at >= atoms.size or figure.span.start < atoms[at].start))
      }
    }

    first = atoms[at]
    taken = atoms[
      at..at + figure_length(atoms[at..], is_bracketed: at > 0 and atoms[at - 1].text is "(" | "[")
    ]
    if taken.is_empty() {
      tokens.push(Token { text: first.text, start: first.start, end: first.end })
      at += 1
      continue
    }

    span = Span { line, start: first.start, end: taken[taken.size - 1].end }
    numerals =
      taken.filter_map(atom => Numeral { value: try atom.value, start: atom.start, end: atom.end })
    tokens.push(Token { text: "#", start: span.start, end: span.end, figure: figures.size })
    figures.push(Figure { span, numerals, suffix: first.suffix })
    at += taken.size
  }

  tokens
}

// How many atoms make up the figure that these begin with, as in "4", "4 (5, 6) [7]" or "(4, 5)".
fn figure_length(atoms: [Atom], is_bracketed: Bool) -> Size {
  claim result == 0 or atoms[0].value is not none or atoms[0].text != "times"

  if atoms[0].value is none {
    length = bracket_length(atoms)
    return if length > 3 { length } else { 0 }
  }

  if not atoms[0].suffix.is_empty() { return 1 }
  var length: Size = if is_bracketed { bare_list_length(atoms) } else { 1 }
  while bracket_length(atoms[length..]) > 0 { length += bracket_length(atoms[length..]) }
  length
}

// A total may be listed with no brackets of its own, as in "(36, 44, 52 sts)".
fn bare_list_length(atoms: [Atom]) -> Size {
  var length: Size = 1
  while length + 2 < atoms.size
      and atoms[length].text == ","
      and atoms[length + 1].value is not none {
    length += 2
  }

  if length + 1 < atoms.size
      and atoms[length].text is "sts" | "stitches"
      and atoms[length + 1].text is ")" | "]" {
    length
  } else {
    1
  }
}

// How many atoms make up the bracket that these begin with, if it has nothing but numbers in it.
fn bracket_length(atoms: [Atom]) -> Size {
  open = atoms.first() else return 0
  if open.text is not "(" | "[" | "\{" { return 0 }
  for at in 1..atoms.size - 1 by 2 {
    if atoms[at].value is none { return 0 }
    match atoms[at + 1].text {
      ")" | "]" | "}" => return at + 2
      "," | ":" | ";" | "/" | "-" => {}
      else => return 0
    }
  }

  0
}

// The atoms are in order and end by `end`. Only the "times" that "twice" stands for is empty.
spec fn are_apart(atoms: [Atom], end: Int) -> Bool {
  every later, atom in atoms {
    atom.start <= atom.end <= end
      and (atom.start < atom.end or (atom.text == "times" and atom.value is none))
      and every earlier in 0..later { atoms[earlier].end <= atom.start }
  }
}

fn split(text: Str) -> List<Atom> {
  claim are_apart(result, text.size)

  chars = unicode.char_indices(text).list()
  offset = chars.map(((at, _)) => at) + [text.size]
  letters = chars.map(((_, c)) => c)
  var atoms = List<Atom>(), at = 0
  prove every i in 0..letters.size { offset[i] < offset[i + 1] }

  while at < letters.size {
    invariant 0 <= at <= letters.size and are_apart(atoms, offset[at])

    var end = at + 1
    if is_word_char(letters[at]) {
      while end < letters.size and continues_word(letters, end) { end += 1 }
      add_word(edit atoms, text[offset[at]..offset[end]], offset[at], is_tied_on(letters, at, end))
    } else if not is_gap(letters, at) {
      atoms.push(Atom { text: plain_mark(letters[at]), start: offset[at], end: offset[end] })
    }

    at = end
  }

  atoms
}

fn is_word_char(c: Char) -> Bool { unicode.is_letter(c) or c.is_digit() }

// A word can hold a mark, as in "dec'd", "4.5", "2/2" and "1,152".
fn continues_word(letters: [Char], at: Size) -> Bool {
  if is_word_char(letters[at]) { return true }
  next = letters.get(at + 1) else return false
  match letters[at] {
    '\'' | '’' => unicode.is_letter(next)
    '.' | '/' => letters[at - 1].is_digit() and next.is_digit()
    ',' => marks_thousands(letters, at)
    else => false
  }
}

// No list of sizes goes from one digit to three.
fn marks_thousands(letters: [Char], comma: Size) -> Bool {
  start = (letters[..comma].find_last_where(c => not c.is_digit()) else -1) + 1
  after = letters[comma + 1..]
  start == comma - 1 and (after.find_where(c => not c.is_digit()) else after.size) == 3
}

// Whether digits in the word's place would run into what's beside it, as in "knit-two" or
// "1.twice". Such a word isn't taken for a number, since a repair couldn't be written there.
fn is_tied_on(letters: [Char], start: Size, end: Size) -> Bool {
  (start > 0 and letters[start - 1] == '-' and is_gap(letters, start - 1))
    or (letters[..start] is [.., before, '.' | '/'] and is_word_char(before))
    or (letters[end..] is ['.' | '/', after, ..] and is_word_char(after))
}

// The hyphens in "set-up" and "sl1-k1-psso" count as spaces, and so does the one in "k2 (3)-p2".
fn is_gap(letters: [Char], at: Size) -> Bool {
  if letters[at] == '-' and 0 < at < letters.size - 1 {
    return (is_word_char(letters[at - 1]) or letters[at - 1] == ')')
      and unicode.is_letter(letters[at + 1])
  }

  unicode.trim("{letters[at]}").is_empty() or unicode.is_default_ignorable(letters[at])
}

fn plain_mark(mark: Char) -> Text {
  match mark {
    '–' | '—' | '−' | '‑' => "-"
    '×' => "x"
    // A token of "#" stands for a figure.
    '#' => "№"
    else => "{mark}"
  }
}

fn add_word(edit atoms: List<Atom>, written: Str, start: Size, is_tied: Bool) {
  claim if are_apart(old atoms, start) and not written.is_empty() {
    are_apart(atoms, start + written.size)
  }

  word = written.lower_ascii()
  end = start + word.size
  if word is "once" | "twice" and not is_tied {
    value: Count = if word == "once" { 1 } else { 2 }
    atoms.push(Atom { text: "#", start, end, value, suffix: " times" })
    atoms.push(Atom { text: "times", start: end, end })
  } else if number_words.find(word) is some(index) and not is_tied {
    atoms.push(Atom { text: "#", start, end, value: Count.of(index + 1) })
  } else if split_at_number(word, start) is some(pieces) {
    atoms.extend(pieces)
  } else {
    atoms.push(Atom { text: word.replace("’", "'"), start, end })
  }
}

// Splits "k2tog" into "k", 2 and "tog", and "6th" into 6 and "th".
fn split_at_number(word: Str, start: Size) -> List<Atom>? {
  claim if result is some(pieces) {
    are_apart(pieces, start + word.size) and every piece in pieces { piece.start >= start }
  }

  from = try word.bytes.find_in(digits)
  to = word.bytes.skip(from, digits_and_commas)
  (prefix, suffix) = (word[..from], word[to..])
  is_unit = prefix.is_empty() and suffix.chars.all(unicode.is_letter)
  if not (is_unit or (prefixes.has(prefix) and suffixes.has(suffix))) { return none }
  value = try Count.of(try word[from..to].replace(",", "").to_int())
  pieces: List<Atom> = [
    Atom { text: prefix, start, end: start + from },
    Atom { text: "#", start: start + from, end: start + to, value },
    Atom { text: suffix, start: start + to, end: start + word.size },
  ]
  pieces.filter(piece => not piece.text.is_empty())
}
