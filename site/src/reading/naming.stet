// The names of rows and sections: where a label has one, and what a repeat may call a row.
//
// A designer can make up any name, as in "Bobble row". So a name is told from an instruction by
// where it stands, and by having none of the words that make a sentence.
import ../rules/markers { Side }
import ./asides
import ./cursor { Cursor }
import ./turns
import ./vocabulary { flat_word, round_word, row_word }

const sentence_words = "a|an|the|this|that|these|those|it|them|next|each|every|all|both|any|"
  + "of|on|onto|in|into|to|for|from|with|without|by|as|after|before|then|while|when|if|again|not|"
  + "sts|stitches|work|continue|cont|rep|repeat|put|hold|leave|move|transfer|omit|skip"

// These can be in a name, though a part of each can't.
const name_phrases: List<Str> = [
  "cast on",
  "chart|color|colour|pattern a",
  "dec|inc|foll|alt .",
  "&|/",
]

const as_follows = "as follows|foll"

const label_words: List<Str> = [
  as_follows,
  "through|nd|rd|th|all|every|each|other|alt|alternate|odd|foll|following",
  "setup|up|eyelet|eyelets|buttonhole|lace|cc1|cc2",
]

const shaping_word = "dec|inc|decrease|increase|decreases|increases"

// In the middle of a piece, a few unknown words could as well be stitches. So they're only taken
// for a heading there if one of them is among these.
const section_words = """
  back front fronts sleeve sleeves body yoke neck neckline neckband collar hood band bands cuff cuffs
  hem armhole armholes shoulder shoulders cap waist bust raglan pocket pockets brim crown hat thumb
  gusset hand fingers leg heel flap foot toe ribbing edging border section shaping finishing
  decreases increases
  """

// With the words for sections, these say where the knitter has got to.
const place_words = "shape|left|right|wrong|side|rs|ws|facing|top|of|the|to|for|and|now|then|next"

// What a repeat may call a row. `parts` has each run of words between a label's marks.
pub data RowName { parts: List<Text> = [], side: Side? = none, is_round: Bool? = none }

// "Decrease row (RS)" and "Row 3 (CC, dec row)" both have the name "dec".
pub fn name_of(label: Cursor) -> RowName {
  var cursor = label, parts: List<List<Text>> = [[]]
  while cursor.tokens.get(cursor.at) is some(token) {
    if cursor.eat_any(["next|the|rs|ws", "right|wrong side", "# st|nd|rd|th?"]) { continue }
    if cursor.sees(row_word) or not token.is_word() {
      parts.push([])
    } else {
      word = token.text.trim_suffix("s").replace("decrease", "dec").replace("increase", "inc")
      parts[parts.size - 1].push(word)
    }

    cursor.at += 1
  }

  (is_row, is_round) = (label.has(flat_word), label.has(round_word))
  RowName {
    parts: parts.filter(words => not words.is_empty()).map(words => words.join(" ")),
    side: turns.side_in(label),
    is_round: if is_row == is_round { none } else { is_round },
  }
}

pub fn RowName.whole(self) -> Text { @parts.join(" ") }

pub fn RowName.is_called(self, name: RowName) -> Bool {
  @parts.has(name.whole()) or @whole() == name.whole()
}

// As "Neck dec row" does "dec row".
pub fn RowName.mentions(self, name: RowName) -> Bool { " {@whole()} ".contains(" {name.whole()} ") }

// Whether they're for different sides, or one is a row and the other a round.
pub fn RowName.is_unlike(self, other: RowName) -> Bool {
  (@side is some(side) and other.side == some(side.other()))
    or (@is_round is some(is_round) and other.is_round == some(not is_round))
}

pub fn names_a_section(words: Cursor) -> Bool { section_words.words().any(word => words.has(word)) }

// The part of a row's label that names it, as "next row" does in "With WS facing, next row".
// Returns none if the label says any more than that. Its rows' numbers end at `past_numbers`.
pub fn row_name_in(label: Cursor, past_numbers: Size) -> Cursor? {
  if label.has("at|across|around|evenly|until") or label.has("each|every end|side|edge") {
    return none
  }

  if past_numbers > 0 {
    return if only_describes(Cursor { ..label, at: past_numbers }) { label } else { none }
  }

  for at in 0..label.tokens.size {
    name = Cursor { ..label, at }
    if only_names_row(name) and is_harmless_lead(label.up_to(at)) { return name }
  }

  none
}

// Whether a short label in front of a row, such as "Crown", is no more than a heading.
pub fn only_names_section(label: Cursor) -> Bool { is_name(label) or is_harmless_lead(label) }

fn only_names_row(words: Cursor) -> Bool {
  var cursor = copy words
  is_worked = cursor.eat("work")
  is_next = cursor.sees("the? next")
  if not eat_row_name(edit cursor) { return false }

  // In "Work dec row, purl row", the first isn't the one that follows the colon.
  (is_next or not is_worked or not cursor.has(row_word)) and only_describes(cursor)
}

// Moves past "next (dec) row" or "and all WS rows".
fn eat_row_name(edit cursor: Cursor) -> Bool {
  var ahead = copy cursor
  ahead.eat("and|&? on|for? all|every|each? a|the|this? next?")
  skip_name(edit ahead)
  if ahead.eat("(") {
    skip_name(edit ahead)
    if not ahead.eat(")") and not ahead.sees(row_word) { return false }
    skip_name(edit ahead)
  }

  if not ahead.eat(row_word) { return false }
  cursor.at = ahead.at
  true
}

fn skip_name(edit cursor: Cursor) {
  while cursor.tokens.get(cursor.at) is some(token) {
    if cursor.eat_any(name_phrases) { continue }
    if not token.is_word() or cursor.sees(sentence_words) or cursor.sees(row_word) { return }
    cursor.at += 1
  }
}

fn is_name(words: Cursor) -> Bool {
  var cursor = copy words
  cursor.eat("the")
  skip_name(edit cursor)
  cursor.is_done()
}

// Whether what follows a row's name or number, such as "(RS, dec row)", is about that same row.
fn only_describes(rest: Cursor) -> Bool {
  var cursor = copy rest
  while not cursor.is_done() {
    if cursor.sees(".") and cursor.has(row_word) { return false }
    if cursor.eat("(|[ next?") or cursor.eat(")|]|,|;|-|.") { continue }
    clause = first_clause(cursor)
    if clause.has("next") { return false }
    if eat_row_name(edit cursor) { continue }
    if not is_known(clause) { return false }
    cursor.at = clause.tokens.size
  }

  true
}

fn first_clause(rest: Cursor) -> Cursor {
  var cursor = copy rest
  while not cursor.is_done() and not cursor.sees("(|[|)|]|,|;|-|.") { cursor.at += 1 }
  rest.up_to(cursor.at)
}

// "Neck dec" is a name, but "dec neck edge" is something to do.
fn is_known(clause: Cursor) -> Bool {
  if clause.sees("work|continue|cont") and not clause.has(as_follows) {
    return asides.is_aside(clause)
  }

  var cursor = copy clause
  loop {
    asides.skip_harmless(edit cursor, allows_figures: true)
    if not cursor.eat_any(label_words) and not cursor.eat(shaping_word) { break }
  }

  is_named = is_name(clause) and clause.without_last("rs|ws").ends_with(shaping_word)
  cursor.is_done() and (is_named or not clause.has(shaping_word))
}

// Whether each sentence is an aside, a lead-in such as "With CC", or a heading.
fn is_harmless_lead(lead: Cursor) -> Bool {
  var at = lead.at
  while at < lead.tokens.size {
    sentence = asides.first_sentence(Cursor { ..lead, at })
    at = sentence.tokens.size + 1
    words = sentence.without_last(",|;|-|and|then|now")
    var rest = copy words
    asides.skip_lead_in(edit rest)
    rest.eat_any(["work facing", "in mc|cc|a|b|c"])
    if not (rest.is_done() or asides.is_aside(rest) or only_says_where(words)) { return false }
  }

  true
}

fn only_says_where(words: Cursor) -> Bool {
  for at in words.at..words.tokens.size {
    word = Cursor { ..words.up_to(at + 1), at }
    is_mark = not words.tokens[at].is_word() and not word.sees("#")
    if not (is_mark or word.sees(place_words) or names_a_section(word)) { return false }
  }

  true
}
