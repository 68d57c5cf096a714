// Signs that a line has stitches in it, even if it can't be read or has no count to start from.
//
// A row that's taken for a note is never checked, and nobody is told. Prose that's taken for a row
// only costs a query, so a doubt is settled that way.
import ./asides
import ./cursor { Cursor }
import ./glossary { Definition }
import ./labels
import ./steps
import ./tokens { Token }
import ./totals
import ./vocabulary { row_word, sts }

const openings: List<Str> = vocabulary.bind_off + [
  "k|knit|p|purl|sl|slip|rib|patt|work #",
  "k|p to|across|around",
  "next {row_word}",
  "work|follow the? chart",
]

// These mark a row even if none of its stitches is known.
const row_phrases: List<Str> = [
  "k|p|sl #",
  "k|p to|across|around",
  "k|knit|p|purl|sl|slip all|each|every rem|remaining? {sts}",
  "inc|dec|increase|decrease # {sts}",
  "inc|dec|increase|decrease #? at|evenly|each|across|around",
  "now|then|and bind|cast off",
  "work|rep|repeat {row_word} #",
  "rep|repeat the? last|these|this|previous|dec|inc|decrease|increase #? {row_word}",
  "rep|repeat from|between *",
  "as {row_word} #",
  ")|]|}|* # times",
  "in|into each|every {sts}",
  "to the? last #? {sts}",
  "to the? end of the? {row_word}",
  "rc|lc|rpc|lpc",
]

// Whether a line that isn't in a piece is a row all the same.
pub fn is_stray_row(line: Cursor, definitions: [Definition]) -> Bool {
  if opens_as_row(line, definitions) or is_described(line) { return true }
  if line.has_any(vocabulary.rough_cast_on) { return true }
  if line.has("gauge|tension") or line.has("= # {vocabulary.unit}") { return false }
  if has_stitches(line, definitions) or is_short_with_total(line) { return true }

  // These are as likely in a line such as "Stitch multiple: 4 sts".
  not line.has(":")
    and not line.has("= #")
    and (line.has("# {sts}") or line.sees("knit|purl|rep|repeat") or line.has("work|same as"))
}

// Such as "Double each loop: 16 sts".
fn is_short_with_total(line: Cursor) -> Bool {
  colon = line.tokens.find_last_where(token => token.text == ":") else return false
  colon > line.at
    and labels.is_title(line.up_to(colon))
    and totals.is_only_totals(Cursor { ..line, at: colon + 1 })
}

// Knitting that names no stitch, such as "Work even" or "Complete to match left front".
pub fn is_described(line: Cursor) -> Bool {
  (line.sees("work|continue|cont") and asides.is_aside(asides.first_sentence(line)))
    or (line.sees("work|make|shape|complete|finish")
      and (line.has("like") or line.has("as for") or line.has("to match")))
}

// Whether a line tells the knitter to cast on or pick up, as "Use a stretchy cast on" doesn't.
pub fn casts_on(line: Cursor) -> Bool {
  if casts_on_a_number(line) or line.has("{vocabulary.start_with} # {sts}") { return true }
  for at in line.at..line.tokens.size {
    var rest = Cursor { ..line, at }
    if not rest.eat_any(vocabulary.cast_on_or_pick_up) { continue }
    if starts_clause(line, at) or rest.has("# {sts}") { return true }
  }

  false
}

pub fn casts_on_a_number(line: Cursor) -> Bool { line.has_any(vocabulary.rough_cast_on_number) }

fn starts_clause(words: Cursor, at: Size) -> Bool {
  at == words.at or not words.tokens[at - 1].is_word()
}

// Whether the words have a stitch or a repeat anywhere.
pub fn has_stitches(words: Cursor, definitions: [Definition]) -> Bool {
  for at in words.at..words.tokens.size {
    var rest = Cursor { ..words, at }
    if rest.eat_any(row_phrases) or eat_stitch_name(edit rest, definitions) { return true }
    if starts_clause(words, at) and is_worked_to_end(rest) { return true }
  }

  false
}

// Whether the words begin as a row does, once any "With CC" is passed over.
pub fn opens_as_row(words: Cursor, definitions: [Definition]) -> Bool {
  var cursor = asides.without_asides(words)
  asides.skip_lead_in(edit cursor)
  if is_readable(cursor, definitions) { return true }
  is_bracketed = cursor.eat("*|(|[")
  (is_bracketed and has_stitches(cursor, definitions))
    or cursor.eat_any(openings)
    or eat_stitch_name(edit cursor, definitions)
}

// Such as "ssk: slip, slip, knit" or "yo = yarn over". A number after the mark would be a total,
// and dashes can also come between the stitches of a row.
pub fn explains_a_stitch(line: Cursor, definitions: [Definition]) -> Bool {
  if line.sees("k|p|sl # :|=") { return not line.sees("k|p|sl # :|= #|*") }
  var cursor = copy line
  is_named = eat_stitch_name(edit cursor, definitions)
    or cursor.eat_any(["k|p # tog|togtbl|tbl tbl?", "k|p|sl|co|bo|inc|dec|rep|pm|sm"])
  is_named
    and (cursor.eat(":|=") or (cursor.eat("-") and not cursor.has("-")))
    and not cursor.sees("#|*")
}

// By itself, "Rib" is more often a heading.
fn is_readable(words: Cursor, definitions: [Definition]) -> Bool {
  var cursor = copy words
  if cursor.at == cursor.tokens.size - 1 and cursor.sees("rib") { return false }
  _ = totals.cut_totals(edit cursor) catch _ { return true }
  row = steps.read_row(cursor, definitions) catch _ { return false }
  not row.parts.is_empty()
}

// The names for moving a marker are left out, since "sm" and "pm" mean other things too.
fn eat_stitch_name(edit cursor: Cursor, definitions: [Definition]) -> Bool {
  if cursor.tokens.get(cursor.at) is some(token) and is_cable_name(token) {
    cursor.at += 1
    return true
  }

  definitions.any(definition => cursor.eat(definition.name))
    or glossary.stitches.any(stitch => stitch.phrases.any(phrase => cursor.eat(phrase)))
}

// Such as "C4F" or "T3B".
fn is_cable_name(token: Token) -> Bool {
  token.text.bytes is ['c' | 't', width, 'b' | 'f' | 'l' | 'r'] and width.is_digit()
}

// A clause such as "MB across" or "Purl", in which one word is all that's worked.
fn is_worked_to_end(clause: Cursor) -> Bool {
  var cursor = Cursor { ..clause, at: clause.at + 1 }
  clause.tokens[clause.at].is_word()
    and (cursor.eat_any(["to end", "across|around"]) or clause.sees("knit|purl"))
    and cursor.tokens.get(cursor.at)?.is_word() != true
}
