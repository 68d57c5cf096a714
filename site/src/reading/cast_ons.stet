// Reads the line that a count starts from.
import ../rules/counts { CastOn }
import ../rules/markers { Course }
import ./asides
import ./cursor { Cursor }
import ./glossary
import ./turns
import ./vocabulary { cast_on_or_pick_up, sts }

// These can follow a cast-on's number, and can't be what it counts.
const sequels: List<Str> = [
  "with|using|on|for|from|along|around|at|loosely|provisionally|evenly|pm|place|join|work|continue",
  "in the|a|b|c|mc|cc|main|contrast|color|colour|yarn|established|rib|ribbing|patt|pattern",
  "as set|established",
  "rib|patt to",
  "long tail",
]

// Reads "With smaller needles, cast on 82 (90) sts. Join in the round." and "CO 20, pm, CO 10".
pub fn read_cast_on(body: Cursor) -> CastOn? {
  var cursor = asides.without_asides(body)
  asides.skip_lead_in(edit cursor)
  before = turns.cues_in(body.up_to(cursor.at))
  has_verb = cursor.eat_any(cast_on_or_pick_up)
  if not has_verb and not cursor.eat(vocabulary.start_with) { return none }
  if not counts_stitches(cursor, has_verb) { return none }
  var figures: List<Size> = [try cursor.figure_in("loosely? # {sts}?")]
  while next_section(cursor) is some((marker, number)) {
    words = cursor.up_to(marker)
    if not says_no_more(words) or words.has("pm|marker") { return none }
    cursor.at = number
    if not counts_stitches(cursor, has_verb: true) { return none }
    figures.push(try cursor.figure_in("another? # more? {sts}?"))
  }

  if not says_no_more(cursor) { return none }
  CastOn {
    figures,
    course: Course { before, after: turns.cues_in(Cursor { ..body, at: cursor.at }) },
  }
}

// Whether the next number is of stitches, as it isn't in "Begin with 4 rounds" or "Pick up 2–3 cm".
// With no verb such as "cast on", "4 in rib" may be inches.
fn counts_stitches(rest: Cursor, has_verb: Bool) -> Bool {
  var cursor = asides.first_sentence(rest)
  if not cursor.eat("loosely|another? # more?") { return false }
  if cursor.sees("sts|stitches") { return true }

  // One "st" may begin "st st" or "stitch marker".
  cursor.eat("st|stitch")
  while not cursor.is_done()
      and (cursor.sees("#|,|;|(|)|-|and|to") or cursor.next()[0].is_digit()) {
    cursor.at += 1
  }

  if cursor.sees("in") and not has_verb { return false }
  cursor.is_done() or cursor.eat_any(sequels)
}

// Finds a marker that has more stitches cast on after it. Returns where it is, and their number is.
fn next_section(rest: Cursor) -> (Size, Size)? {
  for at in rest.at..rest.tokens.size {
    var cursor = Cursor { ..rest, at }
    if not cursor.eat_any(glossary.place_marker) { continue }
    cursor.skip_separators()
    if cursor.eat_any(cast_on_or_pick_up) and cursor.sees("another? #") { return (at, cursor.at) }
  }

  none
}

fn says_no_more(words: Cursor) -> Bool {
  not words.has("next|row|rows")
    and not words.has("at the? end")
    and asides.is_harmless(words, allows_figures: false)
}
