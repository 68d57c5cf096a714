// Reads the line that a count starts from.
import ../rules/counts { CastOn }
import ../rules/markers { Course }
import ./asides
import ./cursor { Cursor }
import ./glossary
import ./steps { sts }
import ./turns

const verbs: List<Str> = ["co", "cast on", "pick up and knit|k", "pick up"]

// Reads "With smaller needles, cast on 82 (90) sts. Join in the round." and "CO 20, pm, CO 10".
pub fn read_cast_on(body: Cursor) -> CastOn? {
  var cursor = asides.without_asides(body)
  asides.skip_lead_in(edit cursor)
  before = turns.cues_in(body.up_to(cursor.at))
  if not cursor.eat_any(verbs) and not cursor.eat("start|begin with") { return none }
  var figures: List<Size> = [try cursor.figure_in("loosely? # {sts}?")]
  while next_section(cursor) is some((marker, number)) {
    words = cursor.up_to(marker)
    if not says_no_more(words) or words.has("pm|marker") { return none }
    cursor.at = number
    figures.push(try cursor.figure_in("another? # more? {sts}?"))
  }

  if not says_no_more(cursor) { return none }
  CastOn {
    figures,
    course: Course { before, after: turns.cues_in(Cursor { ..body, at: cursor.at }) },
  }
}

// Finds a marker that has more stitches cast on after it. Returns where it is, and their number is.
fn next_section(rest: Cursor) -> (Size, Size)? {
  for at in rest.at..rest.tokens.size {
    var cursor = Cursor { ..rest, at }
    if not cursor.eat_any(glossary.place_marker) { continue }
    cursor.skip_separators()
    if cursor.eat_any(verbs) and cursor.sees("another? #") { return (at, cursor.at) }
  }

  none
}

fn says_no_more(words: Cursor) -> Bool {
  not words.has("next|row|rows")
    and not words.has("at the? end")
    and asides.is_harmless(words, allows_figures: false)
}
