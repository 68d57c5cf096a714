// A line that can't be read, and that the editor may vouch for with "Count stays the same".
import ../rules/markers { Course }
import ../rules/work { Work }
import ./asides
import ./cast_ons { read_cast_on }
import ./cursor { Cursor, Problem }
import ./glossary { Definition }
import ./labels
import ./passing
import ./repeats
import ./signs
import ./totals
import ./turns
import ./vocabulary { round_or_possessive, row_word }

const start_word = "beg|begin|begins|beginning|start|starts|starting"

// A marker's place is counted from the start of the round, in the way that it's worked.
const new_bearings: List<Str> = [
  "{start_word} .? of? a|the|each|every|this|your? next|new? {round_or_possessive}",
  "{round_or_possessive} will? now? {start_word}",
  "bor",
  "turn|turns|turned|turning",
  "inside out",
  "direction|directions|clockwise|anticlockwise|counterclockwise|backward|backwards",
  "other|opposite way",
  "to the? left|right",
  "rejoin|rejoins|rejoined|rejoining",
  "re join|joins|joined|joining",
]

// Whether that verdict is `offered` for a line, or has been `given` and is how the line is counted.
pub type Vouch = barred | offered | given

// What a line within a piece does if it's vouched for. Returns none if it can't be.
pub fn work_of(line: Cursor, problem: Problem, definitions: [Definition]) -> Work? {
  claim if result is some(work) { work.rows.is_empty() }

  if problem.reason is :wrong_size_count(_, _) { return none }
  var written = copy line
  if labels.cut_label(edit written) is some(label) {
    if label.has(row_word) { return none }
    if not labels.is_title(label) { written.at = line.at }
  }

  cut = passing.cut(written)
  body = Cursor { ..written, tokens: cut.tokens }
  var words = asides.without_asides(body)
  if totals.is_only_totals(words) { return none }

  // A total for other sizes than the pattern's couldn't be checked.
  printed = totals.cut_totals(edit words) catch _ { return none }
  if are_understood(asides.without_asides(words)) { return none }
  var after = turns.after_unread(words, body)
  if not cut.removals.is_empty() or may_move_markers(Cursor { ..body, at: 0 }, definitions) {
    after.push(:unread_stitches)
  }

  Work { rows: [], total: printed.total, change: printed.change, course: Course { after } }
}

// Her word is only for the count.
fn may_move_markers(words: Cursor, definitions: [Definition]) -> Bool {
  words.has("m|ms|marker|markers|pm|sm|slm|rm")
    or words.has_any(new_bearings)
    or signs.has_stitches(words, definitions)
}

// The page can read such words, and only the lines above them leave them unchecked.
fn are_understood(words: Cursor) -> Bool {
  var cursor = copy words
  asides.skip_lead_in(edit cursor)
  (read_cast_on(words) is not none or repeats.is_repeat_of_rows(cursor)) catch _ { true }
}
