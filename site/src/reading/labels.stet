// What comes before a line's colon, as in "Row 3 (RS):", "Dec rnd:" or "Gauge:".
import unicode
import ../rules/markers { Cue, Side }
import ./cursor { Cursor }
import ./naming { RowName }
import ./totals
import ./turns
import ./vocabulary { plural_row_word, row_word }

pub const most_title_words = 5
pub const may_say_more = "The words before the colon may do more than name the row."

// "Rows 2–6" are worked one after another. "Rows 2, 4 and 6" and "Row 2 and all WS rows" have
// others between them. `lead` has the cues in any words that come first, as in "Work even. Next
// row".
pub data RowLabel {
  name: RowName = RowName {},
  numbers: List<Int> = [],
  row_count: Size = 1,
  is_range: Bool = false,
  is_scattered: Bool = false,
  covers_gaps: Bool = false,
  side: Side? = none,
  lead: List<Cue> = [],
}

const note_words = "note|notes|tip|gauge|tension|yarn|yarns|needle|needles|notions|materials|"
  + "measurements|finished|abbreviations|size|sizes|designer|design|by|difficulty|ease"

// A title that has one of these is an instruction in disguise, such as "Work as for back".
const instruction_words =
  "work|knit|purl|k|p|inc|dec|increase|decrease|bind|cast|co|bo|rep|repeat|pick|"
    + "reverse|make|graft|add|remove|place|slip|divide|join|continue|cont|as|at|until|only|size|sizes|st|sts|stitches|turn|#"

// Moves past the label, and returns its tokens.
pub fn cut_label(edit cursor: Cursor) -> Cursor? {
  if cursor.tokens.find_where(token => token.text == ":") is some(colon) {
    // In "Kfb across: 16 sts", the colon only sets off the total.
    before = Cursor { ..cursor.up_to(colon), at: 0 }
    if is_note_label(before) or not totals.is_only_totals(Cursor { ..cursor, at: colon + 1 }) {
      cursor.at = colon + 1
      return before
    }
  }

  // Some designers write "Row 1 (RS) K2, p2" or "Row 1. K2, p2".
  if not cursor.eat("{row_word} #") { return none }
  cursor.eat("- #")
  cursor.eat("( rs|ws )")
  label = Cursor { ..cursor.up_to(cursor.at), at: 0 }
  cursor.eat(".|-")
  label
}

pub fn is_note_label(label: Cursor) -> Bool {
  label.sees(note_words)
    and not label.has("only")
    and not label.has(row_word)
    and not (label.sees("size|sizes") and label.tokens.size > 1)
}

// In the middle of a piece, "Needle 1:" and "Yarn A:" introduce stitches.
pub fn may_introduce_stitches(label: Cursor) -> Bool { label.sees("needle|needles|yarn|yarns") }

pub fn never_introduces_stitches(label: Cursor) -> Bool {
  label.sees("note|notes|gauge|tension|abbreviations")
}

// Whether the words could be the name of a piece or a section, such as "Shape armholes".
pub fn is_title(words: Cursor) -> Bool {
  count = words.tokens.size - words.at
  0 < count <= most_title_words
    and not words.has(instruction_words)
    and not words.has("{row_word}|.|,|;|*")
}

// The "Sleeves" of "Sleeves (make 2)".
pub fn without_brackets(heading: Str) -> Str {
  var end = heading.size, depth = 0
  for at, byte in reverse heading.bytes {
    if byte is ')' | ']' {
      depth += 1
    } else if byte is '(' | '[' and depth > 0 {
      depth -= 1
      if depth == 0 { end = at }
    } else if depth == 0 and not byte.is_space() {
      break
    }
  }

  unicode.trim(heading[..end])
}

// Returns none if the label isn't a row's.
pub fn read_row_label(label: Cursor) -> RowLabel? {
  if not label.has(row_word) { return none }
  if label.has("only|size|sizes") { fail label.unclear_rest("It’s only for some of the sizes.") }
  var cursor = label
  numbered = read_next_few(edit cursor) else read_numbers(edit cursor)
  if cursor.has("#") {
    fail label.unclear_rest("The page can’t tell which rows these are.")
  }

  own = naming.row_name_in(label, past_numbers: if numbered is none { 0 } else { cursor.at })
    else fail label.unclear_rest(may_say_more)
  lead = label.up_to(own.at)
  var found = numbered else RowLabel { is_scattered: own.has(plural_row_word) }
  (found.name, found.lead) = (naming.name_of(own), turns.cues_in(lead))
  found.side = turns.side_in(if lead.without_last(",|.").ends_with("facing") { label } else { own })
  recurs = own.has("all|every|each|alt|alternate|odd|even") or own.has("and|& the? foll|following")
  if not recurs { return found }
  RowLabel { ..found, is_scattered: true, covers_gaps: true }
}

// Such as "Next 2 rows".
fn read_next_few(edit cursor: Cursor) -> RowLabel? {
  var ahead = copy cursor
  if not ahead.eat("next") { return none }
  row_count = try ahead.plain_number()
  if row_count == 0 or not ahead.eat(row_word) { return none }
  cursor.at = ahead.at
  RowLabel { row_count: Size(row_count), is_range: true }
}

fn read_numbers(edit cursor: Cursor) -> RowLabel? {
  if cursor.sees("# st|nd|rd|th {row_word}") {
    return RowLabel { numbers: [try cursor.plain_number()] }
  }

  if not cursor.eat(row_word) { return none }
  first = try cursor.plain_number()
  if cursor.eat("-|to|through") {
    last = try cursor.plain_number()
    if last < first {
      fail cursor.unclear("Its rows are numbered backward.", from: 0)
    }

    return RowLabel {
      numbers: List.filled_by(last - first + 1, i => first + i),
      row_count: Size(last - first + 1),
      is_range: true,
    }
  }

  var numbers: List<Int> = [first]
  while cursor.eat(",? and|&?") and cursor.plain_number() is some(next) { numbers.push(next) }
  if numbers == [first, first + 1] { return RowLabel { numbers, row_count: 2, is_range: true } }
  RowLabel { is_scattered: numbers.size > 1, numbers }
}
