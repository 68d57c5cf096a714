// What a line's words say about the turning of the work: its sides, and the rows that it implies.
import ../rules/markers { Cue, Side }
import ../rules/rows { Amount, one }
import ./asides
import ./cursor { Cursor }
import ./glossary
import ./vocabulary { row_word, single_round_word, sure_unit }

const lengths = "until|measures|length|{sure_unit}"
const some_rows = "# more? {row_word}"

// The side that a label or an interval names, unless it names both.
pub fn side_in(words: Cursor) -> Side? {
  is_right = words.has("rs") or words.has("right side")
  is_wrong = words.has("ws") or words.has("wrong side")
  if is_right == is_wrong { return none }
  if is_right { :right } else { :wrong }
}

fn eat_side(edit cursor: Cursor) -> Side? {
  if cursor.eat_any(["rs", "right side"]) { return :right }
  if cursor.eat_any(["ws", "wrong side"]) { return :wrong }
  none
}

// Reads "ending with a WS row", "beg with a RS row" or "with RS facing". Each says which is next.
fn eat_next_side(edit cursor: Cursor) -> Side? {
  var ahead = copy cursor
  is_ending = ahead.eat("end|ending with|on a|the?")
  is_beginning = ahead.eat("beg|beginning|start|starting with|on a|the?")
  side = try eat_side(edit ahead)
  is_facing = ahead.eat("facing")
  if not (is_facing or ((is_ending or is_beginning) and ahead.eat(row_word))) { return none }
  cursor.at = ahead.at
  if is_ending and not is_facing { side.other() } else { side }
}

// The cues in words that spell out no stitches, such as "Work 3 rows even, ending with a WS row".
pub fn cues_in(words: Cursor) -> List<Cue> {
  var cursor = words, cues = List<Cue>()
  while not cursor.is_done() {
    if eat_next_side(edit cursor) is some(side) {
      cues.push(:next_is(side))
      continue
    }

    if cursor.sees(some_rows) { cues.push(rows_in(cursor, plus: 0)) }
    if cursor.sees("until|measures") { cues.push(:some_rows) }
    if cursor.sees("knit|k the knits") { cues.push(:rows(one)) }
    if cursor.sees("work|working|continue|cont") { cues.extend(uncounted_work(cursor)) }
    if is_stray_marker(words, cursor.at) { cues.push(:stray_marker) }
    cursor.at += 1
  }

  cues
}

// The cursor is at a number of rows.
fn rows_in(cursor: Cursor, plus: Int) -> Cue {
  figure = cursor.tokens[cursor.at].figure else panic("the cursor is at a figure")
  if cursor.size_count is some(count) and not cursor.figures[figure].suits(count) {
    return :some_rows
  }

  :rows(Amount { figure, plus })
}

// The rows of "Work even" or "Work in rib to end", where no number of them follows.
fn uncounted_work(rest: Cursor) -> List<Cue> {
  sentence = asides.first_sentence(rest)
  if gives_length(sentence) { return [:some_rows] }
  if sentence.has(some_rows) { return [] }
  if sentence.has("to the? end") { [:rows(one)] } else { [:some_rows] }
}

fn gives_length(words: Cursor) -> Bool { words.has(lengths) or words.has("# in") }

// Whether a marker is placed at `at`, and somewhere other than between two rows.
fn is_stray_marker(words: Cursor, at: Size) -> Bool {
  var rest = asides.first_sentence(Cursor { ..words, at })
  if not rest.eat_any(glossary.place_marker) { return false }
  if rest.is_done() or rest.sees(",|;|and|)") {
    return words.up_to(at).has("work") and rest.has("work") and not rest.has("join")
  }

  not rest.has("join|bor|beg|beginning|start|end|{single_round_word}")
}

// The cues after a row whose label is followed by nothing but plain work. The label has told how
// many rows that is, unless it's for one and the words go on for longer.
pub fn after_plain_label(words: Cursor, is_range: Bool) -> List<Cue> {
  cues = cues_in(words)
  if not is_range and (words.has(some_rows) or gives_length(words)) {
    return [Cue.rows(one)] + cues
  }

  has_ending = words.has("end|ending with|on")
  cues.filter(cue => cue is :stray_marker or (cue is :next_is(_) and has_ending))
}

// The cues after `words` that can't be read, and so may be any number of rows. Only a close such as
// "ending with a WS row" says more, or a sentence that follows them in the `line`.
pub fn after_unread(words: Cursor, line: Cursor) -> List<Cue> {
  var cursor = copy words
  while not cursor.is_done()
      and not (cursor.sees("end|ending with|on")
        and asides.is_harmless(cursor, allows_figures: true)) {
    cursor.at += 1
  }

  [Cue.some_rows] + cues_in(Cursor { ..line, at: cursor.at })
}

// The cues that lead to a row of "every 4th row", once `since` rows have followed the last of them.
// `spacings` has the rows that each takes up, for all sizes or for each.
pub fn lead_in_interval(interval: Cursor, spacings: [Int], since: Int?) -> List<Cue> {
  sides = side_in(interval).map(side => Cue.next_is(side))
  [plain_between(interval, spacings, since)] + [sides].filter_map(cue => cue)
}

fn plain_between(interval: Cursor, spacings: [Int], since: Int?) -> Cue {
  plus = -1 - (since else return :some_rows)
  if spacings.all(spacing => spacing % 2 == spacings[0] % 2) {
    return :rows(Amount { plus: spacings[0] + plus })
  }

  // In "every 3rd (4th) row" each number is a figure of its own, so no size has just one of them.
  tokens = interval.tokens[interval.at..]
  if tokens.count(token => token.figure is not none) > 1 { return :some_rows }
  at = tokens.find_where(token => token.figure is not none) else panic("the spacings differ")
  rows_in(Cursor { ..interval, at: interval.at + at }, plus)
}
