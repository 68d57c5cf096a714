// How often rows are worked, as in "every 6th (4th) row 5 more times". A repeat of rows and shaping
// that's described both end with such words.
import ../rules/markers { Course, Cue }
import ../rules/rows { Amount, Row }
import ../rules/work { Work }
import ./asides
import ./cursor { Cursor }
import ./steps
import ./turns
import ./vocabulary { row_word, sts, unit }

// Moves past "every 6th (4th) row". The rows between are worked even, so they keep the count.
pub fn eat_interval(edit cursor: Cursor) -> Bool {
  start = cursor.at
  if not cursor.eat("on? every") { return false }
  while cursor.eat("#|st|nd|rd|th|other|alt|alternate|foll|following|rs|ws|(|)|[|]|,") {}
  if cursor.eat(row_word) { return true }
  cursor.at = start
  false
}

// How many rows each repeat takes up: 6 and 4 for "every 6th (4th) row", or 2 for "every RS row".
pub fn spacing(interval: Cursor) -> List<Int> {
  alternate = if interval.has("other|alt|alternate") { 2 } else { 1 }
  one_side = if interval.has("rs|ws {row_word}") { 2 } else { 1 }
  stated = interval.tokens[interval.at..]
    .filter_map(token => token.figure)
    .flat_map(figure => interval.figures[figure].numerals.map(numeral => Int(numeral.value)))
  if stated.is_empty() { return [alternate * one_side] }
  stated.map(count => count * alternate * one_side)
}

// The interval counts from where the row was last worked, `since` rows ago. The line ends with the
// last repeat, unless it has a range of rows to fill.
pub fn at_intervals(interval: Cursor, since: Int?, is_range: Bool = false) -> Course {
  spacings = spacing(interval)
  rest: Cue = if since is some(plus) { :rows(Amount { plus }) } else { :some_rows }
  Course {
    first: turns.lead_in_interval(interval, spacings, since),
    between: turns.lead_in_interval(interval, spacings, 0),
    after: if is_range and since != 0 { [rest] } else { [] },
    has_interval: spacings.any(count => count > 1),
  }
}

// Reads "5 more times", "until 40 sts remain" or "until it measures 10 cm". If the rows have been
// worked once already, "6 times in all" is 5 more.
pub fn read_rounds(
  rest: Cursor,
  take rows: List<Row>,
  take course: Course,
  is_repeat: Bool,
  is_new: Bool = false,
) -> Work {
  var cursor = copy rest, work = Work { rows, course }
  if steps.read_repeats(edit cursor) is some(repeats) {
    if repeats.wording is :plain and not (is_repeat or is_new) {
      fail rest.unclear_rest("It doesn’t say whether that’s so many more times, or so many in all.")
    }

    plus = if repeats.wording is :in_all and not is_new { -1 } else { 0 }
    work.rounds = :times(Amount { figure: repeats.figure, plus })
  } else if cursor.figure_in("until there|you? are|have? # {sts} rem|remain|remains?")
      is some(total) {
    (work.rounds, work.total) = (:to_total(false), total)
    cursor.eat("on the? needle|needles")
  } else if cursor.sees("until|for") and cursor.has("{unit}|length|measures") {
    work.rounds = :to_length
    work.course.after.push(:some_rows)
  } else {
    fail rest.unclear_rest("The page can’t tell how many times that is.")
  }

  is_harmless = asides.is_harmless(cursor, allows_figures: work.rounds is :to_length)
  if not is_harmless or may_stop_early(cursor, work.rows) {
    fail cursor.unclear_rest("The page can’t tell what this does to the count.")
  }

  work.course.after.extend(turns.cues_in(cursor))
  work
}

// "Ending with Row 3" stops partway through the rows, which matters if they change the count.
fn may_stop_early(rest: Cursor, rows: [Row]) -> Bool {
  rest.has("end|ending") and rows.size > 1 and not rows.all(steps.keeps_count)
}
