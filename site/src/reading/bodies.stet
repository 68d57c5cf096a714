// Reads the body of a line, which is all that follows any label: its rows, totals and cues.
import ../rules/markers { Course }
import ../rules/rows { Amount, Row }
import ../rules/work { Work }
import ./asides
import ./cast_ons { read_cast_on }
import ./cursor { Cursor }
import ./glossary { Definition }
import ./history { History }
import ./labels { RowLabel }
import ./passing { Removal }
import ./repeats
import ./shaping
import ./signs
import ./steps
import ./totals
import ./turns
import ./vocabulary { row_word }

pub const join_them = "If the next line is the rest of it, edit the text to join them."

// What the lines below need to know about a line, and its Work doesn't say.
pub data Details {
  label: RowLabel = RowLabel {},
  has_plain_work: Bool = false,
  mentions_bind_off: Bool = false,
}

pub data BodyReader { definitions: [Definition], history: read History }

pub fn BodyReader.read(
  self,
  body: Cursor,
  label: RowLabel?,
  removals: [Removal],
) -> (Work, Details) {
  var cursor = asides.without_asides(body)
  printed = totals.cut_totals(edit cursor)
  if printed.change is not none and totals.is_only_totals(body) {
    fail body.unclear_rest(
      "It has no stitches. If it belongs to the line above, edit the text to join them."
    )
  }

  stitches = asides.without_asides(cursor)
  if label is none and read_cast_on(stitches) is not none {
    fail body.unclear_rest("The page only reads a cast-on that has no total after it.")
  }

  plain_work = asides.work_beside(stitches, body)
  var (work, has_met_removal) = @work(stitches, label, removals)
  @add_cues(edit work.course, body, stitches, label)
  passing.remove_in_rest(edit work, removals, stitches, has_met_removal)
  if not plain_work.all(asides.is_whole_rows) and work.rows.any(may_be_unfinished) {
    fail body.unclear_rest("If the plain work is part of this row, say how far it goes.")
  }

  if label?.is_scattered == true and not work.rows.all(fits_any_count) {
    fail body.unclear_rest("It’s worked at several points, and may have a different count at each.")
  }

  if label?.is_scattered == true and work.rows.any(row => row.changes_markers) {
    fail body.unclear_rest("It’s worked at several points, and would change the markers at each.")
  }

  if work.total is not none and printed.total is not none {
    fail body.unclear_rest("It gives two totals.")
  }

  details = Details {
    label: label else RowLabel {},
    has_plain_work: not plain_work.is_empty(),
    mentions_bind_off: body.has_any(vocabulary.bind_off),
  }

  (Work { ..work, total: work.total else printed.total, change: printed.change }, details)
}

// A row may cast on too, as "Cast on 2 sts, k to end" does, but it works stitches that are there.
pub fn BodyReader.is_meant_as_cast_on(self, body: Cursor) -> Bool {
  if not signs.casts_on(body) { return false }
  var words = asides.without_asides(body)
  work = {
    _ = totals.cut_totals(edit words)
    @work(words, none, []).0
  } catch _ {
    verb = body.find_word(vocabulary.cast_on_opening) else return true
    return not signs.has_stitches(body.up_to(verb), @definitions)
  }

  work.rows.all(row => row.parts.all(part => part.terms.all(term => term.uses == 0)))
}

// Adds the cues from a line's label, and from the words on either side of its stitches.
fn BodyReader.add_cues(
  self,
  edit course: Course,
  body: Cursor,
  stitches: Cursor,
  label: RowLabel?,
) {
  course.spaced = @history.spaced_by(course)
  var own = copy stitches
  asides.skip_lead_in(edit own)
  named = label else RowLabel {}
  (course.before, course.skipped) =
    (@history.numbering.cues_of(named) + course.before, @history.skipped_by(named))
  if not own.is_done() and not is_plain_rows(own) {
    course.before.extend(turns.cues_in(body.up_to(own.at)))
    course.after.extend(turns.cues_in(Cursor { ..body, at: own.tokens.size }))
  } else if label is some(rows) {
    course.after = turns.after_plain_label(body, rows.is_range)
  } else {
    course.before.extend(turns.cues_in(body))
  }
}

// Also says whether one of the removals covers stitches that the line spells out.
fn BodyReader.work(self, body: Cursor, label: RowLabel?, removals: [Removal]) -> (Work, Bool) {
  if body.without_last(",").tokens.size < body.tokens.size {
    fail body.unclear_rest("It breaks off in the middle. {join_them}")
  }

  var cursor = copy body
  asides.skip_lead_in(edit cursor)
  if cursor.is_done() or is_plain_rows(cursor) { return (plain_rows(label, body.line), false) }
  if repeats.read_repeat(cursor, label, @history) is some(work) { return (work, false) }
  if shaping.read_shaping(cursor) is some(work) { return (as_labelled(work, label, body), false) }
  (row, has_met_removal) = steps.read_row_removing(cursor, @definitions, removals)
  (as_labelled(Work { rows: [row] }, label, body), has_met_removal)
}

// Plain work only has rows of its own if it has a label.
fn plain_rows(label: RowLabel?, line: Size) -> Work {
  row_count = label?.row_count else return Work { rows: [] }
  row = Row([steps.plain_to_end(line)], [steps.plain_stitches(steps.to_the_end)])
  Work { rows: [row], rounds: :times(Amount { plus: row_count }) }
}

// Works it once for each of the label's rows.
fn as_labelled(take work: Work, label: RowLabel?, body: Cursor) -> Work {
  row_count = label?.row_count else 1
  if row_count == 1 { return work }
  if work.rounds != :times(rows.one) {
    fail body.unclear_rest("It’s repeated by its label and by its words.")
  }

  Work { ..work, rounds: :times(Amount { plus: row_count }) }
}

// Such as "Knit 4 rows".
fn is_plain_rows(body: Cursor) -> Bool {
  var cursor = copy body
  cursor.eat_any(["knit|k|purl|p # {row_word}", "knit|k the knits and? ,? purl|p the purls"])
    and asides.is_harmless(cursor, allows_figures: false)
    and not asides.goes_to_marker(cursor)
}

// Whether the row is written in this line, and nothing in it takes up the stitches that are left.
fn may_be_unfinished(row: Row) -> Bool {
  if not row.repeated_from.is_empty() { return false }
  fill = row.parts.find_last_where(part => part.extent is :until(_, _)) else return true
  fill == row.parts.size - 1 and row.parts[fill].extent is :until(leave, _) and leave != Amount {}
}

fn fits_any_count(row: Row) -> Bool {
  row.parts.all(part => part.terms.all(term => term.uses == term.makes))
    and row.parts.any(part => steps.is_plain(part.terms) and part.extent is :until(_, _))
}
