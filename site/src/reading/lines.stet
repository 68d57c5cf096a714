// Decides what each line is, from its words and from the lines above it.
import unicode
import ../rules/counts { Instruction, works_no_row }
import ../rules/markers { Course }
import ../rules/rows { Amount, Row }
import ../rules/work { Work }
import ./asides
import ./cast_ons { read_cast_on }
import ./cursor { Cursor, Problem }
import ./glossary { Definition }
import ./history { History }
import ./labels { RowLabel }
import ./naming
import ./passing { Removal }
import ./repeats
import ./shaping
import ./signs
import ./sizes
import ./steps
import ./totals
import ./turns
import ./vocabulary { row_word, sts }
import ./vouching { Vouch }

pub const may_add_stitches =
  "It may add stitches or start a new piece. A heading above it would start one."

const no_count = "It has no count to start from, such as “Cast on 80 (88) sts” above it."

const unread_cast_on =
  "The page can’t read this cast-on. Give just its number of stitches, with no total after it."

const join_them = "If the next line is the rest of it, edit the text to join them."

// `name` is what the editor would call the line, such as "Row 3", and `heading` is any that it
// gives.
pub data Reading {
  instruction: Instruction,
  name: Text = "",
  heading: Text = "",
  vouch: Vouch = :barred,
}

// A piece runs from a cast-on to the last bind-off. One that's `adrift` began with an unread line,
// which may only be prose. It's `lost` once it plainly has stitches on the needle.
type Piece = finished | knitting | adrift | lost

// The clearest break that has come since the last instruction.
type Gap = unbroken | blank_line | heading

pub type LineReader {
  definitions: [Definition],
  size_phrases: List<Text>,
  piece: Piece = :finished,
  history: History,
  // Whether one of the piece's unread lines may be its cast-on.
  has_unread_cast_on: Bool = false,
  // Whether some of its stitches have been bound off, which may have been all of them.
  has_bound_off: Bool = false,
  gap: Gap = :unbroken,
}

pub fn LineReader.new(definitions: [Definition], take size_phrases: List<Text>) -> LineReader {
  LineReader { definitions, size_phrases, history: History() }
}

pub fn LineReader.is_in_piece(self) -> Bool { @piece is not :finished }

// Whether the piece has one, read or not.
pub fn LineReader.has_cast_on(self) -> Bool {
  @piece is :knitting or (@piece is :lost and @has_unread_cast_on)
}

// Returns the reason too, if the line is unread.
pub fn LineReader.read(
  edit self,
  text: Str,
  whole: Cursor,
  is_vouched: Bool,
) -> (Reading, Problem?) {
  claim if result.0.vouch is :given { is_vouched and works_no_row(result.0.instruction) }

  is_between_pieces = not @has_cast_on()
  var reading = Reading { instruction: :note }, problem: Problem? = none
  reading.instruction = @instruction(text, whole, edit reading) catch found {
    problem = found
    Instruction.unread
  }

  if problem is some(found)
      and @has_cast_on()
      and not sizes.singles_out(text, whole, @size_phrases)
      and vouching.work_of(whole, found, @definitions) is some(work) {
    if is_vouched {
      (reading.instruction, reading.vouch, problem) = (:work(work), :given, none)
      @history.record_vouched(whole.line)
    } else {
      reading.vouch = :offered
    }
  }

  if reading.instruction.as_cast_on() is not none {
    (@history, @has_bound_off) = (History(), false)
  }

  if reading.instruction is :unread { @history.record_unread() }
  if reading.instruction is :unread and @piece is :finished { @piece = :adrift }
  if @piece is :adrift and is_plainly_knitted(reading, whole) { @piece = :lost }
  if reading.instruction is :unread and signs.casts_on(whole) { @has_unread_cast_on = true }
  if @piece is :finished { @has_unread_cast_on = false }
  if reading.instruction is not :note {
    @gap = :unbroken
  } else if not reading.heading.is_empty() {
    @gap = :heading
  } else if whole.is_done() and @gap is :unbroken {
    @gap = :blank_line
  }

  // This comes last, since such a heading only names its piece and never lets a count start.
  if is_between_pieces and reading.heading.is_empty() {
    reading.heading = @bracketed_heading(text, whole, reading.instruction) else ""
  }

  (reading, problem)
}

fn is_plainly_knitted(reading: Reading, whole: Cursor) -> Bool {
  if reading.instruction is not :unread { return reading.instruction is :work(_) }
  has_row_label = not reading.name.is_empty()
  has_row_label or signs.casts_on_a_number(whole) or (signs.casts_on(whole) and whole.has(sts))
}

// Otherwise a cast-on may be adding to the stitches that are there.
fn LineReader.may_start_piece(self) -> Bool {
  match @piece {
    :finished | :adrift => true
    :knitting => @gap is :heading
    :lost => @gap is :heading or (@gap is :blank_line and not @has_unread_cast_on)
  }
}

fn LineReader.instruction(
  edit self,
  text: Str,
  whole: Cursor,
  edit reading: Reading,
) -> Instruction {
  if whole.is_done() or asides.is_remark(whole) { return :note }
  if @piece is not :knitting and signs.explains_a_stitch(whole, @definitions) { return :note }
  if is_heading(text, whole, @definitions) {
    @refuse_some_sizes(whole)
    reading.heading = @heading(text, whole)
    return :note
  }

  var body = copy whole
  label = labels.cut_label(edit body) else return @unlabeled(whole, edit reading)
  if @is_labelled_note(label, body) { return :note }
  words = unicode.trim(text[..label.span_from(label.tokens.size).end])
  if label.has(row_word) { reading.name = unicode.trim(words.cut('(').0) }
  if labels.read_row_label(label) is some(rows) {
    @refuse_some_sizes(label)
    if body.is_done() { fail label.unclear_rest("It has no stitches. {join_them}") }
    return @row(body, rows)
  }

  if not labels.is_title(label) or signs.has_stitches(label, @definitions) {
    if @piece is :knitting or not signs.opens_as_row(body, @definitions) {
      return @unlabeled(whole, edit reading)
    }

    return @row(whole, none)
  }

  @refuse_some_sizes(label)
  if @piece is :knitting
      and not body.is_done()
      and read_cast_on(body) is none
      and not naming.only_names_section(label) {
    fail label.unclear_rest(labels.may_say_more)
  }

  reading.heading = if body.is_done() { @heading(words, label) } else { words }
  @gap = :heading
  if body.is_done() { :note } else { @unlabeled(body, edit reading) }
}

// Every size is counted through the same rows, so a piece can't go on with those for just some.
fn LineReader.refuse_some_sizes(self, words: Cursor) {
  if @piece is :knitting and @size_phrases.any(phrase => words.has(phrase)) {
    fail words.unclear_rest("It may be only for some of the sizes.")
  }
}

// "Tip:" may begin some advice, or the tip of a mitten.
fn LineReader.is_labelled_note(self, label: Cursor, body: Cursor) -> Bool {
  if not labels.is_note_label(label) { return false }
  if labels.never_introduces_stitches(label) { return true }
  if @piece is :knitting and labels.may_introduce_stitches(label) { return false }
  if label.sees("tip") { return not signs.is_stray_row(body, @definitions) }
  not signs.opens_as_row(body, @definitions) and not signs.has_stitches(body, @definitions)
}

fn LineReader.heading(self, text: Str, whole: Cursor) -> Text {
  is_marked = text.trim_start().starts_with("#")
  if @piece is :knitting and not is_marked and not naming.names_a_section(whole) {
    fail whole.unclear_rest(
      "It may be a heading or some stitches. If it’s a heading, begin it with “#”."
    )
  }

  unicode.trim(unicode.trim(text).trim_start_chars(ascii_set("#")))
}

// Such as "Sleeves (make 2)". One with an instruction in its brackets, as in "Front (work as for
// back)", is unread as well, and has to name a section.
fn LineReader.bracketed_heading(self, text: Str, whole: Cursor, found: Instruction) -> Text? {
  written = unicode.trim(text).trim_suffix(":")
  name = labels.without_brackets(written)
  if name == written { return none }
  start = (try whole.tokens.first()).start
  words = whole.up_to(whole.tokens.count(token => token.start < start + name.size))
  is_possible = found is :note or (found is :unread and naming.names_a_section(words))
  if not is_possible or labels.is_note_label(words) { return none }
  if is_heading(name, words, @definitions) { written } else { none }
}

fn is_heading(text: Str, whole: Cursor, definitions: [Definition]) -> Bool {
  if text.trim_start().starts_with("#") { return not whole.has("only") }
  if not labels.is_title(whole) or whole.has(":") or asides.is_aside(whole) { return false }
  if signs.has_stitches(whole, definitions)
      or signs.opens_as_row(whole, definitions)
      or signs.is_described(whole) {
    return false
  }

  _ = steps.read_row(whole, definitions) catch _ {
    return not unicode.trim(text).first_chars(1).chars.any(unicode.is_lower)
  }

  false
}

fn LineReader.unlabeled(edit self, body: Cursor, edit reading: Reading) -> Instruction {
  if read_cast_on(body) is some(start) {
    is_sure = @may_start_piece()
    may_be_empty = @piece is :knitting and @has_bound_off and @gap is :blank_line
    if not (is_sure or may_be_empty) { fail body.unclear_rest(may_add_stitches) }
    reading.name = if body.has(vocabulary.pick_up) { "Pick-up" } else { "Cast-on" }
    @piece = :knitting
    return if is_sure { :cast_on(start) } else { :cast_on_if_empty(start) }
  }

  // Between pieces there's no count to spoil, so prose there is only a note.
  if @piece is not :knitting and not signs.is_stray_row(body, @definitions) { return :note }
  @row(body, none)
}

fn LineReader.row(edit self, written: Cursor, label: RowLabel?) -> Instruction {
  cut = passing.cut(written)
  body = Cursor { ..written, tokens: cut.tokens }
  if @piece is not :knitting and @may_start_piece() and read_cast_on(body) is some(start) {
    @piece = :knitting
    return :cast_on(start)
  }

  if @piece is :finished {
    fail body.unclear_rest(if @is_meant_as_cast_on(body) { unread_cast_on } else { no_count })
  }

  var cursor = asides.without_asides(body)
  printed = totals.cut_totals(edit cursor)
  if printed.change is not none and totals.is_only_totals(body) {
    fail body.unclear_rest(
      "It has no stitches. If it belongs to the line above, edit the text to join them."
    )
  }

  stitches = asides.without_asides(cursor)
  if label is none and read_cast_on(stitches) is not none {
    fail body.unclear_rest("The page only reads a cast-on that has no total after it.")
  }

  plain_work = asides.work_beside(stitches, body)
  var work = @work(stitches, label, cut.removals)
  @add_cues(edit work.course, body, stitches, label)
  passing.remove_in_rest(edit work, cut.removals, stitches)
  if not plain_work.all(asides.is_whole_rows) and work.rows.any(may_be_unfinished) {
    fail body.unclear_rest("If the plain work is part of this row, say how far it goes.")
  }

  if label?.is_scattered == true and not work.rows.all(fits_any_count) {
    fail body.unclear_rest("It’s worked at several points, and may have a different count at each.")
  }

  if label?.is_scattered == true and work.rows.any(row => row.changes_markers) {
    fail body.unclear_rest("It’s worked at several points, and would change the markers at each.")
  }

  if work.total is not none and printed.total is not none {
    fail body.unclear_rest("It gives two totals.")
  }

  @history.record(body.line, label else RowLabel {}, work, not plain_work.is_empty())
  if body.has_any(vocabulary.bind_off) { @has_bound_off = true }
  if work.rows.last() is some(row) and binds_off_all(row) { @piece = :finished }
  :work(Work { ..work, total: work.total else printed.total, change: printed.change })
}

// A row may cast on too, as "Cast on 2 sts, k to end" does, but it works stitches that are there.
fn LineReader.is_meant_as_cast_on(self, body: Cursor) -> Bool {
  if not signs.casts_on(body) { return false }
  var words = asides.without_asides(body)
  work = {
    _ = totals.cut_totals(edit words)
    @work(words, none, [])
  } catch _ {
    verb = body.find_word(vocabulary.cast_on_opening) else return true
    return not signs.has_stitches(body.up_to(verb), @definitions)
  }

  work.rows.all(row => row.parts.all(part => part.terms.all(term => term.uses == 0)))
}

// Adds the cues from a line's label, and from the words on either side of its stitches.
fn LineReader.add_cues(
  self,
  edit course: Course,
  body: Cursor,
  stitches: Cursor,
  label: RowLabel?,
) {
  course.spaced = @history.spaced_by(course)
  var own = copy stitches
  asides.skip_lead_in(edit own)
  named = label else RowLabel {}
  (course.before, course.skipped) =
    (@history.numbering.cues_of(named) + course.before, @history.skipped_by(named))
  if not own.is_done() and not is_plain_rows(own) {
    course.before.extend(turns.cues_in(body.up_to(own.at)))
    course.after.extend(turns.cues_in(Cursor { ..body, at: own.tokens.size }))
  } else if label is some(rows) {
    course.after = turns.after_plain_label(body, rows.is_range)
  } else {
    course.before.extend(turns.cues_in(body))
  }
}

fn LineReader.work(self, body: Cursor, label: RowLabel?, removals: [Removal]) -> Work {
  if body.without_last(",").tokens.size < body.tokens.size {
    fail body.unclear_rest("It breaks off in the middle. {join_them}")
  }

  var cursor = copy body
  asides.skip_lead_in(edit cursor)
  row_count = label?.row_count else 1
  if cursor.is_done() or is_plain_rows(cursor) {
    if label is none { return Work { rows: [] } }
    return Work {
      rows: [
        Row {
          parts: [steps.plain_to_end(body.line)],
          steps: [steps.plain_stitches(steps.to_the_end)],
        },
      ],
      rounds: :times(Amount { plus: row_count }),
    }
  }

  if repeats.read_repeat(cursor, label, @history) is some(work) { return work }
  work = shaping.read_shaping(cursor)
    else Work { rows: [steps.read_row(cursor, @definitions, removals)] }
  if row_count == 1 { return work }
  if work.rounds != :times(rows.one) {
    fail body.unclear_rest("It’s repeated by its label and by its words.")
  }

  Work { ..work, rounds: :times(Amount { plus: row_count }) }
}

// Such as "Knit 4 rows".
fn is_plain_rows(body: Cursor) -> Bool {
  var cursor = copy body
  cursor.eat_any(["knit|k|purl|p # {row_word}", "knit|k the knits and? ,? purl|p the purls"])
    and asides.is_harmless(cursor, allows_figures: false)
    and not asides.goes_to_marker(cursor)
}

fn binds_off_all(row: Row) -> Bool {
  row.parts.all(part => part.terms.all(term => term.makes == 0))
    and row.parts.any(part => part.extent == steps.to_the_end)
}

// Whether the row is written in this line, and nothing in it takes up the stitches that are left.
fn may_be_unfinished(row: Row) -> Bool {
  if not row.repeated_from.is_empty() { return false }
  fill = row.parts.find_last_where(part => part.extent is :until(_, _)) else return true
  fill == row.parts.size - 1 and row.parts[fill].extent is :until(leave, _) and leave != Amount {}
}

fn fits_any_count(row: Row) -> Bool {
  row.parts.all(part => part.terms.all(term => term.uses == term.makes))
    and row.parts.any(part => steps.is_plain(part.terms) and part.extent is :until(_, _))
}
