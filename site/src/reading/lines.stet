// Decides what each line is, from its words and from the lines above it.
import unicode
import ../rules/counts { Instruction, works_no_row }
import ../rules/rows { Row }
import ./asides
import ./bodies { BodyReader }
import ./cast_ons { read_cast_on }
import ./cursor { Cursor, Problem }
import ./glossary { Definition }
import ./history { History }
import ./labels { RowLabel }
import ./naming
import ./passing
import ./signs
import ./sizes
import ./steps
import ./vocabulary { row_word, sts }
import ./vouching { Vouch }

pub const may_add_stitches =
  "It may add stitches or start a new piece. A heading above it would start one."

const no_count = "It has no count to start from, such as “Cast on 80 (88) sts” above it."

const unread_cast_on =
  "The page can’t read this cast-on. Give just its number of stitches, with no total after it."

// `name` is what the editor would call the line, such as "Row 3", and `heading` is any that it
// gives.
pub data Reading {
  instruction: Instruction,
  name: Text = "",
  heading: Text = "",
  vouch: Vouch = :barred,
}

// A piece runs from a cast-on to the last bind-off. One that's `adrift` began with an unread line,
// which may only be prose. It's `lost` once it plainly has stitches on the needle.
type Piece = finished | knitting | adrift | lost

// The clearest break that has come since the last instruction.
type Gap = unbroken | blank_line | heading

pub type LineReader {
  definitions: [Definition],
  size_phrases: List<Text>,
  piece: Piece = :finished,
  history: History,
  // Whether one of the piece's unread lines may be its cast-on.
  has_unread_cast_on: Bool = false,
  // Whether some of its stitches have been bound off, which may have been all of them.
  has_bound_off: Bool = false,
  gap: Gap = :unbroken,
}

pub fn LineReader.new(definitions: [Definition], take size_phrases: List<Text>) -> LineReader {
  LineReader { definitions, size_phrases, history: History() }
}

pub fn LineReader.is_in_piece(self) -> Bool { @piece is not :finished }

// Whether the piece has one, read or not.
pub fn LineReader.has_cast_on(self) -> Bool {
  @piece is :knitting or (@piece is :lost and @has_unread_cast_on)
}

// Returns the reason too, if the line is unread.
pub fn LineReader.read(
  edit self,
  text: Str,
  whole: Cursor,
  is_vouched: Bool,
) -> (Reading, Problem?) {
  claim if result.0.vouch is :given { is_vouched and works_no_row(result.0.instruction) }

  is_between_pieces = not @has_cast_on()
  var reading = Reading { instruction: :note }, problem: Problem? = none
  reading.instruction = @instruction(text, whole, edit reading) catch found {
    problem = found
    Instruction.unread
  }

  if problem is some(found)
      and @has_cast_on()
      and not sizes.singles_out(text, whole, @size_phrases)
      and vouching.work_of(whole, found, @definitions) is some(work) {
    if is_vouched {
      (reading.instruction, reading.vouch, problem) = (:work(work), :given, none)
      @history.record_vouched(whole.line)
    } else {
      reading.vouch = :offered
    }
  }

  if reading.instruction.as_cast_on() is not none {
    (@history, @has_bound_off) = (History(), false)
  }

  if reading.instruction is :unread { @history.record_unread() }
  if reading.instruction is :unread and @piece is :finished { @piece = :adrift }
  if @piece is :adrift and is_plainly_knitted(reading, whole) { @piece = :lost }
  if reading.instruction is :unread and signs.casts_on(whole) { @has_unread_cast_on = true }
  if @piece is :finished { @has_unread_cast_on = false }
  if reading.instruction is not :note {
    @gap = :unbroken
  } else if not reading.heading.is_empty() {
    @gap = :heading
  } else if whole.is_done() and @gap is :unbroken {
    @gap = :blank_line
  }

  // This comes last, since such a heading only names its piece and never lets a count start.
  if is_between_pieces and reading.heading.is_empty() {
    reading.heading = @bracketed_heading(text, whole, reading.instruction) else ""
  }

  (reading, problem)
}

fn is_plainly_knitted(reading: Reading, whole: Cursor) -> Bool {
  if reading.instruction is not :unread { return reading.instruction is :work(_) }
  has_row_label = not reading.name.is_empty()
  has_row_label or signs.casts_on_a_number(whole) or (signs.casts_on(whole) and whole.has(sts))
}

// Otherwise a cast-on may be adding to the stitches that are there.
fn LineReader.may_start_piece(self) -> Bool {
  match @piece {
    :finished | :adrift => true
    :knitting => @gap is :heading
    :lost => @gap is :heading or (@gap is :blank_line and not @has_unread_cast_on)
  }
}

fn LineReader.instruction(
  edit self,
  text: Str,
  whole: Cursor,
  edit reading: Reading,
) -> Instruction {
  if whole.is_done() or asides.is_remark(whole) { return :note }
  if @piece is not :knitting and signs.explains_a_stitch(whole, @definitions) { return :note }
  if is_heading(text, whole, @definitions) {
    @refuse_some_sizes(whole)
    reading.heading = @heading(text, whole)
    return :note
  }

  var body = copy whole
  label = labels.cut_label(edit body) else return @unlabeled(whole, edit reading)
  if @is_labelled_note(label, body) { return :note }
  words = unicode.trim(text[..label.span_from(label.tokens.size).end])
  if label.has(row_word) { reading.name = unicode.trim(words.cut('(').0) }
  if labels.read_row_label(label) is some(rows) {
    @refuse_some_sizes(label)
    if body.is_done() {
      fail label.unclear_rest("It has no stitches. {bodies.join_them}")
    }

    return @row(body, rows)
  }

  if not labels.is_title(label) or signs.has_stitches(label, @definitions) {
    if @piece is :knitting or not signs.opens_as_row(body, @definitions) {
      return @unlabeled(whole, edit reading)
    }

    return @row(whole, none)
  }

  @refuse_some_sizes(label)
  if @piece is :knitting
      and not body.is_done()
      and read_cast_on(body) is none
      and not naming.only_names_section(label) {
    fail label.unclear_rest(labels.may_say_more)
  }

  reading.heading = if body.is_done() { @heading(words, label) } else { words }
  @gap = :heading
  if body.is_done() { :note } else { @unlabeled(body, edit reading) }
}

// Every size is counted through the same rows, so a piece can't go on with those for just some.
fn LineReader.refuse_some_sizes(self, words: Cursor) {
  if @piece is :knitting and @size_phrases.any(phrase => words.has(phrase)) {
    fail words.unclear_rest("It may be only for some of the sizes.")
  }
}

// "Tip:" may begin some advice, or the tip of a mitten.
fn LineReader.is_labelled_note(self, label: Cursor, body: Cursor) -> Bool {
  if not labels.is_note_label(label) { return false }
  if labels.never_introduces_stitches(label) { return true }
  if @piece is :knitting and labels.may_introduce_stitches(label) { return false }
  if label.sees("tip") { return not signs.is_stray_row(body, @definitions) }
  not signs.opens_as_row(body, @definitions) and not signs.has_stitches(body, @definitions)
}

fn LineReader.heading(self, text: Str, whole: Cursor) -> Text {
  is_marked = text.trim_start().starts_with("#")
  if @piece is :knitting and not is_marked and not naming.names_a_section(whole) {
    fail whole.unclear_rest(
      "It may be a heading or some stitches. If it’s a heading, begin it with “#”."
    )
  }

  unicode.trim(unicode.trim(text).trim_start_chars(ascii_set("#")))
}

// Such as "Sleeves (make 2)". One with an instruction in its brackets, as in "Front (work as for
// back)", is unread as well, and has to name a section.
fn LineReader.bracketed_heading(self, text: Str, whole: Cursor, found: Instruction) -> Text? {
  written = unicode.trim(text).trim_suffix(":")
  name = labels.without_brackets(written)
  if name == written { return none }
  start = (try whole.tokens.first()).start
  words = whole.up_to(whole.tokens.count(token => token.start < start + name.size))
  is_possible = found is :note or (found is :unread and naming.names_a_section(words))
  if not is_possible or labels.is_note_label(words) { return none }
  if is_heading(name, words, @definitions) { written } else { none }
}

fn is_heading(text: Str, whole: Cursor, definitions: [Definition]) -> Bool {
  if text.trim_start().starts_with("#") { return not whole.has("only") }
  if not labels.is_title(whole) or whole.has(":") or asides.is_aside(whole) { return false }
  if signs.has_stitches(whole, definitions)
      or signs.opens_as_row(whole, definitions)
      or signs.is_described(whole) {
    return false
  }

  _ = steps.read_row(whole, definitions) catch _ {
    return not unicode.trim(text).first_chars(1).chars.any(unicode.is_lower)
  }

  false
}

fn LineReader.unlabeled(edit self, body: Cursor, edit reading: Reading) -> Instruction {
  if read_cast_on(body) is some(start) {
    is_sure = @may_start_piece()
    may_be_empty = @piece is :knitting and @has_bound_off and @gap is :blank_line
    if not (is_sure or may_be_empty) { fail body.unclear_rest(may_add_stitches) }
    reading.name = if body.has(vocabulary.pick_up) { "Pick-up" } else { "Cast-on" }
    @piece = :knitting
    return if is_sure { :cast_on(start) } else { :cast_on_if_empty(start) }
  }

  // Between pieces there's no count to spoil, so prose there is only a note.
  if @piece is not :knitting and not signs.is_stray_row(body, @definitions) { return :note }
  @row(body, none)
}

fn LineReader.row(edit self, written: Cursor, label: RowLabel?) -> Instruction {
  cut = passing.cut(written)
  body = Cursor { ..written, tokens: cut.tokens }
  if @piece is not :knitting and @may_start_piece() and read_cast_on(body) is some(start) {
    @piece = :knitting
    return :cast_on(start)
  }

  reader = BodyReader { definitions: @definitions, history: @history }
  if @piece is :finished {
    fail body.unclear_rest(if reader.is_meant_as_cast_on(body) { unread_cast_on } else { no_count })
  }

  (work, details) = reader.read(body, label, cut.removals)
  @history.record(body.line, details.label, work, details.has_plain_work)
  if details.mentions_bind_off { @has_bound_off = true }
  if work.rows.last() is some(row) and binds_off_all(row) { @piece = :finished }
  :work(work)
}

fn binds_off_all(row: Row) -> Bool {
  row.parts.all(part => part.terms.all(term => term.makes == 0))
    and row.parts.any(part => part.extent == steps.to_the_end)
}
