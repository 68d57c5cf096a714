// Decides what each line is, from its words and from the lines above it.
import unicode
import ../rules/counts { Instruction, works_no_row }
import ./asides
import ./bodies { BodyReader, Details }
import ./cast_ons { read_cast_on }
import ./cursor { Cursor, Problem }
import ./glossary { Definition }
import ./headings
import ./history { History }
import ./labels { RowLabel }
import ./naming
import ./passing
import ./pieces { Gap, Progress }
import ./signs
import ./sizes
import ./vocabulary { row_word }
import ./vouching { Vouch }

pub const may_add_stitches =
  "It may add stitches or start a new piece. A heading above it would start one."

const no_count = "It has no count to start from, such as “Cast on 80 (88) sts” above it."

const unread_cast_on =
  "The page can’t read this cast-on. Give just its number of stitches, with no total after it."

pub data Reading {
  instruction: Instruction = :note,
  // Why the line is unread.
  problem: Problem? = none,
  vouch: Vouch = :barred,
  // What the editor would call it, such as "Row 3", and any heading that it gives.
  name: Text = "",
  heading: Text = "",
  // Whether a count that it starts is called a pick-up, and not a cast-on.
  is_pick_up: Bool = false,
  // The break that it makes between instructions.
  gap: Gap = :unbroken,
  details: Details = Details {},
}

// Only `move_past` changes `progress` and `history`.
pub type LineReader {
  definitions: [Definition],
  size_phrases: List<Text>,
  progress: Progress,
  history: History,
}

pub fn LineReader.new(definitions: [Definition], take size_phrases: List<Text>) -> LineReader {
  LineReader { definitions, size_phrases, progress: Progress(), history: History() }
}

pub fn LineReader.read(self, text: Str, whole: Cursor, is_vouched: Bool) -> Reading {
  claim if result.vouch is :given { is_vouched and works_no_row(result.instruction) }

  // A line that turns out to be unread keeps any name or heading that was found on the way.
  var reading = Reading {}
  reading.instruction = @instruction(text, whole, edit reading) catch problem {
    reading.problem = problem
    Instruction.unread
  }

  if @progress.has_cast_on() { return @with_verdict(reading, text, whole, is_vouched) }
  @with_bracketed_heading(reading, text, whole)
}

// Within a piece, "Count stays the same" may be offered for an unread line, or stand in for it.
fn LineReader.with_verdict(
  self,
  take reading: Reading,
  text: Str,
  whole: Cursor,
  is_vouched: Bool,
) -> Reading {
  problem = reading.problem else return reading
  if sizes.singles_out(text, whole, @size_phrases) { return reading }
  work = vouching.work_of(whole, problem, @definitions) else return reading
  if not is_vouched { return Reading { ..reading, vouch: :offered } }
  Reading { ..reading, instruction: :work(work), problem: none, vouch: :given }
}

// Between pieces, "Sleeves (make 2)" names the next. It makes no gap, so it never lets a count
// start.
fn LineReader.with_bracketed_heading(
  self,
  take reading: Reading,
  text: Str,
  whole: Cursor,
) -> Reading {
  if reading.heading.is_empty() {
    reading.heading = headings.bracketed(text, whole, reading.instruction, @definitions) else ""
  }

  reading
}

// Goes on to the next line, and returns the headings that this one is under.
pub fn LineReader.move_past(edit self, reading: Reading, whole: Cursor) -> Text {
  section = @progress.enter_line(reading.heading, reading.instruction)
  details = reading.details
  match reading.instruction {
    :note => @progress.pass_note(reading.gap)
    :cast_on(_) | :cast_on_if_empty(_) => {
      @progress.pass_cast_on()
      @history = History()
    }
    :work(work) => {
      @progress.pass_work(work, details.mentions_bind_off)
      if reading.vouch is :given {
        @history.record_vouched(whole.line)
      } else {
        @history.record(whole.line, details.label, work, details.has_plain_work)
      }
    }
    :unread => {
      @progress.pass_unread(whole, has_row_label: not reading.name.is_empty())
      @history.record_unread()
    }
  }

  section
}

fn LineReader.instruction(self, text: Str, whole: Cursor, edit reading: Reading) -> Instruction {
  if whole.is_done() {
    reading.gap = :blank_line
    return :note
  }

  is_knitting = @progress.is_knitting()
  if asides.is_remark(whole) { return :note }
  if not is_knitting and signs.explains_a_stitch(whole, @definitions) { return :note }
  if headings.is_heading(text, whole, @definitions) {
    @refuse_some_sizes(whole)
    reading.heading = headings.words_of(text, whole, is_knitting)
    if not reading.heading.is_empty() { reading.gap = :heading }
    return :note
  }

  var body = copy whole
  label = labels.cut_label(edit body) else return @unlabeled(whole, edit reading)
  if @is_labelled_note(label, body) { return :note }
  words = unicode.trim(text[..label.span_from(label.tokens.size).end])
  if label.has(row_word) {
    reading.name = unicode.trim(words.cut('(').0)

    // A row is what its designer calls it, as in "Pick-up (RS row):", whatever its verb is.
    reading.is_pick_up = reading.name == "Pick-up"
  }

  if labels.read_row_label(label) is some(rows) {
    @refuse_some_sizes(label)
    if body.is_done() {
      fail label.unclear_rest("It has no stitches. {bodies.join_them}")
    }

    return @row(body, rows, edit reading)
  }

  if labels.is_title(label) and not signs.has_stitches(label, @definitions) {
    return @under_title(words, label, body, edit reading)
  }

  // The colon is just part of the line.
  if is_knitting or not signs.opens_as_row(body, @definitions) {
    return @unlabeled(whole, edit reading)
  }

  @row(whole, none, edit reading)
}

// A short label, as in "Sleeve: Cast on 40 sts", is a heading. `words` is its text.
fn LineReader.under_title(
  self,
  words: Str,
  label: Cursor,
  body: Cursor,
  edit reading: Reading,
) -> Instruction {
  @refuse_some_sizes(label)
  is_knitting = @progress.is_knitting()
  if is_knitting
      and not body.is_done()
      and read_cast_on(body) is none
      and not naming.only_names_section(label) {
    fail label.unclear_rest(labels.may_say_more)
  }

  reading.heading = if body.is_done() {
    headings.words_of(words, label, is_knitting)
  } else {
    words
  }

  reading.gap = :heading
  if body.is_done() { :note } else { @unlabeled(body, edit reading) }
}

// Every size is counted through the same rows, so a piece can't go on with those for just some.
fn LineReader.refuse_some_sizes(self, words: Cursor) {
  if @progress.is_knitting() and @size_phrases.any(phrase => words.has(phrase)) {
    fail words.unclear_rest("It may be only for some of the sizes.")
  }
}

// "Tip:" may begin some advice, or the tip of a mitten.
fn LineReader.is_labelled_note(self, label: Cursor, body: Cursor) -> Bool {
  if not labels.is_note_label(label) { return false }
  if labels.never_introduces_stitches(label) { return true }
  if @progress.is_knitting() and labels.may_introduce_stitches(label) { return false }
  if label.sees("tip") { return not signs.is_stray_row(body, @definitions) }
  not signs.opens_as_row(body, @definitions) and not signs.has_stitches(body, @definitions)
}

fn LineReader.unlabeled(self, body: Cursor, edit reading: Reading) -> Instruction {
  if read_cast_on(body) is some(start) {
    instruction =
      @progress.start_of(start, reading.gap) else fail body.unclear_rest(may_add_stitches)
    reading.is_pick_up = body.has(vocabulary.pick_up)
    reading.name = if reading.is_pick_up { "Pick-up" } else { "Cast-on" }
    return instruction
  }

  // Between pieces there's no count to spoil, so prose there is only a note.
  if not @progress.is_knitting() and not signs.is_stray_row(body, @definitions) { return :note }
  @row(body, none, edit reading)
}

fn LineReader.row(self, written: Cursor, label: RowLabel?, edit reading: Reading) -> Instruction {
  cut = passing.cut(written)
  body = Cursor { ..written, tokens: cut.tokens }

  // While knitting, "Row 5: CO 4" adds to the stitches that are there.
  may_start = not @progress.is_knitting() and @progress.may_start_piece(reading.gap)
  if may_start and read_cast_on(body) is some(start) { return :cast_on(start) }
  reader = BodyReader { definitions: @definitions, history: @history }
  if not @progress.is_in_piece() {
    fail body.unclear_rest(if reader.is_meant_as_cast_on(body) { unread_cast_on } else { no_count })
  }

  (work, details) = reader.read(body, label, cut.removals)
  reading.details = details
  :work(work)
}
