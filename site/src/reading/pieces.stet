// When a piece begins and ends, and what it's called.
//
// A piece begins at a cast-on, or at an unread line between pieces. It ends at a bind-off that runs
// to the end of the row, or at the next cast-on that `start_of` allows. This is the only place that
// decides either. Later code finds the pieces by their cast-on instructions.
import ../rules/counts { CastOn, Instruction }
import ../rules/rows { Row }
import ../rules/work { Work }
import ./cursor { Cursor }
import ./labels
import ./signs
import ./steps
import ./vocabulary { sts }

type Stage =
  | between_pieces
  // The piece began with an unread line, which may only be prose.
  | adrift
  // It began that way, and plainly has stitches on the needle.
  | lost
  // It began with a cast-on that was read.
  | knitting

// A break between two instructions, from the least clear to the clearest.
pub type Gap = unbroken | blank_line | heading

// How far the pattern has got.
pub type Progress {
  stage: Stage = :between_pieces,
  // Whether one of the piece's unread lines may be its cast-on.
  has_unread_cast_on: Bool = false,
  // Whether some of its stitches have been bound off, which may have been all of them.
  has_bound_off: Bool = false,
  // The clearest break since the last instruction.
  gap: Gap = :unbroken,
  // The heading that the piece's cast-on was under, and the latest one.
  name: Text = "",
  heading: Text = "",
}

pub fn Progress.new() -> Progress { Progress {} }

pub fn Progress.is_in_piece(self) -> Bool { @stage is not :between_pieces }

pub fn Progress.is_knitting(self) -> Bool { @stage is :knitting }

// Whether the piece has one, read or not.
pub fn Progress.has_cast_on(self) -> Bool {
  @stage is :knitting or (@stage is :lost and @has_unread_cast_on)
}

// Whether a cast-on would surely start a piece. `own` is the break that its line makes, as
// "Sleeve: Cast on 40 sts" does.
pub fn Progress.may_start_piece(self, own: Gap) -> Bool {
  gap = clearer(@gap, own)
  match @stage {
    :between_pieces | :adrift => true
    :knitting => gap is :heading
    :lost => gap is :heading or (gap is :blank_line and not @has_unread_cast_on)
  }
}

// Returns none if the cast-on may be adding to the stitches that are there.
pub fn Progress.start_of(self, take start: CastOn, own: Gap) -> Instruction? {
  if @may_start_piece(own) { return :cast_on(start) }
  may_be_empty = @stage is :knitting and @has_bound_off and @gap is :blank_line
  if may_be_empty { :cast_on_if_empty(start) } else { none }
}

fn clearer(one: Gap, other: Gap) -> Gap {
  if Int(one) > Int(other) { one } else { other }
}

// Takes in a line's heading, if that isn't empty, and returns those that the line is under, as in
// "Back, Armholes". It comes before the line is passed, so that a bind-off is in its own piece.
pub fn Progress.enter_line(edit self, heading: Str, instruction: Instruction) -> Text {
  if not heading.is_empty() { @heading = heading }

  // Such a cast-on comes after a bind-off, with no heading between them.
  if instruction is :cast_on_if_empty(_) { @heading = "" }
  starts_piece = instruction.as_cast_on() is not none
  if starts_piece or not @has_cast_on() { @heading = labels.without_brackets(@heading) }
  if starts_piece { @name = @heading }
  if @name.is_empty() or @name == @heading { @heading } else { "{@name}, {@heading}" }
}

// Each line is then passed in one of these four ways.
pub fn Progress.pass_note(edit self, gap: Gap) { @gap = clearer(@gap, gap) }

pub fn Progress.pass_cast_on(edit self) {
  (@stage, @has_bound_off, @gap) = (:knitting, false, :unbroken)
}

pub fn Progress.pass_work(edit self, work: Work, mentions_bind_off: Bool) {
  if work.rows.last() is some(row) and binds_off_all(row) {
    self = Progress()
    return
  }

  if @stage is :adrift { @stage = :lost }
  if mentions_bind_off { @has_bound_off = true }
  @gap = :unbroken
}

pub fn Progress.pass_unread(edit self, line: Cursor, has_row_label: Bool) {
  @gap = :unbroken
  if @stage is :knitting { return }
  casts_on = signs.casts_on(line)
  if casts_on { @has_unread_cast_on = true }
  if @stage is :lost { return }
  has_stitches = has_row_label or signs.casts_on_a_number(line) or (casts_on and line.has(sts))
  @stage = if has_stitches { :lost } else { :adrift }
}

fn binds_off_all(row: Row) -> Bool {
  row.parts.all(part => part.terms.all(term => term.makes == 0))
    and row.parts.any(part => part.extent == steps.to_the_end)
}
