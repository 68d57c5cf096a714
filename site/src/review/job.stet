// All that's saved: the designer's text, which is never rewritten, and what the editor has decided.
import diff
import json { Json }
import ../reading/glossary { Definition }
import ../reading/manuscript
import ../rules/rows { Count }
import ../rules/walk { Miss }

// What a query found. A verdict only stands while the same thing is still wrong.
pub type Fault =
  | misfit(available: Int, uses: Int)
  | total(printed: Int, counted: Int)
  | change(printed: Int, counted: Int)
  | unread
  | marker(available: Int, miss: Miss)

// A change to the figure that starts at a byte of a line.
pub data Correction { line: Size, start: Size, from: Count, to: Count }

// `left` is "Leave as printed" or "Leave unchecked", and `vouched` is "Count stays the same".
pub type Decision = repaired(List<Correction>) | reworded(Text) | asked(Text) | left | vouched

// A line that can't be read is one query for all sizes, and has none. `available` is the count that
// the line started from, which an unchecked line and an older job don't have.
pub data Verdict {
  line: Size,
  size: Size?,
  fault: Fault,
  decision: Decision,
  available: Int? = none,
}

pub data Job { text: Text, definitions: List<Definition> = [], verdicts: List<Verdict> = [] }
pub Job is Json

pub spec fn repairs_in(verdicts: [Verdict], size: Int) -> [Verdict] {
  verdicts.filter(verdict => verdict.decision is :repaired(_) and verdict.size == some(size))
}

pub spec fn rewordings(verdicts: [Verdict]) -> [Verdict] {
  verdicts.filter(verdict => verdict.decision is :reworded(_))
}

pub spec fn vouchings(verdicts: [Verdict]) -> [Verdict] {
  verdicts.filter(verdict => verdict.decision is :vouched)
}

// A new question or "Leave as printed" replaces an earlier one on the same fault and count, and a
// new wording replaces all that was decided about the old.
pub fn Job.decide(edit self, take verdict: Verdict) {
  // A repair goes on top of those already made, and disturbs none of them.
  claim if verdict.decision is :repaired(_) {
    rewordings(@verdicts) == rewordings(old @verdicts) and every size: Size {
      repairs_in(@verdicts, size) == repairs_in(old @verdicts, size) + repairs_in([verdict], size)
    }
  }

  claim if verdict.decision is :repaired(_) { vouchings(@verdicts) == vouchings(old @verdicts) }

  // "Count stays the same" replaces nothing, so that reopening it leaves all as it was.
  claim if verdict.decision is :vouched {
    @verdicts == old @verdicts + if (old @verdicts).has(verdict) { [] } else { [verdict] }
  }

  claim @text == old @text and @definitions == old @definitions

  if verdict.decision is :vouched {
    if not @verdicts.has(verdict) { @verdicts.push(verdict) }
    return
  }

  if verdict.decision is :reworded(_) {
    @verdicts.retain(other => not other.lines().has(verdict.line))
  }

  proof keeps_changes(@verdicts, verdict)
  @verdicts.retain(other => not verdict.replaces(other))
  @verdicts.push(verdict)
}

proof fn keeps_changes(verdicts: [Verdict], verdict: Verdict) {
  spec kept = verdicts.filter(other => not verdict.replaces(other))
  claim rewordings(kept) == rewordings(verdicts) and vouchings(kept) == vouchings(verdicts)
  claim every size: Size { repairs_in(kept, size) == repairs_in(verdicts, size) }

  if verdicts.size > 0 { keeps_changes(verdicts[..verdicts.size - 1], verdict) }
}

pub fn Job.withdraw(edit self, index: Size) {
  // Reopening "Count stays the same" takes back that verdict, and nothing else.
  claim if (old @verdicts)[index].decision is :vouched {
    identical(self, Job { ..old self, verdicts: @verdicts })
      and @verdicts == (old @verdicts)[..index] + (old @verdicts)[index + 1..]
  }

  verdict = @verdicts.remove(index)
  if verdict.decision is :reworded(_) {
    @verdicts.retain(other => not other.lines().has(verdict.line))
  }
}

pub fn Job.vouched_lines(self) -> List<Size> {
  claim result == vouchings(@verdicts).map(verdict => verdict.line)

  @verdicts.filter(verdict => verdict.decision is :vouched).map(verdict => verdict.line)
}

pub fn Job.define(edit self, take definition: Definition) {
  @forget(definition.name)
  @definitions.push(definition)
}

pub fn Job.forget(edit self, name: Str) { @definitions.retain(other => other.name != name) }

// Replaces the text. A verdict moves with its lines, and is dropped if one of them has changed, or
// if the sizes have.
pub fn Job.retype(edit self, text: Str) {
  (before, after) = (@text.lines(), text.lines())
  moved = unchanged_lines(before, after)
  has_same_sizes = manuscript.read(before, []).sizes == manuscript.read(after, []).sizes
  @verdicts = @verdicts
    .filter(verdict => has_same_sizes or verdict.size is none)
    .filter_map(verdict => verdict.moved(moved))
  @text = text
}

// The lines that would still be vouched for if this were the text.
pub fn Job.vouched_lines_in(self, text: Str) -> List<Size> {
  vouched = @vouched_lines()
  if vouched.is_empty() { return [] }
  moved = unchanged_lines(@text.lines(), text.lines())
  vouched.filter_map(line => moved.get(line))
}

// Where each has moved to.
fn unchanged_lines(before: [Str], after: [Str]) -> Map<Size, Size> {
  var moved = Map<Size, Size>()
  for change in diff.items(before, after) {
    if change is :same(from, to) { moved[from] = to }
  }

  moved
}

fn Verdict.replaces(self, other: Verdict) -> Bool {
  other.decision is :asked(_) | :left
    and (@line, @size, @fault, @available) == (other.line, other.size, other.fault, other.available)
}

// The lines that it's about or changes.
fn Verdict.lines(self) -> List<Size> {
  :repaired(corrections) = @decision else return [@line]
  corrections.map(correction => correction.line) + [@line]
}

fn Verdict.moved(self, new_lines: Map<Size, Size>) -> Verdict? {
  var verdict = Verdict { ..self, line: try new_lines.get(@line) }
  if edit verdict.decision is :repaired(corrections) {
    for edit correction in corrections { correction.line = try new_lines.get(correction.line) }
  }

  verdict
}
