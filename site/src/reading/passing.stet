// "Slipping markers" and "removing markers", which may come anywhere in a line.
import ../rules/rows { Step, Stitch }
import ../rules/work { Work }
import ./cursor { Cursor }
import ./tokens { Token }

// The tokens whose stitches remove the markers that they pass.
pub data Removal { from: Size, to: Size }

// A line's tokens without those words.
pub data Passing { tokens: List<Token>, removals: List<Removal> }

const tails: List<Str> = [
  "as you go",
  "as you come|get to them",
  "as you pass|reach them",
  "as they come",
]

// The words are about the stitches before them, back to any others of the kind. If they open a
// sentence or follow "then", they're about those after them.
pub fn cut(body: Cursor) -> Passing {
  if not body.tokens.any(token => token.text is "slipping" | "removing") {
    return Passing { tokens: body.tokens, removals: [] }
  }

  var cursor = body, tokens: List<Token> = body.tokens[..body.at]
  var removals = List<Removal>(), from = body.at, is_open = false
  while not cursor.is_done() {
    opens = cursor.at == body.at or tokens.last()?.text is some("." | "then")
    removes = eat_phrase(edit cursor) else {
      tokens.push(cursor.tokens[cursor.at])
      cursor.at += 1
      continue
    }

    if is_open or (removes and not opens) { removals.push(Removal { from, to: tokens.size }) }
    (from, is_open) = (tokens.size, removes and opens)
    if opens or cursor.sees(", to|until") { cursor.eat(",") }
  }

  if is_open { removals.push(Removal { from, to: tokens.size }) }
  Passing { tokens, removals }
}

// Returns whether it's "removing".
fn eat_phrase(edit cursor: Cursor) -> Bool? {
  var ahead = copy cursor
  ahead.eat(",? and|while?")
  is_bracketed = ahead.eat("(")
  removes = ahead.sees("removing")
  if not ahead.eat("slipping|removing all|any? the? st|stitch? markers|marker|m") { return none }
  ahead.eat_any(tails)
  if is_bracketed and not ahead.eat(")") { return none }

  // A marker may have a name.
  if not is_bracketed and ahead.sees("a|b|c|#") { return none }
  cursor.at = ahead.at
  removes
}

pub fn removing(step: Step) -> Step {
  match step {
    :stitches(stitch, extent) => :stitches(Stitch { ..stitch, removes_markers: true }, extent)
    :marker(_) => step
    :repeat(steps, extent) => :repeat(steps.map(removing), extent)
  }
}

// Applies the removals that weren't about stitches which the line spells out. If one was, then the
// row `has_met_removal`, and is left as it was read.
pub fn remove_in_rest(
  edit work: Work,
  removals: [Removal],
  stitches: Cursor,
  has_met_removal: Bool,
) {
  for removal in removals {
    if removal.to < stitches.at {
      work.course.before.push(:no_markers)
    } else if work.rows.is_empty() or stitches.is_done() or removal.to > stitches.tokens.size + 1 {
      work.course.after.push(:no_markers)
    } else if not has_met_removal {
      work.rows = work.rows.map(row => row.with_steps(row.steps.map(removing)))
    }
  }
}
