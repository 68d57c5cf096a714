// The counts that are printed at the end of a row, as in "(2 sts dec'd; 80 (88, 96) sts rem)".
import ../rules/work { Change }
import ./cursor { Cursor }
import ./vocabulary { single_row_word, sts }

pub data Totals { total: Size? = none, change: Change? = none }

const marks = ".|,|;|:|-|=|(|["
const before_totals = "{marks}|)|]|end|{single_row_word}|around|across|times"

// Cuts the totals off the end of the cursor's tokens, and returns them.
pub fn cut_totals(edit cursor: Cursor) -> Totals {
  for at in cursor.at..cursor.tokens.size {
    // Without something to set it off, "3 sts" belongs to the row, as in "to last 3 sts".
    is_set_off = at == cursor.at or (Cursor { ..cursor, at: at - 1 }).sees(before_totals)
    if not is_set_off { continue }
    totals = read_totals(Cursor { ..cursor, at }) else continue
    cursor = cursor.up_to(at).without_last(marks)
    return totals
  }

  Totals {}
}

pub fn is_only_totals(rest: Cursor) -> Bool {
  var cursor = Cursor { ..rest, size_count: none }
  found = cut_totals(edit cursor) catch _ { panic("any figure suits an unknown number of sizes") }
  cursor.is_done() and found != Totals {}
}

// Returns none unless the tokens are totals and nothing else.
fn read_totals(tail: Cursor) -> Totals? {
  var cursor = tail, totals = Totals {}
  while not cursor.is_done() {
    if totals.change is none and read_change(edit cursor) is some(change) {
      totals.change = change
    } else if totals.total is none and read_total(edit cursor) is some(total) {
      totals.total = total
    } else {
      return none
    }

    while cursor.eat("{marks}|)|]") {}
  }

  totals
}

fn read_change(edit cursor: Cursor) -> Change? {
  // A dash is a minus if it opens a bracket. Elsewhere it only sets off a total.
  opens_bracket = cursor.at > 0 and cursor.tokens[cursor.at - 1].text is "(" | "["
  is_decrease = cursor.sees("-")
  if opens_bracket and cursor.figure_in("-|+ # {sts}") is some(figure) {
    return Change { figure, is_decrease }
  }

  if cursor.figure_in("# {sts} dec|dec'd|decreased") is some(figure) {
    return Change { figure, is_decrease: true }
  }

  Change { figure: try cursor.figure_in("# {sts} inc|inc'd|increased"), is_decrease: false }
}

fn read_total(edit cursor: Cursor) -> Size? {
  cursor.eat_any(["you should? now? have", "there are now?", "total :", "total? st|stitch count :"])
  figure = try cursor.figure_in("# {sts}")
  cursor.eat("rem|remain|remains|remaining|left")
  cursor.eat_any(["in? total|all", "on the? needle|needles"])
  figure
}
