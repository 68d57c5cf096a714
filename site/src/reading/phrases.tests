// Tests of the modules that read one phrase of a line.
import ../rules/figures { Figure }
import ./asides
import ./cursor { Cursor }
import ./labels
import ./tokens
import ./totals

fn reading<T: Owned, E>(text: Str, look: fn(edit Cursor) -> T fails E) -> T fails E {
  var figures = List<Figure>()
  found = tokens.tokenize(text, 0, edit figures)
  var cursor = Cursor { tokens: found, figures, size_count: 2, line: 0 }
  look(edit cursor)
}

fn is_aside(text: Str) -> Bool { reading(text, cursor => asides.is_aside(cursor)) }

// Returns the row that's left, and the total in the second size.
fn cut(text: Str) -> (Text, Int?) {
  reading(text, cursor => {
    found = totals.cut_totals(edit cursor)
    end = cursor.tokens.last()?.end else 0
    ("{text[..end]}", found.total.map(figure => Int(cursor.figures[figure].printed(1))))
  })
}

fn row_numbers(text: Str) -> List<Int>? {
  reading(
    text,
    cursor => labels.read_row_label(labels.cut_label(edit cursor) else return none)?.numbers,
  )
}

test "a sentence that leaves the count alone is an aside" {
  expect is_aside("Work even until piece measures 15.5 (16) in from cast-on edge")
  expect is_aside("Continue in k2, p2 rib for 5 cm, ending with a WS row")
  expect is_aside("Change to 4.5 mm needles")
  expect is_aside("Join to work in the round, being careful not to twist")
}

test "a sentence that might shape the piece isn't" {
  expect not is_aside("Work as for back")
  expect not is_aside("Continue as established")
  expect not is_aside("Work even, dec 1 st at neck edge")
  expect not is_aside("Join front and back")
  expect not is_aside("Work 10 in patt")
  expect not is_aside("Place 10 on a needle")
}

test "a total is found however it's set off" {
  expect cut("k to end. (80 (88) sts)") == ("k to end", 88)
  expect cut("k to end—80 (88) sts rem.") == ("k to end", 88)
  expect cut("(k1, p1) twice [2 sts dec’d; 80 (88) sts]") == ("(k1, p1) twice", 88)
  expect cut("k to last 3 sts, k3 sts") == ("k to last 3 sts, k3 sts", none)
}

test "a label gives its rows' numbers" {
  expect row_numbers("Row 3 (RS): k") == [3]
  expect row_numbers("Rnds 2–5: k") == [2, 3, 4, 5]
  expect row_numbers("Rows 2, 4, and 6: p") == [2, 4, 6]
  expect row_numbers("2nd row: p") == [2]
  expect row_numbers("R7. k2") == [7]
  expect row_numbers("Dec row: k2tog") == []
  expect row_numbers("Gauge: 22 sts") is none
}
