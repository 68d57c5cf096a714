const flat = Course {}

// Where the next row meets the markers, after a flat cast-on of 30 on the right side.
fn met(places: [Int], cues: [Cue]) -> Text {
  markers = cast_on(30, places, Course { before: [:next_is(:right)], after: cues }, [])
  if markers.loss is not none { return "lost" }
  if not markers.are_met_alike(30) { return "unsettled" }
  markers.layouts[0].as_met(30).map(place => "{place}").join(" ")
}

fn plain_rows(count: Int) -> Cue { :rows(Amount { plus: count }) }

test "flat work turns after the cast-on and after every row" {
  expect met([5, 12], []) == "18 25"
  expect met([5, 12], [plain_rows(3)]) == "5 12"
  expect met([5, 12], [plain_rows(4)]) == "18 25"
}

test "rounds never turn" {
  cues: List<Cue> = [plain_rows(1), :some_rows, :next_is(:wrong), :numbered(2, true)]
  markers = cast_on(30, [5], Course { is_round: true, after: cues }, [])
  expect markers.layouts.map(layout => layout.as_met(30)) == [[5]]
}

test "a skipped number implies its row, and numbers that start again don't" {
  expect met([5], [:numbered(2, true)]) == "5"
  expect met([5], [:numbered(3, true)]) == "25"
  expect met([5], [plain_rows(1), :numbered(1, false)]) == "5"
  expect met([5], [plain_rows(1), :numbered(1, false), :numbered(2, true)]) == "25"
}

test "after an unknown number of rows, only a side settles the order" {
  expect met([5], [:some_rows]) == "unsettled"
  expect met([5], [:some_rows, :numbered(9, true)]) == "unsettled"
  expect met([5], [:some_rows, :next_is(:right)]) == "5"
  expect met([5], [:some_rows, :next_is(:wrong), plain_rows(2)]) == "25"
  expect met([5, 25], [:some_rows]) == "5 25"
}

test "a side settles nothing if the markers' own was never given" {
  markers = cast_on(30, [5], Course { after: [:some_rows, :next_is(:right)] }, [])
  expect not markers.are_met_alike(30)
  expect markers.sections(30) == [5, 25]
}

test "rounds that follow rows are on the right side" {
  var markers = cast_on(30, [5, 30], Course { before: [:next_is(:wrong)] }, [])
  markers.follow([plain_rows(each(0, 1))], flat, [], 30)
  markers.follow([:new_way], Course { is_round: true }, [], 30)
  expect markers.layouts.map(layout => layout.as_met(30)) == [[25]]
}

test "the first line to lose the markers stays the one to blame" {
  var markers = cast_on(30, [5], Course { line: 2, after: [:stray_marker] }, [])
  markers.lose(Loss { line: 4, cause: :spaced })
  expect markers.loss == Loss { line: 2, cause: :stray } and markers.sections(30) == []
}
