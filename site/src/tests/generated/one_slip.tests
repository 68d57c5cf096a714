// Writes a pattern that adds up, with its rows repeated in each way that the page reads, and then
// makes one slip in one row of one size. However far that spreads, it's one query.
import ../../review/job { Job }
import ../../review/review { Spot, positions_where }

type Few = Int where 1 <= it <= 4

// A slip in `edges` stops the row from fitting, and one in `spaced` changes what it makes.
type Shape = edges | spaced
data Row { shape: Shape, number: Few }

// A repeat takes some of the rows above it.
data Choice { first: u8, length: u8 }

type Step =
  | row(Row)
  | purl
  | knit_each_stitch
  | by_number(Choice, times: Few)
  | last_rows(Choice, times: Few)
  | as_new_rows(Choice)

type Steps = List<Step> where it.size <= 4

// `gains` has the stitches that each numbered row is meant to add. "The last 2 rows" can reach back
// over `recent` of them.
data Draft {
  lines: List<Text> = ["Sizes: S (M)", "Cast on 40 sts."],
  count: Int = 40,
  gains: List<Int> = [],
  recent: Int = 0,
}

fn Draft.add_line(edit self, text: Str, gain: Int) {
  @count += gain
  @lines.push("{text}. ({@count} sts)")
}

fn Draft.add_rows(edit self, text: Str, gains: [Int]) {
  (first, last) = (@gains.size + 1, @gains.size + gains.size)
  label = if first == last { "Row {first}" } else { "Rows {first}-{last}" }
  @add_line("{label}: {text}", gains.sum())
  @gains.extend(gains)
  @recent += gains.size
}

// The slip is in size M.
fn Draft.add_row(edit self, row: Row, slip: Int = 0) {
  printed = "{row.number} ({row.number + slip})"
  match row.shape {
    :edges => @add_rows("K2, m1, k to last {printed} sts, m1, k{row.number}", [2])
    :spaced => @add_rows("[K3, m1] {printed} times, k to end", [row.number])
  }
}

// The numbers of the chosen rows, and their gains.
fn Draft.chosen(self, choice: Choice) -> (Text, List<Int>) {
  from = Int(choice.first) % @gains.size
  to = from + 1 + Int(choice.length) % (@gains.size - from)
  (if to == from + 1 { "Row {to}" } else { "Rows {from + 1}-{to}" }, @gains[from..to])
}

fn Draft.add_repeat(edit self, rows: Str, gains: [Int], times: Int) {
  @add_line("Rep {rows} {times} more times", gains.sum() * times)
  @recent = 0
}

fn Draft.add(edit self, step: Step) {
  match step {
    :row(row) => @add_row(row)
    :purl => @add_rows("Purl", [0])
    :knit_each_stitch => {
      @add_line("K{@count}", 0)
      @recent = 0
    }
    :by_number(choice, times) if not @gains.is_empty() => {
      (rows, gains) = @chosen(choice)
      @add_repeat(rows, gains, times)
    }
    :last_rows(choice, times) if @recent > 0 => {
      length = 1 + Int(choice.length) % @recent
      @add_repeat("last {length} rows", copy @gains[@gains.size - length..], times)
    }
    :as_new_rows(choice) if not @gains.is_empty() => {
      (rows, gains) = @chosen(choice)
      @add_rows("As {rows}", gains)
    }
    else => {}
  }
}

test "one slip is one query, and every other mismatch is listed under it" (
  above: Steps,
  faulty: Row,
  slip: Few,
  below: Steps,
) {
  set_time_limit(120s)
  var draft = Draft {}
  for step in above { draft.add(step) }
  line = draft.lines.size
  draft.add_row(faulty, slip: slip)
  for step in below { draft.add(step) }

  found = review.review(Job { text: draft.lines.join("\n") })
  expect found.queries.map(query => query.spot) == [Spot { line, size: 1 }]
  expect [line] + found.queries[0].followers
    == positions_where(draft.lines.size, at => found.checks[1][at].mismatch() is not none)
}
