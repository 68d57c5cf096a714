import ../review/job { Job }
import ../review/offers
import ../review/review
import ../review/wording
import ../tests/helpers/counting { counted }

// Each line, and the stitches that each of its rows adds.
const lines: List<(Str, List<Int>)> = [
  ("Inc row: kfb, k to end.", [1]),
  ("Next row: m1, k to end, m1.", [2]),
  ("Purl.", [0]),
  ("Next row: work even. (0 sts inc'd)", [0]),
  ("Next 2 rows: CO 5, k to end.", [5, 5]),
  ("CO 3, k to end. Work 1 row even.", [3, 0]),
  ("Work 2 rows even. CO 7, k to end.", [0, 0, 7]),
  ("Change to CC. CO 11, k to end.", [11]),
  ("Knit 2 rows.", [0, 0]),
]

test "a repeat of the last rows works those that the knitter worked last, or is unchecked" {
  chosen = [lines[each(0..lines.size)], lines[each(0..lines.size)]]
  text = "CO 10\nCO 20, k to end.\n{chosen[0].0}\n{chosen[1].0}\n"
  gains: List<Int> = [20] + chosen[0].1 + chosen[1].1
  has_loose_rows = text.contains("Work") or text.contains("Knit 2 rows")
  for count in 1..=gains.size {
    repeated = "{text}Rep last {count} rows once."
    found = counted(repeated).cut_last(' ').1 else ""
    if has_loose_rows and found == "?" { continue }
    expect (repeated, found) == (repeated, "{10 + gains.sum() + gains[gains.size - count..].sum()}")
  }

  for which in ["these", "the last", "previous", "Inc"] {
    expect counted("{text}Rep {which} rows once.").ends_with("?")
  }
}

test "“Rep dec row” takes the neck's “Row 1 (dec row)”, and not the armhole's “Dec row”" {
  text = """
    Cast on 60 sts.
    Dec row (RS): K1, ssk, k to last 3 sts, k2tog, k1. (58 sts)
    Next row: Purl.
    Shape neck
    Row 1 (dec row): K1, ssk, k to end. (57 sts)
    Row 2: Purl.
    Rep dec row every RS row 4 more times. (53 sts)
    """
  expect counted(text) == "60 58 58 - 57 57 53"
  wrong = review.review(Job { text: text.replace("53 sts", "49 sts") })
  [query] = wrong.queries else panic("there's one query")
  expect query.spot.line == 6 and query.fault == :total(49, 53)
  expect offers.offers(wrong, query)
    .any(it => wording.repair_title(wrong, it.repair) == "Print 53 instead of 49")
}

test "“Rnd 2 (inc)” is an inc rnd" {
  text = """
    Cast on 40 sts.
    Inc rnd: K1, m1, k to last st, m1, k1. (42 sts)
    Rnd 1: Knit.
    Rnd 2 (inc): K1, m1, k to end. (43 sts)
    Rep inc rnd 3 more times. (46 sts)
    """
  expect counted(text) == "40 42 42 43 46"
}

// Each label, and whether it has the name "dec row".
const labelled: List<(Str, Bool)> = [
  ("Dec row", true),
  ("Decrease row (RS)", true),
  ("Dec row [RS]", true),
  ("Dec. row", true),
  ("Dec row (neck)", true),
  ("Next row (RS, dec)", true),
  ("Next (dec) row", true),
  ("Row 1 (dec)", true),
  ("Row 3 (right side, decrease row)", true),
  ("Row 5 (with CC) – decreases", true),
  ("7th row (RS dec row)", true),
  ("Change to CC. Dec row", true),
  ("Row 1", false),
  ("Row 9 (inc row)", false),
  ("Eyelet row", false),
]

test "a repeat by name works the nearest row of that name in its piece" {
  (first, second) = (labelled[each(0..labelled.size)], labelled[each(0..labelled.size)])
  text = "CO 9\nDec row: CO 7, k to end\nBack\nCO 1\n{first.0}: CO 10, k to end\n{second.0}: CO 100, k to end\nRep dec row once more."
  expected = if second.1 { "211" } else if first.1 { "121" } else { "?" }
  expect (text, counted(text).cut_last(' ').1 else "") == (text, expected)
}

// What the repeat adds, where the older row adds 10 and the nearer adds 100.
fn added(older: Str, nearer: Str, name: Str) -> Text {
  marks = counted("CO 1\n{older}: CO 10, k to end\n{nearer}\nRep {name} once more.").words().list()
  before = marks[2].to_int() else panic("the nearer row is counted")
  "{(marks[3].to_int() else return "?") - before}"
}

test added {
  "Dec rnd", "Row 1 (dec row): CO 100, k to end", "dec rnd"                   => "10"
  "Eyelet row", "Rnd 1 (dec): CO 100, k to end", "dec row"                    => "100"
  "RS dec row", "Row 2 (WS dec row): CO 100, k to end", "RS dec row"          => "10"
  "Neck dec row", "Row 1 (dec row): CO 100, k to end", "neck dec row"         => "10"
  "Neck dec row", "Neck row (dec): CO 100, k to end", "neck dec row"          => "100"
  "Dec row", "Row 1 (neck dec row): CO 100, k to end", "dec row"              => "?"
  "Dec row", "Dec row: Inc 1 st at each end of every RS row twice", "dec row" => "?"
  "Dec row", "Row 1 (dec row): CO 100, k to end", "2nd dec row"               => "?"
}
