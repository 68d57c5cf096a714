import ../review/job { Job }
import ../review/offers
import ../review/review
import ../review/wording
import ./manuscript { counted }

// Each line, and the stitches that each of its rows adds.
const lines: List<(Str, List<Int>)> = [
  ("Inc row: kfb, k to end.", [1]),
  ("Next row: m1, k to end, m1.", [2]),
  ("Purl.", [0]),
  ("Next row: work even. (0 sts inc'd)", [0]),
  ("Next 2 rows: CO 5, k to end.", [5, 5]),
  ("CO 3, k to end. Work 1 row even.", [3, 0]),
  ("Work 2 rows even. CO 7, k to end.", [0, 0, 7]),
  ("Change to CC. CO 11, k to end.", [11]),
  ("Knit 2 rows.", [0, 0]),
]

test "a repeat of the last rows works those that the knitter worked last, or is unchecked" {
  chosen = [lines[each(0..lines.size)], lines[each(0..lines.size)]]
  text = "CO 10\nCO 20, k to end.\n{chosen[0].0}\n{chosen[1].0}\n"
  gains: List<Int> = [20] + chosen[0].1 + chosen[1].1
  has_loose_rows = text.contains("Work") or text.contains("Knit 2 rows")
  for count in 1..=gains.size {
    repeated = "{text}Rep last {count} rows once."
    found = counted(repeated).cut_last(' ').1 else ""
    if has_loose_rows and found == "?" { continue }
    expect (repeated, found) == (repeated, "{10 + gains.sum() + gains[gains.size - count..].sum()}")
  }

  for which in ["these", "the last", "previous", "Inc"] {
    expect counted("{text}Rep {which} rows once.").ends_with("?")
  }
}

test "“Rep dec row” takes the neck's “Row 1 (dec row)”, and not the armhole's “Dec row”" {
  text = """
    Cast on 60 sts.
    Dec row (RS): K1, ssk, k to last 3 sts, k2tog, k1. (58 sts)
    Next row: Purl.
    Shape neck
    Row 1 (dec row): K1, ssk, k to end. (57 sts)
    Row 2: Purl.
    Rep dec row every RS row 4 more times. (53 sts)
    """
  expect counted(text) == "60 58 58 - 57 57 53"
  wrong = review.review(Job { text: text.replace("53 sts", "49 sts") })
  [query] = wrong.queries else panic("there's one query")
  expect query.spot.line == 6 and query.fault == :total(49, 53)
  expect offers.offers(wrong, query)
    .any(it => wording.repair_title(wrong, it.repair) == "Print 53 instead of 49")
}

test "“Rnd 2 (inc)” is an inc rnd" {
  text = """
    Cast on 40 sts.
    Inc rnd: K1, m1, k to last st, m1, k1. (42 sts)
    Rnd 1: Knit.
    Rnd 2 (inc): K1, m1, k to end. (43 sts)
    Rep inc rnd 3 more times. (46 sts)
    """
  expect counted(text) == "40 42 42 43 46"
}
