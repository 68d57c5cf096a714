// A label such as "Rows 3–10" and the words after it have to have the same number of rows.
import test_tabs { css }
import ../review/job { Job }
import ../review/offers
import ../review/review
import ../review/wording
import ./helpers/counting { counted }
import ./helpers/page { open_with, shown_queue }

const above = "Sizes: S (M)\nCast on 20 (30) sts.\nRow 1: K1, m1, k to end.\nRow 2: Purl.\n"

// Each has "@" for its number of times. Then come the rows that one time takes up, and how many of
// the times have been worked already. Each time adds a stitch.
const repeats: List<(Str, Int, Int)> = [
  ("Rep Rows 1–2 @ times", 2, 0),
  ("Rep last 2 rows @ more times", 2, 0),
  ("Work Rows 1 and 2 @ times in all", 2, 1),
  ("Rep Row 1 @ times", 1, 0),
  ("Rep Row 1 every row @ times", 1, 0),
  ("Rep Row 1 every other row @ times", 2, 0),
  ("Rep Row 1 every RS row @ times", 2, 0),
  ("Rep Row 1 every 4th (RS) row @ times", 4, 0),
  ("Rep Row 1 on every alt RS row @ times", 4, 0),
  ("Rep Row 1 every foll 3rd row @ times", 3, 0),
]

fn explanations(job: Job) -> List<Text> {
  found = review.review(job)
  found.queries.map(query => wording.explanation(found, query))
}

test "a range of rows is counted just when the words have as many, in every size" {
  (words, width, done) = repeats[each(0..repeats.size)]
  for rows in [2, 3, 4, 8] {
    for label in ["Rows 3–{rows + 2}:", "Rnds 3 to {rows + 2} (RS):", "Next {rows} rows:"] {
      for (small, large) in [(1, 1), (2, 2), (3, 3), (4, 4), (2, 4), (4, 2)] {
        times = if small == large { "{small}" } else { "{small} ({large})" }
        text = "{above}{label} {words.replace("@", times)}.\nKnit."
        agrees = (small - done) * width == rows and (large - done) * width == rows
        for size, start in [21, 31] {
          count = start + rows / width
          ending = if agrees { "{count} {count}" } else { "? ~" }
          expect (text, counted(text, size).ends_with(ending)) == (text, true)
        }
      }
    }
  }
}

test "whatever repair is accepted, they still have as many" {
  (words, width, done) = repeats[each(0..repeats.size)]
  line = "Rows 3–{2 + 4 * width}: {words.replace("@", "{4 + done}")}."
  for total in 22..=28 {
    job = Job { text: "{above}{line} ({total} (35) sts)" }
    found = review.review(job)
    for query in found.queries {
      choices = offers.offers(found, query)
      expect not choices.is_empty()
      for offer in choices {
        after = review.review(Job { ..job, verdicts: [offer.verdict] })
        expect after.corrected_line(4).starts_with(line)
      }
    }
  }
}

test "the query has the words' rows in each size" {
  words = each("Rep Rows 1–2 4 (6) times", "Rep Row 1 every 4th (6th) row twice")
  expect explanations(Job { text: "{above}Rows 3–10: {words}." })
    == ["The label has 8 rows and the words have 8 (12)."]
}

test "a label for one row only names where the repeat begins" {
  expect counted("{above}{each("Row 3", "Next row")}: Rep Rows 1–2 twice.").ends_with(" 23")
}

test "a saved repair that makes them differ leaves the line unchecked" {
  text = "{above}Rows 3–10: Rep Rows 1–2 4 times. (27 (35) sts)"
  correction = job.Correction { line: 4, start: 28, from: 4, to: 6 }
  verdict = job.Verdict {
    line: 4,
    size: 0,
    fault: :total(27, 25),
    decision: :repaired([correction]),
  }

  expect explanations(Job { text, verdicts: [verdict] })
    == ["The label has 8 rows and the words have 12 (8)."]
}

test "rows that are spaced differently in each size aren't counted under one range" {
  expect counted("{above}Rows 3–14: Rep Row 1 every 4th (6th) row 3 (2) times.").ends_with("?")
}

test "a range with no number of times is filled, with the rows between worked even" {
  expect counted("{above}Rows 3–10: Rep Row 1 every 4th row. (23 (33) sts)").ends_with(" 23")
}

test "it's counted just as it is with the number of times that fills it" {
  (words, width, done) = repeats[each(0..repeats.size)]
  bare = words.replace(" @ more times", "").replace(" @ times in all", "").replace(" @ times", "")
  for rows in 2..=12 {
    lead = "{above}Rows 3–{rows + 2}: "
    stated = words.replace("@", "{rows / width + done}")
    expect (rows, counted("{lead}{bare}.")) == (rows, counted("{lead}{stated}."))
  }

  for interval in ["4th (2nd)", "0th"] {
    expect counted("{above}Rows 3–10: Rep Row 1 every {interval} row.").ends_with("?")
  }
}

test "a printed change is over all of a range's rows" {
  expect counted("CO 10\nRows 1–3: k2tog, k to end. (3 sts dec’d)") == "10 7"
  expect counted("CO 10\nRows 1–3: k2tog, k to end. (1 st dec’d)") == "10 7!"
}

const increase = "Cast on 20 sts.\nRow 1: K1, m1, k to end.\nRow 2: Purl.\n"

test "a label and words that have different numbers of rows are unchecked" with test_tabs {
  text = "{increase}Rows 3–10: Rep Rows 1–2 twice.\nNext row: K23."
  tab = open_with(text)
  expect shown_queue(tab) == (["Unchecked"], ["5"])
  expect tab.texts(css(".explanation")) == ["The label has 8 rows and the words have 4."]
  expect counted(text.replace("3–10", "3–6")) == "20 21 21 23 23"
}

test "no repair is offered that makes them differ" with test_tabs {
  tab = open_with("{increase}Rows 3–10: Rep Rows 1–2 4 times. (27 sts)")
  expect shown_queue(tab) == (["Says 27 sts but makes 25"], [])
  expect tab.texts(css(".repair strong")) == ["Print 25 instead of 27", "Cast on 22 instead of 20"]
}
