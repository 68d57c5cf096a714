// Builds patterns from scraps of real ones, in any order, and does all that the page does with
// them.
import ../../review/job { Job }
import ../../review/letter
import ../../review/needle
import ../../review/offers
import ../../review/overview
import ../../review/review { Review }
import ../../review/wording

const labels: List<Str> = [
  "",
  "",
  "",
  "Row 1: ",
  "Row 2 (WS): ",
  "Rows 3–4: ",
  "Dec row: ",
  "Next 2 rows: ",
  "Row 1. ",
  ": ",
  "Row 2 and all WS rows: ",
  "Back: ",
  "Rows 0-9999: ",
  "# ",
]

const scraps: List<Str> = [
  "k2",
  "p1 (2, 3)",
  "k1tbl",
  "k0",
  "k2tog",
  "k0tog",
  "yo",
  "psso",
  "kfb across",
  "k to end",
  "Knit",
  "k to last 3 sts, k3",
  "*k2, p2; rep from * to end",
  "*k1, k2tog; rep from * twice more",
  "[k2, m1] 3 (4, 4) times",
  "(k1, yo) x2",
  "(k1, yo, k1) in next st",
  "[k9999] 9999 times",
  "[k to m, sm, m1] four times",
  "BO 2 sts",
  "CO 12",
  "Cast on 8 (9, 16) sts",
  "Bind off",
  "Work even",
  "Rep Rows 1–2 twice",
  "Rep last row 2 (3, 1) times in all",
  "Rep Row 1 until 6 sts rem",
  "Rep Dec row until piece measures 5 cm",
  "As Row 1",
  "Dec 1 st at each end of every row 2 times",
  "Inc 4 sts evenly",
  "Bind off 2 sts at beg of next 2 rows",
  "MB",
  "é’",
  "*",
  "[",
  ")",
  "3",
  "(1, 2)",
]

const endings: List<Str> = [
  "",
  "",
  ".",
  ",",
  " (10 sts)",
  ". (10 (12, 14) sts)",
  " (9, 12, 15 sts)",
  " - 2 sts dec'd",
  " (0 sts)",
]

data Jumble { label: u8, scraps: List<u8>, ending: u8 } where @scraps.size <= 3
type Lines = List<Jumble> where it.size <= 5

fn pick(choices: [Str], index: u8) -> Str { choices[Int(index) % choices.size] }

const marker_scraps: List<Str> = [
  "k2",
  "p1 (2, 3)",
  "k5, sm, k to end",
  "k2tog",
  "yo",
  "sl1, k1, psso",
  "pm",
  "sm",
  "rm",
  "k to end",
  "k to m",
  "k to 2 (1, 9) sts before m, k2tog, sm",
  "*k to 1 st before m, m1, k1, sm; rep from * around",
  "[*k2, p1; rep from * to m, sm] twice",
  "*k to 2 sts before m, k2tog; rep from * around",
  "(k1, pm, k to m) in next st",
  "[k to m] 9999 times",
  "BO 6 sts",
  "slipping markers",
  "removing markers",
  "Pm at underarm",
  "Join in the round",
  "CO 4 (5, 6), pm, CO 4",
  "Work 2 (3, 4) rows even",
  "Work even until piece measures 5 cm",
  "Rep Rows 1–2 twice",
  "Rep last row every 3 (4, 2) rows twice",
  "Rep last row until piece measures 5 cm",
  "Dec 1 st at each end of every RS row 2 times",
  "Inc 4 sts evenly",
  "Bind off 2 sts at beg of next 2 rows",
]

fn text_of(cast_on: Str, lines: [Jumble], choices: [Str]) -> Text {
  written = lines.map(line => {
    body = line.scraps.map(scrap => pick(choices, scrap)).join(", ")
    "{pick(labels, line.label)}{body}{pick(endings, line.ending)}\n"
  })

  "Sizes: S (M, L)\n{cast_on}\nRow 1: k2tog, k to end\nRow 2: Purl\n" + written.join("")
}

// What's found in one size, at every line.
fn findings(found: Review, size: Size) -> List<Text> {
  List.filled_by(found.lines.size, line => {
    "{overview.finding(found, size, line)} {overview.brief_count(found, size, line)}"
  })
}

test "any jumble can be reviewed, and no repair to it changes another size" (lines: Lines) {
  set_time_limit(180s)
  review_and_repair(Job { text: text_of("CO 12 (13, 16) sts", lines, scraps) })
}

test "so can any jumble of rows among markers" (lines: Lines) {
  set_time_limit(180s)
  review_and_repair(Job { text: text_of("CO 7 (8, 9), pm, CO 6", lines, marker_scraps) })
}

test "and so can either, once she has vouched for every line that she can" (lines: Lines) {
  set_time_limit(180s)
  var job = Job {
    text: if each(false, true) {
      text_of("CO 12 (13, 16) sts", lines, scraps)
    } else {
      text_of("CO 7 (8, 9), pm, CO 6", lines, marker_scraps)
    },
  }

  found = review.review(job)
  for query in found.queries {
    if found.lines[query.spot.line].vouch is :offered { job.decide(query.verdict(:vouched)) }
  }

  // No such verdict puts another out of force.
  expect review.review(job).vouchings.size == job.verdicts.size
  review_and_repair(job)
}

fn review_and_repair(job: Job) {
  before = review.review(job)
  expect before.corrected_text() == job.text
  expect not letter.plain_text(before, job).is_empty()
  for query in before.queries {
    expect not wording.question(before, query).is_empty()
    size = query.spot.size else continue
    expect needle.picture(before, size, query.spot.line) is not none
    for offer in offers.offers(before, query) {
      expect not wording.repair_title(before, offer.repair).is_empty()
      after = review.review(Job { ..job, verdicts: job.verdicts + [offer.verdict] })
      reread = review.review(Job { ..job, text: after.corrected_text() })
      expect review.fault_of(reread.checks[size][query.spot.line])
        is not some(:misfit(_, _) | :marker(_, _))
      for other in 0..3 {
        expect findings(reread, other)
          == findings(if other == size { after } else { before }, other)
      }
    }
  }
}

test "a pattern with Windows line endings reads the same" {
  text = "CO 9\nk2tog, k to end (9 sts)\n"
  expect findings(review.review(Job { text: text.replace("\n", "\r\n") }), 0)
    == findings(review.review(Job { text }), 0)
}
