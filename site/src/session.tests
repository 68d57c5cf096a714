// An editor works through a pattern in any order. After each verdict, the text that the designer
// would get is read afresh, and compared with the one that she sent.
import ./reading/manuscript
import ./review/acceptance
import ./review/job { Job }
import ./review/letter
import ./review/offers
import ./review/proofreading
import ./review/review

// Most of these are wrong in several sizes, and have numbers that the sizes share.
const rows: List<Str> = [
  "K2, *p2, k2; rep from * to end.",
  "K1-ssk-k to last 3 sts, k2tog, k1. (10 (12, 12) sts)",
  "[K3, m1] four times. (16 sts)",
  "K2tog twice, k1tbl, k7 [8: 9]",
  "Knit. (12, 14, 15 sts)",
  "Rep Row 1 once more. (2 sts dec’d)",
  "Inc 2 sts evenly – 15 sts",
  "MB, k to end.",
]

type Rows = List<u8> where 1 <= it.size <= 4

type Action =
  | accept(query: u8, offer: u8, with_alike: Bool)
  | ask(query: u8)
  | leave(query: u8)
  | reopen(verdict: u8)

type Actions = List<Action> where it.size <= 5

fn pick<T: Copy>(choices: [T], index: u8) -> T? {
  if choices.is_empty() { none } else { choices[Int(index) % choices.size] }
}

fn act(job: Job, action: Action) -> Job? {
  found = review.review(job)
  var next = copy job
  match action {
    :accept(query, offer, with_alike) => {
      choices = offers.offers(found, try pick(found.open_queries(), query))
      next = acceptance.accepted(job, try pick(choices, offer), with_alike)
    }
    :ask(query) => next.decide((try pick(found.open_queries(), query)).verdict(:asked("Why?")))
    :leave(query) => next.decide((try pick(found.open_queries(), query)).verdict(:left))
    :reopen(verdict) => next.withdraw((try pick(found.settled(), verdict)).index)
  }

  next
}

test "whatever she decides, the text keeps the other sizes, and the letter has every change" (
  chosen: Rows,
  actions: Actions,
) {
  set_time_limit(180s)
  var lines: List<Text> = ["Sizes: S (M, L)", "CO 12 (13, 15)", "Row 1: k2tog, k to end"]
  lines.extend(chosen.filter_map(index => "{try pick(rows, index)}"))
  var job = Job { text: lines.join("\n") }
  printed = manuscript.read(job.text.lines(), []).pattern
  for action in actions {
    job = act(job, action) else continue
    found = review.review(job)
    expect proofreading.reads_back(found, job)

    text = found.corrected_text()
    sent = manuscript.read(text.lines(), []).pattern
    for size in 0..3 {
      if job.verdicts.any(it => it.decision is :repaired(_) and it.size == size) { continue }
      expect sent.numbers[size] == printed.numbers[size] and sent.check(size) == printed.check(size)
    }

    written = letter.plain_text(found, job)
    expect text.lines().size == lines.size
    for i, now in text.lines() {
      if now != lines[i] { expect written.contains("Was: {lines[i]}\n   Now: {now}\n") }
    }
  }
}
