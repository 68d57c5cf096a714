// An editor works through a pattern in any order. After each verdict, the text that the designer
// would get is read afresh, and compared with the one that she sent.
import ../../reading/manuscript
import ../../review/acceptance
import ../../review/job { Job, Verdict }
import ../../review/letter
import ../../review/offers
import ../../review/overview
import ../../review/proofreading
import ../../review/review

// Most of these are wrong in several sizes, and have numbers that the sizes share.
const rows: List<Str> = [
  "K2, *p2, k2; rep from * to end.",
  "K1-ssk-k to last 3 sts, k2tog, k1. (10 (12, 12) sts)",
  "[K3, m1] four times. (16 sts)",
  "K2tog twice, k1tbl, k7 [8: 9]",
  "Knit. (12, 14, 15 sts)",
  "Rep Row 1 once more. (2 sts dec’d)",
  "Inc 2 sts evenly – 15 sts",
  "MB, k to end.",
]

type Rows = List<u8> where 1 <= it.size <= 4

type Action =
  | accept(query: u8, offer: u8, with_alike: Bool)
  | ask(query: u8)
  | leave(query: u8)
  | vouch(query: u8)
  | reopen(verdict: u8)

type Actions = List<Action> where it.size <= 5

fn pick<T: Copy>(choices: [T], index: u8) -> T? {
  if choices.is_empty() { none } else { choices[Int(index) % choices.size] }
}

fn vouchable(found: review.Review) -> List<review.Query> {
  found.open_queries().filter(query => found.lines[query.spot.line].vouch is :offered)
}

fn act(job: Job, action: Action) -> Job? {
  found = review.review(job)
  var next = copy job
  match action {
    :accept(query, offer, with_alike) => {
      choices = offers.offers(found, try pick(found.open_queries(), query))
      next = acceptance.accepted(job, try pick(choices, offer), with_alike)
    }
    :ask(query) => next.decide((try pick(found.open_queries(), query)).verdict(:asked("Why?")))
    :leave(query) => next.decide((try pick(found.open_queries(), query)).verdict(:left))
    :vouch(query) => next.decide((try pick(vouchable(found), query)).verdict(:vouched))
    :reopen(verdict) => next.withdraw((try pick(found.settled(), verdict)).index)
  }

  next
}

test "whatever she decides, the text keeps the other sizes, and the letter has every change" (
  chosen: Rows,
  actions: Actions,
) {
  set_time_limit(180s)
  var lines: List<Text> = ["Sizes: S (M, L)", "CO 12 (13, 15)", "Row 1: k2tog, k to end"]
  lines.extend(chosen.filter_map(index => "{try pick(rows, index)}"))
  var job = Job { text: lines.join("\n") }
  for action in actions {
    job = act(job, action) else continue
    printed = manuscript.read(job.text.lines(), [], job.vouched_lines()).pattern
    found = review.review(job)
    expect proofreading.reads_back(found, job)

    text = found.corrected_text()
    sent = manuscript.read(text.lines(), [], job.vouched_lines()).pattern
    for size in 0..3 {
      if job.verdicts.any(it => it.decision is :repaired(_) and it.size == size) { continue }
      expect sent.numbers[size] == printed.numbers[size] and sent.check(size) == printed.check(size)
    }

    written = letter.plain_text(found, job)
    expect text.lines().size == lines.size
    for i, now in text.lines() {
      if now != lines[i] { expect written.contains("Was: {lines[i]}\n   Now: {now}\n") }
    }
  }
}

// Each line is beside one that the page can read and that should be counted alike.
const with_prose: List<(Str, Str)> = [
  ("Try on the sweater.", "Work even."),
  ("Cont straight until it meas 9 cm. 11 (13, 14) sts.", "Work even. 11 (13, 14) sts."),
  ("Join second ball of yarn (1 st dec’d)", "Work even. (1 st dec’d)"),
  ("Row 2: K2tog, k to end. (10 (11, 14) sts)", ""),
  ("Row 3: Frob.", ""),
  ("Rep last row twice.", ""),
  ("Rep Row 1 once more.", ""),
  ("K11 (12, 13).", ""),
]

fn with_start(lines: [Text]) -> Text {
  "Sizes: S (M, L)\nCO 12 (13, 15)\nRow 1: k2tog, k to end\n{lines.join("\n")}\n"
}

fn prose_job(chosen: Rows) -> Job {
  Job { text: with_start(chosen.filter_map(index => "{(try pick(with_prose, index)).0}")) }
}

test "a line that's vouched for is counted and blamed as plain work is" (chosen: Rows, mask: u8) {
  set_time_limit(120s)
  var job = prose_job(chosen), plain = List<Text>()
  for i, index in chosen {
    (written, even) = pick(with_prose, index) else return
    is_vouched = not even.is_empty() and (mask >> i) & 1 == 0
    plain.push(if is_vouched { even } else { written })
    if is_vouched {
      job.decide(Verdict { line: i + 3, size: none, fault: :unread, decision: :vouched })
    }
  }

  (found, expected) = (review.review(job), review.review(Job { text: with_start(plain) }))
  expect found.queries == expected.queries and found.statuses == expected.statuses
  for size, checks in found.checks {
    expect checks.map(check => check.after()) == expected.checks[size].map(check => check.after())
  }
}

test "vouching keeps the text, is in the letter, and leaves no trace once it's reopened" (
  chosen: Rows,
  earlier: Actions,
  later: Actions,
  choice: u8,
) {
  set_time_limit(180s)
  var without = prose_job(chosen)
  for action in earlier { without = act(without, action) else continue }
  before = review.review(without)
  verdict = (pick(vouchable(before), choice) else return).verdict(:vouched)
  var job = copy without
  job.decide(verdict)
  expect review.review(job).corrected_text() == before.corrected_text()

  // What she decides after it is also decided in the job that never had it.
  for action in later {
    if action is :reopen(_) { continue }
    next = act(job, action) else continue
    for added in next.verdicts.filter(it => not job.verdicts.has(it)) { without.decide(added) }
    job = next
  }

  found = review.review(job)
  (_, listed) = letter.plain_text(found, job).cut_text("Taken to leave the count alone\n")
  for line, instruction in manuscript.read(job.text.lines(), []).pattern.instructions {
    if instruction is :unread and not overview.brief_count(found, 0, line).contains("unchecked") {
      expect listed?.contains(". Line {line + 1}\n   “{found.corrected_line(line)}”\n") == true
    }
  }

  standing = found.settled().first_where(it => it.verdict == verdict) else panic("it stands")
  job.withdraw(standing.index)
  expect job == without
}
