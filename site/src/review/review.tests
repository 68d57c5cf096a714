import ../reading/glossary { Definition }
import ../rules/rows
import ../tests/helpers/reviewing { queue_of }
import ./job { Correction }
import ./offers

const hat = """
  Sizes: S (M, L)
  CO 40 (45, 48) sts
  Rnd 1: *k2, p2; rep from *
  Rnd 2: Knit (40 (44, 48) sts)
  Rnd 3: *C4F; rep from *
  Rep Rnds 2-3 twice
  Rnd 4: k2tog around (20 (22, 25) sts)
  """

fn accept_best(edit job: Job) {
  found = review(job)
  job.decide(offers.offers(found, found.queries[0])[0].verdict)
}

fn settle(edit job: Job, query: Size, take decision: Decision) {
  job.decide(review(job).queries[query].verdict(decision))
}

test "the queue has first faults and unread lines, each with what depends on it" {
  expect queue_of(Job { text: hat }) == ["3 M +4", "5 unchecked +6 +7"]
}

test "a repair clears its followers and changes one number of the text" {
  var job = Job { text: hat }
  accept_best(edit job)
  expect queue_of(job) == ["5 unchecked +6 +7"]
  expect review(job).corrected_text() == hat.replace("(45, 48)", "(44, 48)") + "\n"
  job.withdraw(0)
  expect job == Job { text: hat }
}

test "teaching a stitch uncovers the fault that it hid" {
  var job = Job { text: hat }
  accept_best(edit job)
  job.define(Definition { name: "c4f", uses: 4, makes: 4 })
  expect queue_of(job) == ["7 L"]
}

test "a line that's left or asked about stays unchecked" {
  var job = Job { text: hat }
  settle(edit job, 1, :left)
  settle(edit job, 1, :asked("What is C4F?"))
  expect queue_of(job) == ["3 M +4", "5 unchecked +6 +7 settled"] and job.verdicts.size == 1
  expect review(job).statuses[0][4..] == [:unread, :unchecked(4), :unchecked(4)]
}

test "“Leave as printed” lapses when the numbers that it was about have changed" {
  var job = Job { text: "CO 9\n*k2; rep from *\nk2tog, k to end (50 sts)" }
  settle(edit job, 1, :left)
  expect queue_of(job) == ["2 One size", "3 One size settled"]
  accept_best(edit job)
  expect queue_of(job) == ["3 One size"]
}

test "withdrawing a wording takes the repairs to it along" {
  var job = Job { text: "CO 9\nk9\nk3, MB, k3" }
  settle(edit job, 0, :reworded("k3, p1, k3"))
  accept_best(edit job)
  expect review(job).corrected_line(2) == "k5, p1, k3" and review(job).changes.size == 2
  job.withdraw(0)
  expect job.verdicts == []
}

test "a repair that was made on top of another lapses with it" {
  var job = Job { text: "CO 9\nk10" }
  for (from, to) in [(9, 10), (10, 11)] {
    correction = Correction { line: 0, start: 3, from: rows.Count(from), to: rows.Count(to) }
    job.decide(Verdict { line: 1, size: 0, fault: :unread, decision: :repaired([correction]) })
  }

  expect review(job).corrected_line(0) == "CO 11"
  job.withdraw(0)
  expect review(job).corrected_line(0) == "CO 9" and review(job).changes == []
}

test "verdicts follow their lines when the text is edited" {
  var job = Job { text: hat }
  accept_best(edit job)
  settle(edit job, 0, :left)
  job.retype("Hat\n\n" + hat)
  expect queue_of(job) == ["7 unchecked +8 +9 settled"]
  job.retype(job.text.replace("CO 40", "Cast on 40"))
  expect queue_of(job) == ["5 M +6", "7 unchecked +8 +9 settled"]
}

test "a repair is dropped when the sizes are changed" {
  var job = Job { text: hat }
  accept_best(edit job)
  job.retype(hat.replace("S (M, L)", "M (S, L)"))
  expect job.verdicts == []
}

test "a saved repair lapses if the pattern doesn't have its size" {
  var job = Job { text: "Size: One size (adult)\nCO 9\nKnit (8 sts)" }
  for (size, to) in [(0, 9), (1, 7)] {
    correction = Correction { line: 2, start: 6, from: 8, to: rows.Count(to) }
    job.decide(Verdict {
      line: 2,
      size: Size(size),
      fault: :total(8, 9),
      decision: :repaired([correction]),
    })
  }

  expect review(job).corrected_line(2) == "Knit (9 sts)" and review(job).changes.size == 1
}

test "any saved job can be reviewed" (job: Job) {
  expect review(Job { ..job, text: hat }).lines.size == 7
}

test "a new wording drops what was decided about the old one, and nothing else" {
  var job = Job { text: "CO 9\nKnit (9 sts)\nKnit (8 sts)\nk3, MB, k3" }
  accept_best(edit job)
  settle(edit job, 0, :asked("What is MB?"))
  settle(edit job, 0, :reworded("k3, p3, k3"))
  expect job.verdicts.map(verdict => verdict.line) == [2, 3] and queue_of(job) == []
  expect review(job).corrected_text() == "CO 9\nKnit (9 sts)\nKnit (9 sts)\nk3, p3, k3\n"
}

test "an open query has her last question, and each is back in force with its own counts" {
  var job = Job { text: "CO 40\nk2tog, k to end (2 sts dec'd)" }
  for start in [40, 41] {
    settle(edit job, 0, :asked("From {start}?"))
    correction = Correction {
      line: 0,
      start: 3,
      from: rows.Count(start),
      to: rows.Count(start + 1),
    }

    job.decide(Verdict { line: 0, size: 0, fault: :unread, decision: :repaired([correction]) })
    expect review(job).open_queries()[0].earlier_question == "From {start}?"
  }

  job.withdraw(3)
  expect review(job).queries[0].answer?.verdict.decision == :asked("From 41?")
  job.withdraw(1)
  expect review(job).queries[0].answer?.verdict.decision == :asked("From 40?")
}

test "“Leave as printed” stands while its fault does, whatever the count" {
  var job = Job { text: "CO 40\nKnit (39 sts)\nk2tog, k to end (2 sts dec'd)" }
  settle(edit job, 1, :left)
  found = review(job)
  choices = offers.offers(found, found.queries[0])
  job.decide(choices.filter(offer => offer.repair.target is :cast_on)[0].verdict)
  expect queue_of(job) == ["3 One size settled"]
}
