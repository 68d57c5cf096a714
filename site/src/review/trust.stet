// What "Count stays the same" does to a review, and what it never does.
import ./job { Job }
import ./review

// A line is only taken on trust if the editor has said so. Wherever it's counted, it then ends with
// the stitches that it began with.
pub proof fn keeps_the_count(job: Job, size: Size, line: Size) {
  claim if review.review(job) returns found
      and size < found.sizes.size
      and line < found.lines.size
      and found.lines[line].vouch is :given {
    (any verdict in job.verdicts { verdict.decision is :vouched and verdict.line == line })
      and if found.checks[size][line] is :counted(outcome) { outcome.after == outcome.available }
  }
}

// Until she repairs or rewords something, each line comes out as it went in.
pub proof fn keeps_the_text(job: Job, line: Size) {
  claim if review.review(job) returns found
      and line < found.lines.size
      and (every verdict in job.verdicts { verdict.decision is :vouched | :asked(_) | :left })
      and found.corrected_line(line) returns text {
    text == job.text.lines()[line]
  }
}
