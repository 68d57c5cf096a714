// Reads the corrected text again, as the designer will get it, before the editor sends it.
import ../reading/manuscript
import ../rules/counts { Check }
import ../rules/pattern { Pattern }
import ./job { Job, repairs_in }
import ./replay
import ./review { Review }

pub fn reread(found: Review, job: Job) -> Pattern {
  text = found.corrected_text()
  manuscript.read(text.lines(), job.definitions, job.vouched_lines()).pattern
}

// Whether the text gives each size the numbers and the counts that were reviewed.
pub fn reads_back(found: Review, job: Job) -> Bool {
  claim reread(found, job) returns _
  claim if result {
    reread(found, job).numbers == found.pattern.numbers
      and every size, checks in found.checks { counts_as(reread(found, job), size, checks) }
  }

  again = reread(found, job)
  if again.numbers != found.pattern.numbers { return false }
  for size, checks in found.checks {
    if again.check(size) != checks { return false }
  }

  true
}

spec fn counts_as(pattern: Pattern, size: Int, checks: [Check]) -> Bool {
  pattern.numbers.get(size) is some(numbers)
    and counts.check_lines(pattern.instructions, numbers) == checks
}

// Unless the page warns that it doesn't read back, the corrected text gives a size that has no
// repair of its own just the numbers and the counts that the designer's text did.
// - A line that the editor reworded is taken in its new words, for every size.
pub proof fn other_sizes_read_as_printed(job: Job, size: Size) {
  claim if review.review(job) returns found
      and reads_back(found, job) returns true
      and size < found.sizes.size
      and repairs_in(job.verdicts, size).is_empty() {
    reread(found, job).numbers[size] == replay.printed(job).pattern.numbers[size]
      and counts_as(reread(found, job), size, found.checks[size])
      and counts_as(replay.printed(job).pattern, size, found.checks[size])
  }
}
