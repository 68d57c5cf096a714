// Accepts an offer. Only its verdict is saved, so the claims here are about replaying that.
import ../rules/counts { is_knittable }
import ../rules/pattern { Edit, with_edits }
import ../rules/rows { Count }
import ./job { Job, Verdict, repairs_in, rewordings, vouchings }
import ./offers { Offer, are_for_distinct_sizes, is_sound, move_alike }
import ./replay { after_verdict, replayed }
import ./review { Query, Review }

pub fn accepted(job: Job, offer: Offer, with_alike: Bool) -> Job {
  claim result.text == job.text and result.definitions == job.definitions
  claim if every each in taken(offer, with_alike) { each.verdict.decision is :repaired(_) } {
    adds(result.verdicts, job.verdicts, taken(offer, with_alike))
  }

  var next = copy job
  next.decide(offer.verdict)
  if with_alike {
    for at, other in offer.alike {
      invariant if every each in taken(offer, with_alike) {
        each.verdict.decision is :repaired(_)
      } {
        adds(next.verdicts, job.verdicts, [offer] + offer.alike[..at])
      }

      next.decide(other.verdict)
    }
  }

  next
}

// The offers that one click accepts.
spec fn taken(offer: Offer, with_alike: Bool) -> [Offer] {
  if with_alike { [offer] + offer.alike } else { [offer] }
}

spec fn adds(after: [Verdict], before: [Verdict], added: [Offer]) -> Bool {
  rewordings(after) == rewordings(before)
    and vouchings(after) == vouchings(before)
    and every size: Size {
      repairs_in(after, size) == repairs_in(before, size) + verdicts_in(added, size)
    }
}

spec fn verdicts_in(added: [Offer], size: Size) -> [Verdict] {
  last = added.last() else return []
  verdicts_in(added[..added.size - 1], size)
    + if last.verdict.size == some(size) { [last.verdict] } else { [] }
}

// Accepting an offer makes just the repair that was shown, in each size that the click is for, and
// the line can then be knitted in each of them. Every other size is as it was.
pub proof fn accepting_makes_the_repair(job: Job, query: Query, choice: Size, with_alike: Bool) {
  claim if review.review(job) returns before
      and offers.offers(before, query) returns all
      and all.get(choice) is some(offer)
      and accepted(job, offer, with_alike) returns next
      and review.review(next) returns after {
    is_made(before, after, taken(offer, with_alike), query.spot.line)
  }

  if review.review(job) returns before
      and offers.offers(before, query) returns all
      and all.get(choice) is some(offer)
      and accepted(job, offer, with_alike) returns next
      and review.review(next) returns after {
    prove replay.reworded_lines(next) == replay.reworded_lines(job)
    prove next.vouched_lines() == job.vouched_lines()
    prove replay.printed(next).pattern == replay.printed(job).pattern
    replays_make_repairs(
      replay.printed(job).pattern,
      job.verdicts,
      next.verdicts,
      before,
      after,
      taken(offer, with_alike),
      query.spot.line,
    )
  }
}

spec fn is_made(before: Review, after: Review, made: [Offer], line: Size) -> Bool {
  after.sizes.size == before.sizes.size
    and after.pattern.instructions == before.pattern.instructions
    and (every offer in made {
      offer.verdict.size is some(size)
        and size < before.sizes.size
        and line < after.lines.size
        and after.pattern.numbers[size]
          == with_edits(before.pattern.numbers[size], offer.repair.edits)
        and is_knittable(
          after.pattern.instructions[line],
          after.pattern.numbers[size],
          after.checks[size][line],
        )
    })
    and every size in 0..before.sizes.size {
      (any offer in made { offer.verdict.size == some(size) })
        or (after.pattern.numbers[size] == before.pattern.numbers[size]
          and after.checks[size] == before.checks[size])
    }
}

proof fn replays_make_repairs(
  printed: pattern.Pattern,
  earlier: [Verdict],
  later: [Verdict],
  before: Review,
  after: Review,
  made: [Offer],
  line: Size,
) {
  require replay.is_replay(before.pattern, printed, earlier),
    replay.is_replay(after.pattern, printed, later)
  require review.is_counted(before), review.is_counted(after)
  require adds(later, earlier, made), are_for_distinct_sizes(made)
  require every offer in made { is_sound(offer, before.pattern, line) }
  claim is_made(before, after, made, line)

  prove every size in 0..before.sizes.size {
    (any offer in made { offer.verdict.size == some(size) })
      or after.pattern.numbers[size] == before.pattern.numbers[size]
  } by {
    one_for_each_size(made, Size(size))
  }

  prove every offer in made {
    offer.verdict.size is some(size)
      and after.pattern.numbers[size]
        == with_edits(before.pattern.numbers[size], offer.repair.edits)
  } by {
    if offer.verdict.size is some(size) and offer.verdict.decision is :repaired(corrections) {
      one_for_each_size(made, size)
      prove repairs_in(later, size) == repairs_in(earlier, size) + [offer.verdict]
      prove after.pattern.numbers[size]
        == after_verdict(before.pattern.numbers[size], printed.figures, offer.verdict)
      replay.corrections_make_edits(
        corrections,
        offer.repair.edits,
        printed.figures,
        before.pattern.numbers[size],
      )
    }
  }
}

proof fn one_for_each_size(made: [Offer], size: Size) {
  require are_for_distinct_sizes(made)
  claim every offer in made {
    offer.verdict.size != some(size) or verdicts_in(made, size) == [offer.verdict]
  }

  claim verdicts_in(made, size).is_empty() or any offer in made { offer.verdict.size == some(size) }

  if made.size > 0 { one_for_each_size(made[..made.size - 1], size) }
}
