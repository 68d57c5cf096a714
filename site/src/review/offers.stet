// The repairs that are put to the editor for a query, each with the verdict that accepts it.
import ../rules/pattern { Edit, Pattern, start_from }
import ../rules/repairs { Repair }
import ./coverage
import ./job { Correction, Verdict }
import ./replay { stand_for }
import ./review { Query, Review }

// `is_complete` means that it leaves nothing of the query, and upsets nothing else. `alike` has the
// same repair for each other size that has an open query on the line, and is offered it.
pub data Offer { repair: Repair, verdict: Verdict, is_complete: Bool, alike: List<Offer> = [] }

pub fn offers(review: Review, query: Query) -> List<Offer> {
  claim every offer in result {
    is_sound(offer, review.pattern, query.spot.line)
      and offer.verdict.size == query.spot.size
      and has_sound_alike(offer, review.pattern, query.spot.line)
  }

  // Nothing is offered but what the search has judged, so no line above is spoiled.
  claim every offer in result {
    is_judged(offer, review.pattern, query.spot.line)
      and every other in offer.alike { is_judged(other, review.pattern, query.spot.line) }
  }

  siblings = review.open_queries()
    .filter(other => other.spot.line == query.spot.line and other.spot != query.spot)
  prove coverage.has_no_spot_twice(siblings)
  theirs = siblings.map(other => own_offers(review, other))

  // No size is queried twice on one line, so one click can't make two repairs to the same size.
  prove are_for_one_size_each(theirs)
  own_offers(review, query).map(offer => Offer { ..offer, alike: same_slips(offer, theirs) })
}

// The offer's verdict stands for its repair, and with that made the line can be knitted.
pub spec fn is_sound(offer: Offer, pattern: Pattern, line: Size) -> Bool {
  opaque

  (some(size), :repaired(corrections)) =
    (offer.verdict.size, offer.verdict.decision) else return false
  size < pattern.numbers.size
    and stand_for(corrections, offer.repair.edits, pattern.figures)
    and start_from(offer.repair.edits, pattern.numbers[size])
    and repairs.makes_knittable(pattern, size, line, offer.repair.edits)
}

spec fn is_judged(offer: Offer, pattern: Pattern, line: Size) -> Bool {
  opaque

  offer.verdict.size is some(size)
    and if repairs.repairs_for(pattern, size, line) returns all {
      any repair in all { repair == offer.repair }
    }
}

// Each is for another size, and moves the same figures by the same amounts.
pub spec fn has_sound_alike(offer: Offer, pattern: Pattern, line: Size) -> Bool {
  are_for_distinct_sizes(offer.alike) and every other in offer.alike {
    is_sound(other, pattern, line)
      and other.verdict.size != offer.verdict.size
      and move_alike(offer.repair.edits, other.repair.edits)
  }
}

pub spec fn are_for_distinct_sizes(all: [Offer]) -> Bool {
  every later in 0..all.size {
    every earlier in 0..later { all[earlier].verdict.size != all[later].verdict.size }
  }
}

pub spec fn move_alike(one: [Edit], other: [Edit]) -> Bool {
  one.size == other.size and every i, change in one {
    change.figure == other[i].figure and change.to - change.from == other[i].to - other[i].from
  }
}

spec fn are_for_one_size_each(theirs: [List<Offer>]) -> Bool {
  every later in 0..theirs.size {
    every earlier in 0..later {
      every one in theirs[earlier] {
        every other in theirs[later] { one.verdict.size != other.verdict.size }
      }
    }
  }
}

// `theirs` has the offers for each of the other sizes.
fn same_slips(offer: Offer, theirs: [List<Offer>]) -> List<Offer> {
  claim every other in result {
    move_alike(offer.repair.edits, other.repair.edits) and any choices in theirs {
      any choice in choices { identical(choice, other) }
    }
  }

  claim if are_for_one_size_each(theirs) { are_for_distinct_sizes(result) }

  theirs.filter_map(
    choices => choices.first_where(other => is_same_slip(offer.repair, other.repair))
  )
}

fn own_offers(review: Review, query: Query) -> List<Offer> {
  claim every offer in result {
    is_sound(offer, review.pattern, query.spot.line) and offer.verdict.size == query.spot.size
  }

  claim every offer in result { is_judged(offer, review.pattern, query.spot.line) }

  size = query.spot.size else return []
  repairs.repairs_for(review.pattern, size, query.spot.line).map(repair => Offer {
    verdict: query.verdict(:repaired(corrections(review, repair))),
    is_complete: settles(query, repair),
    repair,
  })
}

fn settles(query: Query, repair: Repair) -> Bool {
  repair.upsets.is_empty()
    and repair.clears.has(query.spot.line)
    and query.followers.all(line => repair.clears.has(line))
}

fn corrections(review: Review, repair: Repair) -> List<Correction> {
  claim stand_for(result, repair.edits, review.pattern.figures)

  repair.edits.map(change => {
    span = review.pattern.figures[change.figure].span
    Correction { line: span.line, start: span.start, from: change.from, to: change.to }
  })
}

// Whether they move the same figures by the same amounts.
fn is_same_slip(one: Repair, other: Repair) -> Bool {
  claim result == move_alike(one.edits, other.edits)

  shifts(one) == shifts(other)
}

fn shifts(repair: Repair) -> List<(Size, Int)> {
  repair.edits.map(change => (change.figure, change.to - change.from))
}
