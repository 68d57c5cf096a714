// The repairs that are put to the editor for a query, each with the verdict that accepts it.
import ../rules/repairs { Repair }
import ./job { Correction, Verdict }
import ./review { Query, Review }

// `is_complete` means that it leaves nothing of the query, and upsets nothing else. `alike` has a
// verdict for each other size that has an open query on the line, and is offered the same repair.
pub data Offer { repair: Repair, verdict: Verdict, is_complete: Bool, alike: List<Verdict> = [] }

pub fn offers(review: Review, query: Query) -> List<Offer> {
  siblings = review.queries.filter(
    other => other.is_open() and other.spot.line == query.spot.line and other.spot != query.spot
  )
  theirs = siblings.flat_map(other => own_offers(review, other))
  own_offers(review, query).map(offer => Offer {
    ..offer,
    alike: theirs
      .filter(other => is_same_slip(offer.repair, other.repair))
      .map(other => other.verdict),
  })
}

fn own_offers(review: Review, query: Query) -> List<Offer> {
  size = query.spot.size else return []
  repairs.repairs_for(review.pattern, size, query.spot.line).map(repair => Offer {
    verdict: query.verdict(:repaired(corrections(review, repair))),
    is_complete: settles(query, repair),
    repair,
  })
}

fn settles(query: Query, repair: Repair) -> Bool {
  repair.upsets.is_empty()
    and repair.clears.has(query.spot.line)
    and query.followers.all(line => repair.clears.has(line))
}

fn corrections(review: Review, repair: Repair) -> List<Correction> {
  repair.edits.map(change => {
    span = review.pattern.figures[change.figure].span
    Correction { line: span.line, start: span.start, from: change.from, to: change.to }
  })
}

// Whether they move the same figures by the same amounts.
fn is_same_slip(one: Repair, other: Repair) -> Bool { shifts(one) == shifts(other) }

fn shifts(repair: Repair) -> List<(Size, Int)> {
  repair.edits.map(change => (change.figure, change.to - change.from))
}
