import ./job { Job }

// Size XL is out by another amount, and size M isn't out at all.
const band = """
  Sizes: S (M, L, XL)
  CO 11 (10, 15, 16)
  Knit (11 (10, 15, 16) sts)
  K2, *p2, k2; rep from *
  """

fn first_offer(job: Job) -> Offer {
  found = review.review(job)
  offers.offers(found, found.queries[0])[0]
}

test "one click repairs a shared number in just the sizes that have the same slip" {
  job = Job { text: band }
  offer = first_offer(job)
  expect offer.alike.map(other => other.verdict.size) == [2]
  expect review.review(accepted(job, offer, false)).corrected_line(3).starts_with("K3 (2, 2, 2),")
  after = review.review(accepted(job, offer, true))
  expect after.corrected_line(3) == "K3 (2, 3, 2), *p2, k2; rep from *"
  expect after.queries.map(query => query.spot.size) == [3]
}

test "a size that has been asked about isn't repaired along with another" {
  var job = Job { text: band }
  job.decide(review.review(job).queries[1].verdict(:asked("Is it 15?")))
  expect first_offer(job).alike == []
}

test "an offer that's accepted twice, as from two tabs, is made once" {
  job = Job { text: band }
  offer = first_offer(job)
  twice = review.review(accepted(accepted(job, offer, true), offer, true))
  expect twice.corrected_line(3).starts_with("K3 (2, 3, 2),") and twice.changes.size == 2
}
