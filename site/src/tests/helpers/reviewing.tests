// Reviews a pattern without opening the page.
import ../../review/job { Job }
import ../../review/offers
import ../../review/review { Review }
import ../../review/wording

pub fn reviewed(text: Str) -> Review { review.review(Job { text }) }

// Each query as its line, counted from 1, its size, and the lines that are listed under it.
pub fn queue_of(job: Job) -> List<Text> {
  found = review.review(job)
  found.queries.map(query => {
    size = query.spot.size.map(size => found.sizes[size]) else "unchecked"
    followers = query.followers.map(line => " +{line + 1}").join("")
    "{query.spot.line + 1} {size}{followers}{if query.is_open() { "" } else { " settled" }}"
  })
}

pub fn queue(text: Str) -> List<Text> { queue_of(Job { text }) }

// The first query's headline and explanation.
pub fn said(text: Str) -> Text {
  found = reviewed(text)
  "{wording.headline(found.queries[0].fault)}: {wording.explanation(found, found.queries[0])}"
}

// The titles of the repairs for the first query.
pub fn offered(text: Str) -> List<Text> {
  found = reviewed(text)
  offers.offers(found, found.queries[0]).map(offer => wording.repair_title(found, offer.repair))
}

// The corrected text, once the likeliest repair for the first query is accepted.
pub fn repaired(text: Str) -> Text {
  found = reviewed(text)
  verdict = offers.offers(found, found.queries[0])[0].verdict
  review.review(Job { text, verdicts: [verdict] }).corrected_text().trim()
}
