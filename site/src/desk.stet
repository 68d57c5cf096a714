// The page's state: the saved job, and the query that's being looked at.
import storage
import ./review/job { Job }
import ./review/review as reviewing { Query, Review, Spot }
import ./sample

live saved = storage.slot("job", Job { text: sample.text })
var chosen: Spot? = none

pub live job = @saved.value
pub live review: Review = reviewing.review(@job)
pub live open_queries = @review.queries.filter(query => query.is_open())

// Until a query is chosen, or if that one has gone, it's the first that's open.
pub live current: Query? =
  @review.queries.first_where(query => query.spot == @chosen) else @open_queries.first()

pub fn choose(spot: Spot) { @chosen = spot }
