// The page's state: the saved job, and the query that's being looked at.
import storage
import extra/undo
import ./reading/glossary { Definition }
import ./review/acceptance
import ./review/job { Job, Verdict }
import ./review/offers as offering { Offer }
import ./review/review as reviewing { Query, Review, Spot, Standing }
import ./sample

pub table Tab | label: Str {
  queries     | "Queries"
  counts      | "Counts"
  corrected   | "Corrected pattern"
  letter      | "Letter"
}

// Undo goes back to the query that was being looked at, as well as to the job.
data Step { job: Job, chosen: Spot? }

var history = undo.History<Step>.new(max_steps: 200)
live saved = storage.slot("job", Job { text: sample.text }, on.outside_change: @history.clear())
var chosen: Spot? = none
pub var tab = Tab.queries

pub live job = @saved.value
pub live review: Review = reviewing.review(@job)
pub live open_queries = @review.open_queries()

// Until a query is chosen, or if that one has gone, it's the first that's open.
pub live current: Query? =
  @review.queries.first_where(query => query.spot == @chosen) else @open_queries.first()

pub live offers = if @current is some(query) and query.is_open() {
  offering.offers(@review, query)
} else {
  []
}

pub live best_offer = @offers.first_where(offer => offer.is_complete)
pub live is_sample = @job.text == sample.text
pub live can_undo = @history.can_undo()
pub live can_redo = @history.can_redo()

pub fn show(wanted: Tab) { @tab = wanted }

pub fn choose(spot: Spot) { (@chosen, @tab) = (spot, :queries) }

pub fn decide(verdict: Verdict) {
  change(it => it.decide(verdict))
  move_on_from(verdict)
}

// The same repair in other sizes is part of the same step.
pub fn accept(offer: Offer, with_alike: Bool = false) {
  change(it => it = acceptance.accepted(it, offer, with_alike))
  move_on_from(offer.verdict)
}

fn move_on_from(verdict: Verdict) {
  @chosen = @review.open_query_from(Spot { line: verdict.line, size: verdict.size })?.spot
}

// `spot` is the query that led to it.
pub fn define(definition: Definition, spot: Spot) {
  change(it => it.define(definition))
  @chosen = @review.open_query_from(spot)?.spot
}

pub fn forget(name: Str) { change(it => it.forget(name)) }

pub fn withdraw(standing: Standing) {
  // The list may have been drawn before another tab changed it.
  if @job.verdicts.get(standing.index) != standing.verdict { return }
  change(it => it.withdraw(standing.index))
  @chosen = Spot { line: standing.verdict.line, size: standing.verdict.size }
}

// Another designer may mean something else by an abbreviation, so even the definitions start
// afresh.
pub fn start(text: Str) {
  change(it => it = Job { text })
  (@chosen, @tab) = (none, :queries)
}

// Returns how many verdicts were dropped.
pub fn retype(text: Str) -> Int {
  before = @job.verdicts.size
  change(it => it.retype(text))
  @chosen = none
  before - @job.verdicts.size
}

pub fn undo_change() {
  var step = this_step()
  if @history.undo(edit step) { restore(step) }
}

pub fn redo_change() {
  var step = this_step()
  if @history.redo(edit step) { restore(step) }
}

fn change(make_change: fn(edit Job)) {
  var changed = copy @job
  make_change(edit changed)
  if changed == @job { return }
  @history.record(this_step())
  @saved.set(changed)
}

fn this_step() -> Step { Step { job: @job, chosen: @current?.spot } }

fn restore(step: Step) {
  @saved.set(step.job)
  @chosen = step.chosen
}
