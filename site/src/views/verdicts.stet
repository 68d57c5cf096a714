// What the editor can decide about a query.
import icons { Icon }
import ../desk
import ../drafts
import ../review/offers { Offer }
import ../review/review { Query, Standing }
import ../review/wording
import ../rules/pattern { Pattern }
import ../rules/repairs { Repair }
import ./line_text { LineText }

pub view Repairs(query: Query, size: Size) {
  // Once some repair settles everything, those that don't are folded away.
  live has_complete = desk.offers.any(offer => offer.is_complete)
  live shown = desk.offers.filter(offer => offer.is_complete or not @has_complete)
  live folded = desk.offers.filter(offer => not offer.is_complete and @has_complete)

  <section class="repairs" aria-label="Repairs">
    if desk.offers.is_empty() {
      <p class="muted">"No small repair was found. It may be one for the designer."</p>
    }
    <ol>
      for i, offer in @shown key i {
        <Choice query={query} size={size} offer={offer} is_best={i == 0 and @has_complete}/>
      }
    </ol>
    if not @folded.is_empty() {
      <details>
        <summary>
          {@folded.size.with_noun(
            "other repair, which leaves errors",
            "other repairs, which leave errors",
          )}
        </summary>
        <ol>
          for i, offer in @folded key i { <Choice query={query} size={size} offer={offer}/> }
        </ol>
      </details>
    }
  </section>
}

view Choice(query: Query, size: Size, offer: Offer, is_best: Bool = false) {
  live repair = offer.repair
  live title = wording.repair_title(desk.review, @repair)
  live line = desk.review.pattern.figures[@repair.edits[0].figure].span.line

  <li class="repair" class.best={is_best}>
    <div>
      <p>
        <strong>{@title}</strong> <span class="badge">{wording.target_name(@repair.target)}</span>
      </p>
      <LineText
        text={desk.review.lines[@line].text}
        line={@line}
        pattern={preview(desk.review.pattern, size, @repair)}
        size={size}
        marked={@repair.edits.map(change => change.figure)}
      />
      <p class="effect" class.complete={offer.is_complete}>
        {wording.repair_effect(query, @repair)}
      </p>
      if not offer.alike.is_empty() {
        sizes =
          offer.alike.filter_map(other => other.verdict.size).map(other => desk.review.sizes[other])
        <button class="link" on.click={desk.accept(offer, with_alike: true)}>
          "Accept, and do the same in {wording.sizes_named(sizes)}"
        </button>
      }
    </div>
    <button class.primary={is_best} aria-label="Accept: {@title}" on.click={desk.accept(offer)}>
      "Accept"
    </button>
  </li>
}

fn preview(take pattern: Pattern, size: Size, repair: Repair) -> Pattern {
  pattern.fix(size, repair.edits)
  pattern
}

pub view OtherVerdicts(query: Query) {
  live field = drafts.Field { spot: query.spot, source: wording.question(desk.review, query) }

  // A draft that she only comes back to mustn't take the keys that move through the queue.
  var has_just_asked = false

  fn begin() {
    @has_just_asked = true
    drafts.set(@field, query.earlier_question else @field.source)
  }

  fn ask() {
    question = drafts.get(@field) else return
    drafts.discard(@field)
    desk.decide(query.verdict(:asked(question.trim())))
  }

  if query.earlier_question is some(words) {
    <div class="earlier-question">
      <strong>"Your question was written for earlier counts"</strong>
      <p class="words">{words}</p>
      <small class="muted">
        "It’s out of the letter until you ask the designer again. You can revise it first."
      </small>
    </div>
  }
  if drafts.get(@field) is some(question) {
    <form class="question" on.submit={ask()}>
      <label>
        "Your question"
        <textarea
          autofocus={@has_just_asked}
          value={question}
          on.input={drafts.set(@field, value)}
        ></textarea>
      </label>
      <footer>
        <button class="primary" disabled={question.is_blank()}>"Add to the letter"</button>
        <button type="button" on.click={drafts.discard(@field)}>"Cancel"</button>
      </footer>
    </form>
  } else {
    <div class="row">
      <button on.click={begin()}>
        <Icon name={icons.message_circle}/>"Ask the designer"
      </button>
      <button on.click={desk.decide(query.verdict(:left))}>
        <Icon name={icons.ellipsis}/>
        if query.fault is :unread { "Leave unchecked" } else { "Leave as printed" }
      </button>
    </div>
  }
}

pub view Answer(answer: Standing) {
  <div class="answer">
    <div>
      <strong>{wording.decision(answer.verdict)}</strong>
      if answer.verdict.decision is :asked(question) { <p>{question}</p> }
    </div>
    <button on.click={desk.withdraw(answer)}>"Reopen"</button>
  </div>
}
