// The list of queries, in the order of the pattern.
import ../desk
import ../review/review { Query }
import ../review/wording

pub view Queue() {
  <nav class="queue" aria-label="Queue">
    <h2>"To settle"</h2>
    if desk.open_queries.is_empty() { <p class="muted">"Nothing is waiting."</p> }
    <ol>
      for query in desk.open_queries key query.spot { <Entry query={query}/> }
    </ol>
  </nav>
}

view Entry(query: Query) {
  <li>
    <button
      class="plain entry"
      aria-label={wording.spot_name(desk.review, query.spot)}
      aria-current={desk.current?.spot == query.spot}
      on.click={desk.choose(query.spot)}
    >
      <SizeTag size={query.spot.size}/>
      <strong>{wording.headline(query.fault)}</strong>
      <small>{desk.review.lines[query.spot.line].place()}</small>
      if wording.consequence(query) is some(words) { <small class="consequence">{words}</small> }
    </button>
  </li>
}

// A line that can't be read has no size.
pub view SizeTag(size: Size?) {
  match size {
    some(index) => <span class="size-tag">
      {if desk.review.sizes.size == 1 { "!" } else { desk.review.sizes[index] }}
    </span>
    none => <span class="size-tag unread">"?"</span>
  }
}
