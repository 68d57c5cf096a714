// The list of queries, in the order of the pattern.
import icons { Icon }
import ../desk
import ../reading/glossary { Definition }
import ../review/review { Query, Standing }
import ../review/wording

pub view Queue() {
  live settled = desk.review.settled()

  <div class="queue">
    <section class="open" aria-label="To settle">
      <h2>"To settle ({desk.open_queries.size})"</h2>
      if desk.open_queries.is_empty() { <p class="muted">"Nothing is waiting."</p> }
      <ul>
        for query in desk.open_queries key query.spot { <Entry query={query}/> }
      </ul>
    </section>
    if not @settled.is_empty() {
      <section aria-label="Settled">
        <h2>"Settled"</h2>
        <ul tabindex="-1">
          for standing in @settled { <Settled standing={standing}/> }
        </ul>
      </section>
    }
    if not desk.job.definitions.is_empty() {
      <section aria-label="Stitches you’ve taught">
        <h2>"Stitches you’ve taught"</h2>
        <ul tabindex="-1">
          for definition in desk.job.definitions { <Taught definition={definition}/> }
        </ul>
      </section>
    }
  </div>
}

view Entry(query: Query) {
  <li>
    <button
      class="plain entry"
      aria-label={wording.spot_name(desk.review, query.spot)}
      aria-current={desk.current?.spot == query.spot}
      on.click={desk.choose(query.spot)}
    >
      <SizeTag size={query.spot.size}/>
      <strong>{wording.headline(query.fault)}</strong>
      <small>{desk.review.lines[query.spot.line].place()}</small>
      if wording.consequence(query) is some(words) { <small class="consequence">{words}</small> }
    </button>
  </li>
}

view Settled(standing: Standing) {
  name = wording.spot_name(desk.review, standing.spot())

  <li class="settled">
    match standing.verdict.decision {
      :repaired(_) | :reworded(_) => <Icon name={icons.check} class="mended"/>
      :asked(_) => <Icon name={icons.message_circle}/>
      :left => <Icon name={icons.ellipsis}/>
      :vouched => <Icon name={icons.equal}/>
    }
    <div><span>{wording.decision(standing.verdict)}</span><small>{name}</small></div>
    <button class="ghost small" aria-label="Reopen {name}" on.click={desk.withdraw(standing)}>
      "Reopen"
    </button>
  </li>
}

view Taught(definition: Definition) {
  name = definition.name.upper_ascii()

  <li class="settled taught">
    <Icon name={icons.book_open}/>
    <div><span>{name}</span><small>"Uses {definition.uses}, makes {definition.makes}"</small></div>
    <button class="ghost small" aria-label="Forget {name}" on.click={desk.forget(definition.name)}>
      "Forget"
    </button>
  </li>
}

// A line that can't be read has no size.
pub view SizeTag(size: Size?) {
  match size {
    some(index) => <span class="size-tag">
      {if desk.review.sizes.size == 1 { "!" } else { desk.review.sizes[index] }}
    </span>
    none => <span class="size-tag unread">"?"</span>
  }
}
