// The query that's being looked at: what's wrong, and what follows from it.
import ../desk
import ../review/needle
import ../review/review { Query, fault_of }
import ../review/wording
import ./line_text { LineText, UnreadText }
import ./needle_view { Needle }
import ./queue { SizeTag }
import ./unread { MakeReadable }
import ./verdicts { Answer, OtherVerdicts, Repairs }

pub view QueryCard(query: Query) {
  live line = desk.review.lines[query.spot.line]

  <article class="query sheet" aria-label="Query">
    <header>
      <SizeTag size={query.spot.size}/>
      <hgroup>
        <p>{wording.spot_name(desk.review, query.spot)}</p>
        <h2>{wording.headline(query.fault)}</h2>
      </hgroup>
    </header>
    <blockquote>
      <span class="line-number" aria-label="Line {query.spot.line + 1}">{query.spot.line + 1}</span>
      match query.spot.size {
        some(size) => <LineText
          text={@line.text}
          line={query.spot.line}
          pattern={desk.review.pattern}
          size={size}
        />
        none => <UnreadText text={@line.text} span={@line.problem?.span}/>
      }
    </blockquote>
    <p class="explanation">{wording.explanation(desk.review, query)}</p>
    if query.spot.size is some(size)
        and needle.picture(desk.review, size, query.spot.line) is some(picture) {
      <Needle picture={picture}/>
    }
    if query.doubt is some(above) {
      <p class="alert warning">
        "The fault at {desk.review.lines[above].place()} may change the count that this starts from, so it’s best settled first."
      </p>
    }
    if query.answer is some(answer) {
      <Answer answer={answer}/>
    } else {
      if query.spot.size is some(size) {
        <Repairs query={query} size={size}/>
      } else {
        <MakeReadable query={query}/>
      }
      <OtherVerdicts key={wording.question(desk.review, query)} query={query}/>
    }
    <Followers query={query}/>
  </article>
}

view Followers(query: Query) {
  heading = wording.consequence(query) else return

  <section class="followers">
    <h3>{heading}</h3>
    <p class="muted">
      if query.fault is :unread {
        "The rest of this piece is unchecked until the line can be counted."
      } else if query.followers.any(line => desk.review.pattern.repeats(line, query.spot.line)) {
        "Each line below repeats this row, or comes out right with a count that the designer may have meant."
      } else {
        "With a count that the designer may have meant here, the arithmetic below comes out right."
      }
    </p>
    <ol class.unchecked={query.fault is :unread}>
      for line in query.followers {
        <li>
          <span class="line-number">{line + 1}</span>
          <span class="excerpt">{desk.review.corrected_line(line)}</span>
          if query.spot.size is some(size)
              and fault_of(desk.review.checks[size][line]) is some(fault) {
            <strong>{wording.headline(fault)}</strong>
          }
        </li>
      }
    </ol>
  </section>
}
