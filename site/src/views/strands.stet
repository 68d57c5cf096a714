// Each size is drawn as a strand of yarn that runs through the pattern, with a bead for each line
// and a knot at each query.
import ../desk
import ../review/overview
import ../review/review { Status }

pub view Strands() {
  live pieces = overview.pieces(desk.review)

  if @pieces.is_empty() { return }
  <section class="strands sheet" aria-label="Every size at a glance">
    <div class="strand names" aria-hidden="true">
      <span class="size"></span>
      <span class="pieces">
        for i, piece in @pieces key i {
          <span class="piece" style.flex-grow={piece.lines.size}>{piece.name}</span>
        }
      </span>
    </div>
    for size, name in desk.review.sizes key size {
      <div class="strand">
        <span class="size">{name}</span>
        <span class="pieces">
          for i, piece in @pieces key i {
            <span class="piece" style.flex-grow={piece.lines.size}>
              for line in piece.lines { <Bead size={size} line={line}/> }
            </span>
          }
        </span>
      </div>
    }
  </section>
}

view Bead(size: Size, line: Size) {
  live status = desk.review.statuses[size][line]
  live spot = overview.spot_for(desk.review, size, line)
  live tip = "{desk.review.lines[line].place()}: {overview.finding(desk.review, size, line)}"

  <span
    class="bead {status_class(@status)}"
    class.corrected={overview.is_corrected(desk.review, size, line)}
    class.current={@spot is not none and @spot == desk.current?.spot}
    data-tip={@tip}
  >
    if @status is :first | :unread and @spot is some(knot) {
      <button
        class="plain"
        class.settled={not desk.open_queries.any(query => query.spot == knot)}
        aria-label="Line {line + 1} in size {desk.review.sizes[size]}"
        on.click={desk.choose(knot)}
      >
        if @status is :unread { "?" }
      </button>
    }
  </span>
}

pub table status_class(status: Status) -> Literal {
  :note or :sound => "sound"
  :first          => "first"
  :follows(_)     => "follows"
  :unread         => "unread"
  :unchecked(_)   => "unchecked"
}

// The totals, which also serve as the key to the strands.
pub view Tally() {
  live tally = overview.tally(desk.review)

  <ul class="tally">
    <li>
      <span class="key first"></span>{@tally.first_faults.with_noun("first fault", "first faults")}
    </li>
    <li>
      <span class="key follows"></span>
      {@tally.followers.with_noun("error that follows", "errors that follow")}
    </li>
    <li>
      <span class="key unchecked"></span>
      {@tally.unchecked_lines.with_noun("line unchecked", "lines unchecked")}
    </li>
  </ul>
}
