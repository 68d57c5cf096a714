// The ways to get past a line that can't be read: vouch for it, teach the page a stitch, or reword
// it.
import icons { Icon }
import ../desk
import ../drafts
import ../reading/glossary { Definition, Width }
import ../review/review { Query }
import ../review/wording

// A longer run of unknown words is prose, and not the name of a stitch.
const most_words_in_a_name = 3

pub view MakeReadable(query: Query) {
  live line = desk.review.lines[query.spot.line]

  if @line.vouch is :offered { <Vouch query={query}/> }
  if @line.problem is some(problem)
      and problem.reason is :unknown_words(name)
      and name.words().list().size <= most_words_in_a_name {
    <Teach
      key={name}
      query={query}
      name={name}
      written={@line.text[problem.span.start..problem.span.end]}
    />
  }
  <Reword key={@line.text} query={query} text={@line.text}/>
}

view Vouch(query: Query) {
  <div class="remedy vouch">
    <div>
      <strong>"If it ends with as many stitches as it began with, in every size"</strong>
      <small>
        "The text stays as it is, and the letter says that this line was taken on trust."
      </small>
    </div>
    <button on.click={desk.decide(query.verdict(:vouched))}>
      <Icon name={icons.equal}/>"Count stays the same"
    </button>
  </div>
}

view Teach(query: Query, name: Str, written: Str) {
  var uses: Width? = none
  var makes: Width? = none

  fn teach() {
    (some(used), some(made)) = (@uses, @makes) else return
    desk.define(Definition { name, uses: used, makes: made }, query.spot)
  }

  <form class="remedy" on.submit={teach()}>
    <strong>"If “{written}” is a stitch, teach it to the page"</strong>
    <div class="row">
      <label>"Stitches it uses" <input inputmode="numeric" value={edit @uses}/></label>
      <label>"Stitches it makes" <input inputmode="numeric" value={edit @makes}/></label>
      <button class="primary" disabled={@uses is none or @makes is none}>"Teach it"</button>
    </div>
  </form>
}

view Reword(query: Query, text: Str) {
  live field = drafts.Field { spot: query.spot, source: text }
  live draft: Text = drafts.get(@field) else text
  live is_changed = not @draft.is_blank() and @draft != text

  <form class="remedy" on.submit={if @is_changed { desk.decide(query.verdict(:reworded(@draft))) }}>
    <label for="wording"><strong>"Reword the line"</strong></label>
    <div class="row">
      <input
        id="wording"
        class="wording"
        spellcheck="false"
        value={@draft}
        on.input={drafts.set(@field, value)}
      />
      <button disabled={not @is_changed}>"Reword"</button>
    </div>
    <small role="status">
      if @is_changed {
        {wording.how_it_reads(desk.review, desk.job, query.spot.line, @draft)}
      } else {
        "The new words go in the corrected pattern. If no stitches are worked here, begin with “Note:”."
      }
    </small>
  </form>
}
