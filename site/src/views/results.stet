// What the verdicts yield: the corrected pattern, and the letter to the designer.
import browser
import icons { Icon }
import extra/diff_view
import extra/prose_diff { Paragraph, Span }
import widgets/toasts
import ../desk
import ../review/letter
import ../review/overview
import ../review/proofreading
import ../review/wording

pub view CorrectedPattern() {
  live changed = letter.changed_lines(desk.review, desk.job).size
  live text = desk.review.corrected_text()
  live reads_back = proofreading.reads_back(desk.review, desk.job)

  <article class="sheet document">
    <header>
      <h2>
        if @changed == 0 {
          "No lines corrected"
        } else {
          {@changed.with_noun("line corrected", "lines corrected")}
        }
      </h2>
      <TakeAway text={@text} file_name="corrected pattern"/>
    </header>
    if not @reads_back {
      <p class="alert danger" role="alert">
        "The page reads this text differently from the pattern that it checked. Compare each corrected line with the original, in every size, before you send it."
      </p>
    }
    if remaining() is some(words) { <p class="alert warning">{words}</p> }
    <diff_view.Prose
      class="pattern"
      before={paragraphs(desk.job.text)}
      after={paragraphs(@text)}
      whole_text={true}
    />
  </article>
}

fn remaining() -> Text? {
  tally = overview.tally(desk.review)
  var parts = List<Text>()
  if tally.first_faults > 0 { parts.push(tally.first_faults.with_noun("fault", "faults")) }
  if tally.unchecked_lines > 0 {
    parts.push(tally.unchecked_lines.with_noun("unchecked line", "unchecked lines"))
  }

  if parts.is_empty() { return none }
  "This text still has {wording.listed(parts)}. The letter lists what’s left."
}

// Either version of the text has the same lines in the same places, so they share their headings.
fn paragraphs(text: Str) -> List<Paragraph> {
  var found = List<Paragraph>()
  for i, line in text.lines() {
    if line.is_blank() { continue }
    is_heading = desk.review.lines.get(i)?.is_heading() == true
    found.push(Paragraph {
      kind: if is_heading { :heading(3) } else { :paragraph },
      spans: [Span { text: line }],
    })
  }

  found
}

pub view Letter() {
  <article class="sheet document letter">
    <header>
      <h2>"Stitch count queries: {desk.review.title}"</h2>
      <TakeAway text={letter.plain_text(desk.review, desk.job)} file_name="queries"/>
    </header>
    <p>{letter.opening(desk.review)}</p>
    for section in letter.sections(desk.review, desk.job) {
      <section>
        <h3>{section.title}</h3>
        <ol>
          for i, item in section.items key i {
            <li>
              <strong>{item.heading}</strong>
              for j, detail in item.details key j { <p>{detail}</p> }
            </li>
          }
        </ol>
      </section>
    }
  </article>
}

view TakeAway(text: Str, file_name: Str) {
  action copy_text() {
    skip if running

    if await Clipboard.write(text) {
      toasts.show("Copied.", kind: :success)
    } else {
      toasts.show("This browser wouldn’t copy it. Download it instead.", kind: :error)
    }
  }

  <div class="row">
    <button class="primary" on.click={copy_text()}>
      <Icon name={icons.clipboard_copy}/>"Copy"
    </button>
    <button on.click={Files.download(File([text], "{desk.review.title} - {file_name}.txt"))}>
      <Icon name={icons.download}/>"Download"
    </button>
  </div>
}
