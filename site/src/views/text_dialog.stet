// The dialog in which a pattern is pasted or edited.
import icons { Icon }
import uploads
import extra/code_view { CodeField, Mark }
import widgets/dialog
import widgets/toasts
import ../desk
import ../reading/glossary { Definition }
import ../reading/manuscript { Manuscript }
import ../sample

type Purpose = paste | revise

// `source` is the text that the draft began as. Escape keeps a draft, and Cancel throws it away.
data Draft { purpose: Purpose, source: Text, text: Text }

// Pasting and editing each keep a draft of their own, so that opening one doesn't lose the other's.
// The dialog only ever shows `draft`, so `open` swaps the two when the purpose changes.
var draft = Draft { purpose: :paste, source: "", text: "" }
var waiting_draft = Draft { purpose: :revise, source: "", text: "" }
var is_open = false

const example =
  "Sizes: S (M, L)\nCast on 40 (44, 48) sts.\nRow 1: *K2, p2; rep from * to end. (40 (44, 48) sts)"

pub fn paste_new() { open(:paste, "") }

pub fn edit_text() { open(:revise, desk.job.text) }

fn open(purpose: Purpose, source: Str) {
  if @draft.purpose != purpose { (@draft, @waiting_draft) = (@waiting_draft, @draft) }
  if @draft.source != source { @draft = Draft { purpose, source, text: source } }
  @is_open = true
}

fn discard() {
  @draft.text = @draft.source
  @is_open = false
}

fn check_draft() {
  if @draft.purpose is :paste {
    desk.start(@draft.text)
  } else {
    dropped = desk.retype(@draft.text)
    if dropped > 0 {
      toasts.show(
        "{dropped.with_noun("verdict was", "verdicts were")} dropped, since the text changed there. Undo goes back."
      )
    }
  }

  discard()
}

action open_file(file: File) {
  queue if running

  @draft.text = await Files.read_text(file) else return toasts.show(
    "That isn’t a plain text file. Copy the rows from it, and paste them here.",
    kind: :error,
  )
}

pub view TextDialog() {
  if @is_open { <Editor/> }
}

view Editor() {
  live is_new = @draft.purpose is :paste
  live title = if @is_new { "Paste a pattern" } else { "Edit the designer’s text" }
  live definitions: List<Definition> = if @is_new { [] } else { desk.job.definitions }
  live vouched: List<Size> = if @is_new { [] } else { desk.job.vouched_lines_in(@draft.text) }
  live reading = manuscript.read(@draft.text.lines(), @definitions, @vouched)

  <dialog.AlertDialog class="text-dialog" aria-label={@title} on.close={@is_open = false}>
    <h2>{@title}</h2>
    <p class="muted">
      if @is_new {
        "Put one row on each line, with the sizes’ numbers in parentheses."
      } else {
        "This is the text before your corrections. They stay with any line that you don’t change."
      }
    </p>
    <CodeField
      aria-label="Pattern"
      autofocus
      placeholder={example}
      marks={unread_marks(@reading)}
      value={edit @draft.text}
    />
    <p role="status" class="muted">
      if not @draft.text.is_blank() { {summary(@reading)} }
    </p>
    if @is_new and not desk.is_sample {
      <p class="alert warning">
        "This replaces “{desk.review.title}” and your verdicts on it. Undo brings them back until you leave the page."
      </p>
    }
    <footer class="row">
      <button class="primary" disabled={@draft.text.is_blank()} on.click={check_draft()}>
        "Check it"
      </button>
      <button on.click={discard()}>"Cancel"</button>
      if @is_new {
        <uploads.FileButton
          class="ghost end"
          accept=".txt,.md,text/plain"
          multiple={false}
          on.files={for file in value { open_file(file) }}
        >
          <Icon name={icons.folder_open}/>"Open a text file"
        </uploads.FileButton>
        <button
          class="ghost"
          disabled={not @draft.text.is_blank()}
          on.click={@draft.text = sample.text}
        >
          "Use the sample"
        </button>
      }
    </footer>
  </dialog.AlertDialog>
}

fn unread_marks(reading: Manuscript) -> List<Mark> {
  reading.lines.filter_map(line => line.problem.map(problem => {
    Mark { line: problem.span.line + 1, start: problem.span.start, end: problem.span.end }
  }))
}

fn summary(reading: Manuscript) -> Text {
  instructions = reading.pattern.instructions.count(instruction => instruction is not :note)
  unread = reading.pattern.instructions.count(instruction => instruction is :unread)
  found = "{instructions.with_noun("instruction", "instructions")} in {reading.sizes.size.with_noun("size", "sizes")}"
  if unread == 0 {
    "{found}."
  } else {
    "{found}. {unread} can’t be read, and will be reported as unchecked."
  }
}
