// Stitch Count Queries: a queue of the arithmetic faults in a knitting pattern.
import icons { Icon }
import widgets/toasts
import widgets/tooltips
import ./desk
import ./views/query_card { QueryCard }
import ./views/queue { Queue }
import ./views/strands { Strands, Tally }
import ./views/text_dialog { TextDialog }

view Page() {
  <div class="app">
    <header class="top">
      <span class="brand">"Stitch Count Queries"</span>
      <button
        class="ghost icon"
        aria-label="Undo"
        data-tip="Undo"
        disabled={not desk.can_undo}
        on.click={desk.undo_change()}
      >
        <Icon name={icons.undo_2}/>
      </button>
      <button
        class="ghost icon"
        aria-label="Redo"
        data-tip="Redo"
        disabled={not desk.can_redo}
        on.click={desk.redo_change()}
      >
        <Icon name={icons.redo_2}/>
      </button>
      <button class="ghost" aria-label="Edit text" on.click={text_dialog.edit_text()}>
        <Icon name={icons.pencil}/><span class="wide-only">"Edit text"</span>
      </button>
      <button aria-label="Paste a pattern" on.click={text_dialog.paste_new()}>
        <Icon name={icons.clipboard_paste}/>
        <span>"Paste"<span class="wide-only">" a pattern"</span></span>
      </button>
    </header>
    <main>
      <div class="title"><h1>{desk.review.title}</h1><Tally/></div>
      if desk.is_sample {
        <p class="intro">
          "This is a sample with some slips in it. Every row is counted in every size, and each first wrong number is queued apart from the errors that follow from it."
        </p>
      }
      <Strands/>
      <div class="workbench">
        <Queue/>
        if desk.current is some(query) { <QueryCard key={query.spot} query={query}/> }
      </div>
    </main>
    <TextDialog/>
    <toasts.ToastList/>
    <tooltips.Tooltips/>
  </div>
}
