// Stitch Count Queries: a queue of the arithmetic faults in a knitting pattern.
import icons { Icon }
import widgets/tooltips
import ./desk
import ./views/query_card { QueryCard }
import ./views/queue { Queue }
import ./views/strands { Strands, Tally }

view Page() {
  <div class="app">
    <header class="top">
      <span class="brand">"Stitch Count Queries"</span>
      <button
        class="ghost icon"
        aria-label="Undo"
        data-tip="Undo"
        disabled={not desk.can_undo}
        on.click={desk.undo_change()}
      >
        <Icon name={icons.undo_2}/>
      </button>
      <button
        class="ghost icon"
        aria-label="Redo"
        data-tip="Redo"
        disabled={not desk.can_redo}
        on.click={desk.redo_change()}
      >
        <Icon name={icons.redo_2}/>
      </button>
    </header>
    <main>
      <div class="title"><h1>{desk.review.title}</h1><Tally/></div>
      <Strands/>
      <div class="workbench">
        <Queue/>
        if desk.current is some(query) { <QueryCard key={query.spot} query={query}/> }
      </div>
    </main>
    <tooltips.Tooltips/>
  </div>
}
