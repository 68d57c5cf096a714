// Stitch Count Queries: a queue of the arithmetic faults in a knitting pattern.
import icons { Icon }
import widgets/tabs
import widgets/toasts
import widgets/tooltips
import ./commands
import ./desk { Tab }
import ./review/wording
import ./views/counts_table { CountsTable }
import ./views/finished { Finished }
import ./views/help { Help }
import ./views/query_card { QueryCard }
import ./views/queue { Queue }
import ./views/results { CorrectedPattern, Letter }
import ./views/strands { Strands, Tally }
import ./views/text_dialog { TextDialog }

view Page() {
  <div class="app" on.keydown={commands.press(event)}>
    <TopBar/>
    <main>
      <div class="title"><h1>{desk.review.title}</h1><Tally/></div>
      if desk.is_sample {
        <p class="intro">
          "This sample has some slips in it. Every row is counted in every size, and each first wrong number is queued apart from the errors that follow from it."
        </p>
      }
      <tabs.Tabs
        id="views"
        aria-label="Views"
        items={Tab.all}
        selected={desk.tab}
        on.select={desk.show(value)}
      >
        view label(tab) { {tab.label} }
      </tabs.Tabs>
      <tabs.Panel id="views">
        match desk.tab {
          :queries => <Workbench/>
          :counts => <CountsTable/>
          :corrected => <CorrectedPattern/>
          :letter => <Letter/>
        }
      </tabs.Panel>
    </main>
    if commands.shows_help { <Help on.close={commands.set_help(false)}/> }
    <TextDialog/>
    <toasts.ToastList/>
    <tooltips.Tooltips/>
  </div>
}

view TopBar() {
  <header class="top">
    <span class="brand">
      <img src="/icon.svg" alt="" width="26" height="26"/>
      <span class="wide-only">"Stitch Count Queries"</span>
    </span>
    <button
      class="ghost icon"
      aria-label="Undo"
      data-tip="Undo"
      disabled={not desk.can_undo}
      on.click={desk.undo_change()}
    >
      <Icon name={icons.undo_2}/>
    </button>
    <button
      class="ghost icon"
      aria-label="Redo"
      data-tip="Redo"
      disabled={not desk.can_redo}
      on.click={desk.redo_change()}
    >
      <Icon name={icons.redo_2}/>
    </button>
    <button
      class="ghost icon"
      aria-label="Help"
      data-tip="What the page reads"
      on.click={commands.set_help(true)}
    >
      <Icon name={icons.circle_question_mark}/>
    </button>
    <button class="ghost" aria-label="Edit text" on.click={text_dialog.edit_text()}>
      <Icon name={icons.pencil}/><span class="wide-only">"Edit text"</span>
    </button>
    <button class="primary" on.click={text_dialog.paste_new()}>
      <Icon name={icons.clipboard_paste}/>"Paste a pattern"
    </button>
  </header>
}

view Workbench() {
  // The focus comes here when a verdict removes the button that had it.
  <div class="workbench" tabindex="-1">
    <p class="sr-only" role="status">
      if desk.current is some(query) {
        "{wording.spot_name(desk.review, query.spot)}: {wording.headline(query.fault)}"
      }
    </p>
    <Strands/>
    <Queue/>
    match desk.current {
      some(query) => <QueryCard key={query.spot} query={query}/>
      none => <Finished
        on.show_pattern={desk.show(:corrected)}
        on.show_letter={desk.show(:letter)}
      />
    }
  </div>
}
