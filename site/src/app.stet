// Stitch Count Queries: a queue of the arithmetic faults in a knitting pattern.
import ./desk
import ./views/query_card { QueryCard }
import ./views/queue { Queue }

view Page() {
  <div class="app">
    <header class="top">
      <span class="brand">"Stitch Count Queries"</span>
    </header>
    <main>
      <h1>{desk.review.title}</h1>
      <div class="workbench">
        <Queue/>
        if desk.current is some(query) { <QueryCard key={query.spot} query={query}/> }
      </div>
    </main>
  </div>
}
