// Every line's count in every size.
import browser
import fields
import icons { Icon }
import extra/data_table
import ../desk
import ../review/overview
import ./strands { status_class }

// `number` counts from 1, as it's shown.
data Entry { number: Size, text: Text, section: Text }
Entry is fields.Fields

const size_prefix = "size "

// The instructions get the room that's left, and the table scrolls before they have less than
// `least_text`.
data Widths { number: data_table.Width, least_text: Int, size: data_table.Width }

const roomy = Widths { number: 60, least_text: 260, size: 120 }

// These leave room on a phone for the first size.
const narrow = Widths { number: 48, least_text: 208, size: 104 }

fn Widths.least_total(self, size_count: Size) -> Int { @number + @least_text + size_count * @size }

pub view CountsTable() {
  live entries: List<Entry> = overview.pieces(desk.review)
    .flat_map(piece => piece.lines)
    .map(line => Entry {
      number: line + 1,
      text: desk.review.corrected_line(line),
      section: opened_section(line),
    })

  live has_markers =
    desk.review.pattern.instructions.any(it => it.as_cast_on()?.has_markers == true)

  // How much of the table can be in view, once that's been measured.
  var room: Int? = none

  fn measure(box: HTMLElement) { ResizeObserver(_ => @room = box.client_width).observe(box) }

  // Many sizes get narrower columns.
  live widths = if @room is some(width) and width < roomy.least_total(1) {
    narrow
  } else if desk.review.sizes.size > 5 {
    Widths { ..roomy, size: narrow.size }
  } else {
    roomy
  }

  live least_width = @widths.least_total(desk.review.sizes.size)

  live columns = [
    data_table.column("number", "Line", sortable: false, width: @widths.number),
    data_table.column("text", "Instruction", sortable: false, cell_class: "wrap"),
  ]
    + List.filled_by(desk.review.sizes.size, size => {
      data_table.column(
        "{size_prefix}{size}",
        desk.review.sizes[size],
        width: @widths.size,
        numeric: true,
        cell_class: if @has_markers { "with-sections" } else { "count-only" },
        has_data: false,
      )
    })

  live table = data_table.table(@entries, entry => "{entry.number}", @columns, is_paged: false)

  <section
    class="counts sheet"
    class.narrow-columns={@widths == narrow}
    style.--least-width="{@least_width}px"
  >
    <header>
      <p class="muted">
        "The stitches that each line uses → makes. “86 of 89” is a row that uses 86 when it has 89."
        if @has_markers {
          " “Marker” is a row that misses one. Below each count are the stitches between markers, in the order of the line that placed the first. “8 ×10” is ten sections of 8."
        }
      </p>
      <data_table.Search table={@table} label="Find a line"/>
    </header>
    if @room is some(width) and width < @least_width {
      <p class="more-sizes">
        if desk.review.sizes.size > 1 {
          "Scroll sideways for more sizes"
        } else {
          "Scroll sideways for the counts"
        }
        <Icon name={icons.move_horizontal}/>
      </p>
    }
    <data_table.Table
      table={@table}
      label="Counts"
      empty="There are no rows to count."
      cards={false}
      style.max-height="75vh"
      style.margin-inline="0"
      style.padding-inline="0"
      on.mount={measure(element)}
    >
      view cell(entry, field) {
        if field.strip_prefix(size_prefix)?.to_int() is some(index)
            and Size.of(index) is some(size) {
          <Count size={size} line={entry.number - 1}/>
          <Sections size={size} line={entry.number - 1}/>
        } else if field == "text" {
          <span class="line-text">
            if not entry.section.is_empty() { <strong>{entry.section}</strong> }
            {entry.text}
          </span>
          if is_vouched(entry.number - 1) {
            <small class="verdict">"Your verdict: count stays the same"</small>
          }
        } else {
          <span class="line-number">{entry.number}</span>
        }
      }
    </data_table.Table>
  </section>
}

// The section that a line is the first instruction of, or "" if it's not the first.
fn opened_section(line: Size) -> Text {
  section = desk.review.lines[line].section
  above = desk.review.pattern.instructions[..line].find_last_where(it => it is not :note)
    else return section
  if desk.review.lines[above].section == section { "" } else { section }
}

fn is_vouched(line: Size) -> Bool { desk.review.lines.get(line)?.vouch is some(:given) }

view Count(size: Size, line: Size) {
  status = (desk.review.statuses.get(size) else return).get(line) else return
  brief = overview.brief_count(desk.review, size, line)

  if overview.spot_for(desk.review, size, line) is some(spot) {
    finding = overview.finding(desk.review, size, line)
    <button
      class="plain count {status_class(status)}"
      aria-label="Line {line + 1} in size {desk.review.sizes[size]}: {finding}"
      data-tip={finding}
      on.click={desk.choose(spot)}
    >
      {brief}
    </button>
  } else {
    <span
      class="count"
      class.vouched={is_vouched(line)}
      class.corrected={overview.is_corrected(desk.review, size, line)}
    >
      {brief}
    </span>
  }
}

// A line has four sections, or two if they're wide, so that a raglan's or a crown's stay in step.
view Sections(size: Size, line: Size) {
  if size >= desk.review.sizes.size or line >= desk.review.lines.size { return }

  sections = overview.sections(desk.review, size, line)

  if sections.is_empty() { return }

  groups = sections.chunks(if sections.all(section => section.size <= 2) { 4 } else { 2 }).list()

  <span class="sections">
    for i, group in groups key i {
      <span>
        {group.join(" | ")}{if i == groups.size - 1 { "" } else { " | " }}
      </span>
    }
  </span>
}
