// What's known between rows about a piece's markers, and which way the next row meets them.
import ./rows { Amount, Count, Row }

pub type Side = right | wrong

pub fn Side.other(self) -> Side {
  if self is :right { :wrong } else { :right }
}

// Something that a line says or implies between the rows that it spells out.
pub type Cue =
  // So many plain rows, or an unknown number of them.
  | rows(Amount)
  | some_rows
  | next_is(Side)
  // The next row's number, and whether that leaves out some after the last.
  | numbered(number: Int, skips: Bool)
  // The work changes from rows to rounds, or back.
  | new_way
  // A marker is placed where the page can't follow, as in "Pm at underarm".
  | stray_marker
  // Words that can't be read keep the count, but may move the markers.
  | unread_stitches
  // Plain rows are worked "removing markers".
  | no_markers

// A row such as "Row 2 and all WS rows", where it's worked again without being mentioned. It's
// written at `line`, and unless it has a side, it faces as the next row does or `is_other_side`.
pub data Implied { row: Row, line: Size, is_other_side: Bool }

// How a line's rows lie. The cues in `first` lead to its first round, if it has any, and those
// `between` to each of the others. If it `is_unordered`, rows may be implied between any two.
pub data Course {
  line: Size = 0,
  is_round: Bool = false,
  before: List<Cue> = [],
  first: List<Cue> = [],
  between: List<Cue> = [],
  after: List<Cue> = [],
  is_unordered: Bool = false,
  has_interval: Bool = false,
  // The rows that need markers among those that its number skips, and that its interval does.
  skipped: List<Implied> = [],
  spaced: List<Implied> = [],
}

// `unknown_side` is for shaping on a row that could have been worked from either end.
pub type Cause = straddled | spaced | to_length | unknown_side | stray | unread

// Where and why the markers' places stopped being known.
pub data Loss { line: Size, cause: Cause }

// One way that the work may lie. `places` is in the order of the line that placed the first, and
// the next row is on `side`, and meets them backward if it `is_reversed`.
pub data Layout { places: List<Int>, side: Side, is_reversed: Bool = false }

// There's a layout for each way that the text leaves open. After a `loss` they only have a side.
pub data Markers { layouts: List<Layout>, is_odd_row: Bool? = false, loss: Loss? = none }

// The stitches between two lines. It has no `markers` in a piece that mentions none.
pub data Needle { count: Int, markers: Markers? = none }

// The same needle with another count. The last section takes up the difference, as far as it can.
pub fn Needle.resized(self, count: Int) -> Needle {
  var markers = @markers else return Needle { count }
  for edit layout in markers.layouts {
    layout.places = layout.places.map(place => min(place, count))
  }

  Needle { count, markers }
}

// A cast-on lies as a row does, and is numbered 0.
pub fn cast_on(count: Int, places: [Int], course: Course, numbers: [Count]) -> Markers {
  sides: List<Side> = if course.is_round { [:right] } else { [:right, :wrong] }
  var markers = Markers { layouts: sides.map(side => Layout { places, side }) }
  markers.follow(course.before, course, numbers, count)
  markers.turn(course)
  markers.follow(course.after, course, numbers, count)
  markers
}

fn mirrored(places: [Int], count: Int) -> List<Int> {
  places.reversed().map(place => count - place)
}

// The places in the order that the next row meets them.
pub fn Layout.as_met(self, count: Int) -> List<Int> {
  if @is_reversed { mirrored(@places, count) } else { @places }
}

// With no markers left, the order is that of whichever row places the next.
pub fn Layout.left_by_row(self, places: [Int], count: Int) -> Layout {
  if @is_reversed and not places.is_empty() {
    return Layout { ..self, places: mirrored(places, count) }
  }

  Layout { places, side: @side }
}

fn Layout.turned(take self) -> Layout {
  Layout { ..self, side: @side.other(), is_reversed: not @is_reversed and not @places.is_empty() }
}

// Whether the next row meets the markers at the same places, however the work lies.
pub fn Markers.are_met_alike(self, count: Int) -> Bool {
  if @layouts.size == 1 { return true }
  first = @layouts[0].as_met(count)
  @layouts[1..].all(layout => layout.as_met(count) == first)
}

pub fn Markers.are_placed_alike(self) -> Bool {
  @layouts.all(layout => layout.places == @layouts[0].places)
}

pub fn Markers.has_any(self) -> Bool { @layouts.any(layout => not layout.places.is_empty()) }

// The stitches between the markers. It's empty if there are none, or their places aren't known.
pub fn Markers.sections(self, count: Int) -> List<Int> {
  if not @has_any() or not (@are_placed_alike() or @are_met_alike(count)) { return [] }
  sections_of(@layouts[0].places, count)
}

pub fn sections_of(places: [Int], count: Int) -> List<Int> {
  edges: List<Int> = [0] + places + [count]
  List.filled_by(places.size + 1, i => edges[i + 1] - edges[i])
}

pub fn Markers.set_layouts(edit self, layouts: [Layout]) {
  @layouts.clear()
  for layout in layouts {
    if not @layouts.has(layout) { @layouts.push(layout) }
  }
}

// An earlier loss stays the one to blame.
pub fn Markers.lose(edit self, loss: Loss) {
  first = @loss else loss
  @start_afresh()
  @loss = first
}

pub fn Markers.start_afresh(edit self) {
  @loss = none
  @set_layouts(@layouts.map(layout => Layout { places: [], side: layout.side }))
}

// Flat work turns after every row.
pub fn Markers.turn(edit self, course: Course) {
  if course.is_round { return }
  for edit layout in @layouts { layout = layout.turned() }
  @is_odd_row = @is_odd_row.map(is_odd => not is_odd)
}

pub fn Markers.follow(edit self, cues: [Cue], course: Course, numbers: [Count], count: Int) {
  for cue in cues {
    match cue {
      :rows(amount) => if amount.value(numbers) % 2 != 0 { @turn(course) }
      :some_rows => if not course.is_round { @allow_either_side(course.line) }
      :next_is(side) => if not @prefer(side) { @turn(course) }
      :numbered(number, skips) => {
        is_odd = number % 2 != 0
        if skips and @is_odd_row == some(not is_odd) { @turn(course) }
        @is_odd_row = is_odd
      }
      :new_way => @change_way(course, count)
      :stray_marker => @lose(Loss { line: course.line, cause: :stray })
      :unread_stitches => @lose(Loss { line: course.line, cause: :unread })
      :no_markers => @start_afresh()
    }
  }
}

// Keeps just the layouts that have this side next. Returns false, and keeps them all, if none has.
pub fn Markers.prefer(edit self, side: Side) -> ignorable Bool {
  if not @layouts.any(layout => layout.side == side) { return false }
  @layouts.retain(layout => layout.side == side)
  true
}

fn Markers.allow_either_side(edit self, line: Size) {
  if not @are_placed_alike() { @lose(Loss { line, cause: :unknown_side }) }
  @set_layouts(@layouts + @layouts.map(layout => layout.turned()))
  @is_odd_row = none
}

// The work may or may not be turned there, but rounds are on the right side. A marker at the edge
// of a row becomes the one at the end of the round.
fn Markers.change_way(edit self, course: Course, count: Int) {
  @allow_either_side(course.line)
  if not course.is_round { return }
  @prefer(:right)
  @set_layouts(@layouts.map(layout => {
    layout.left_by_row(layout.as_met(count).filter(place => 0 < place < count), count)
  }))
}
