// Lays out a faulty row's stitches for drawing, and the sum that they make.
import ../reading/writer
import ../rules/markers
import ../rules/rows { Row, Stretch }
import ./marker_wording
import ./review { Review }

// A `spare` stitch is on the needle but isn't accounted for, and a `missing` one is the reverse.
pub type Tone = dark | pale | spare | missing

// Stitches that are drawn together, such as one repeat.
pub data Bundle { tone: Tone, count: Int }

pub data Entry { tone: Tone, label: Text, sum: Text }

pub data Picture { caption: Text, bundles: List<Bundle> = [], legend: List<Entry> = [] }

// A row that doesn't fit is drawn on the stitches that it starts with, and one with a wrong total
// on those that it makes.
pub fn picture(review: Review, size: Size, line: Size) -> Picture? {
  (:work(work), :counted(outcome)) =
    (review.pattern.instructions[line], review.checks[size][line]) else return none
  printed = match try outcome.mismatch {
    :misfit(pass) => {
      worked = outcome.passes[pass]
      if worked.snag is some(snag) { return between_markers(snag.places, worked.available) }
      var drawn = Picture { caption: "The stitches that the row uses" }
      drawn.add_row(review, size, work.row_at(pass), worked.stretches, stretch => stretch.uses)
      drawn.add_gap(:spare, "Left over", worked.available - worked.uses())
      drawn.recolor_last(:missing, "Not on the needle", worked.uses() - worked.available)
      return drawn
    }
    :total(total, _) => total
    :change(change, _) => outcome.available + change
  }

  var drawn = Picture { caption: "The stitches that it leaves" }
  if outcome.passes is [only] and only.stretches.all(stretch => stretch.makes >= 0) {
    drawn.add_row(review, size, work.rows[0], only.stretches, stretch => stretch.makes)
  } else {
    drawn.add_gap(:dark, "On the needle", outcome.after)
  }

  drawn.add_gap(:missing, "Printed but not made", printed - outcome.after)
  drawn.recolor_last(:spare, "Of those, more than is printed", outcome.after - max(printed, 0))
  drawn
}

fn between_markers(places: [Int], count: Int) -> Picture {
  sections = markers.sections_of(places, count)
  Picture {
    caption: "The stitches as the row meets them",
    bundles: List.filled_by(sections.size, i => Bundle {
      tone: if i % 2 == 0 { :dark } else { :pale },
      count: sections[i],
    }),
    legend: [
      Entry { tone: :dark, label: "Between the markers", sum: marker_wording.sections(sections) },
    ],
  }
}

fn Picture.add_row(
  edit self,
  review: Review,
  size: Size,
  row: Row,
  stretches: [Stretch],
  width_of: fn(Stretch) -> Int,
) {
  for i, stretch in stretches {
    (width, times) = (width_of(stretch), stretch.times)
    if width * times <= 0 { continue }
    tone: Tone = if @legend.size % 2 == 0 { :pale } else { :dark }
    span = row.parts[i].span
    words = writer.for_size(review.lines[span.line].text, span, review.pattern, size)
    is_repeat = width > 1 and times > 1
    sum = if is_repeat { "{times} × {width} = {times * width}" } else { "{times * width}" }
    @legend.push(Entry { tone, label: if words.is_empty() { "The rest" } else { words }, sum })
    if is_repeat {
      @bundles.grow_by(times, Bundle { tone, count: width })
    } else {
      @bundles.push(Bundle { tone, count: times * width })
    }
  }
}

fn Picture.add_gap(edit self, tone: Tone, label: Str, count: Int) {
  if count <= 0 { return }
  @bundles.push(Bundle { tone, count })
  @legend.push(Entry { tone, label, sum: "{count}" })
}

// Gives the last `count` stitches another tone.
fn Picture.recolor_last(edit self, tone: Tone, label: Str, count: Int) {
  var left = count
  while left > 0 and @bundles.pop() is some(last) {
    if last.count > left { @bundles.push(Bundle { ..last, count: last.count - left }) }
    left -= last.count
  }

  @add_gap(tone, label, count)
}
