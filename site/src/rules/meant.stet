// Where a designer may have thought that the markers were, when a line shows that they aren't.
import ./guesses
import ./markers { Needle }
import ./rows { Count }
import ./tracker { Snag }
import ./work { Outcome, Work }

// With more markers than this, no guess is made about just one of them.
const most_tried = 12

// The needle with another count, and the difference in any one section or shared among them all.
pub fn regrown(needle: Needle, count: Int) -> List<Needle> {
  (places, gap) = (places_of(needle), count - needle.count)
  if places.is_empty() { return [] }
  var found = List<Needle>()
  if gap % (places.size + 1) == 0 and each_grown(needle, gap / (places.size + 1)) is some(shared) {
    found.push(shared)
  }

  if places.size > most_tried { return found }
  for from in 0..places.size {
    moved = places[..from] + places[from..].map(place => place + gap)
    if with_places(needle, moved, count) is some(grown) { found.push(grown) }
  }

  found
}

fn each_grown(needle: Needle, gap: Int) -> Needle? {
  places = places_of(needle)
  moved = List.filled_by(places.size, i => places[i] + (i + 1) * gap)
  with_places(needle, moved, needle.count + (places.size + 1) * gap)
}

// What a row that doesn't fit may have been meant to start from, by how far out it is.
pub fn starts(work: Work, numbers: [Count], start: Needle, outcome: Outcome) -> List<Needle> {
  if start.markers is none { return [] }
  places = places_of(start)
  var found = List<Needle>()
  for gap in guesses.gaps(outcome).flat_map(gap => [gap, -gap]).filter(gap => gap != 0) {
    found.extend(regrown(start, start.count + gap))
    if each_grown(start, gap) is some(needle) { found.push(needle) }
    if places.size > most_tried { continue }
    for at, place in places {
      moved = places[..at] + [place + gap] + places[at + 1..]
      if with_places(start, moved, start.count) is some(needle) { found.push(needle) }
    }
  }

  found + [false, true].filter_map(is_mirrored => with_missing(work, numbers, start, is_mirrored))
}

// Adds a marker wherever the row slips or removes one that isn't there.
fn with_missing(work: Work, numbers: [Count], start: Needle, is_mirrored: Bool) -> Needle? {
  var needle = copy start
  for _ in 0..most_tried {
    outcome = try work.outcome(numbers, needle)
    some(Snag { miss: :not_there(_, taken, _), .. }) = outcome.passes.first()?.snag else break
    place = if is_mirrored { needle.count - taken } else { taken }
    needle = try with_places(needle, (places_of(needle) + [place]).sorted(), needle.count)
  }

  if needle == start { none } else { needle }
}

fn places_of(needle: Needle) -> List<Int> {
  markers = needle.markers else return []
  if markers.are_placed_alike() { markers.layouts[0].places } else { [] }
}

// Returns none if no needle could have them so.
fn with_places(needle: Needle, places: [Int], count: Int) -> Needle? {
  var known = try needle.markers
  if known.loss is not none or not known.are_placed_alike() { return none }
  if markers.sections_of(places, count).any(section => section < 0) { return none }
  for edit layout in known.layouts { layout.places = places }
  Needle { count, markers: known }
}
