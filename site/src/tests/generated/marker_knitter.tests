// Generates patterns with markers as text, and compares what the page finds with a knitter who has
// the stitches and markers on her needles, and moves them one at a time. She shares no code with
// the page.
import ../../reading/manuscript

type Few = Int where 1 <= it <= 4
type Before = Int where 0 <= it <= 2
type Width = Int where 1 <= it <= 9

type Move =
  | knit(Few)
  | k2tog
  | m1
  | kfb
  | bind_off(Few)
  | pm
  | sm
  | rm
  | to_marker(Before)
  | pairs_to_marker

// Few rows of random moves could be worked, so most phrases are those that designers write.
type Phrase =
  | any_move(Move)
  | slip_next
  | remove_next
  | decrease
  | increase
  | shift
  | decrease_without_sm
  | increase_without_sm

type Phrases = List<Phrase> where 1 <= it.size <= 2
type Group = once(Phrase) | times(Phrases, Few) | to_end(Phrases)
data Row { groups: List<Group>, removes: Bool } where 1 <= groups.size <= 2

type Line =
  | row(Row)
  | repeated(Row, every: Few, times: Width)
  | even(Few)
  | dec_each_end
  | cast_on_at_start(Few)

data Sample { is_round: Bool, sections: List<Width>, lines: List<Line> }
  where 1 <= sections.size <= 4 and 1 <= lines.size <= 3

fn Phrase.moves(self) -> List<Move> {
  match self {
    :any_move(move) => [move]
    :slip_next => [:to_marker(0), :sm]
    :remove_next => [:to_marker(0), :rm]
    :decrease => [:to_marker(2), :k2tog, :sm]
    :increase => [:to_marker(0), :m1, :sm, :m1]
    :shift => [:to_marker(1), :pm, :knit(1), :rm]
    :decrease_without_sm => [:to_marker(2), :k2tog]
    :increase_without_sm => [:to_marker(0), :m1]
  }
}

fn Move.text(self) -> Text {
  match self {
    :knit(count) => "k{count}"
    :bind_off(count) => "bind off {count} sts"
    :to_marker(0) => "k to m"
    :to_marker(count) => "k to {count} sts before m"
    :pairs_to_marker => "[k1, p1] to m"
    :k2tog => "k2tog"
    :m1 => "m1"
    :kfb => "kfb"
    :pm => "pm"
    :sm => "sm"
    :rm => "rm"
  }
}

fn Row.has_sm_or_rm(self) -> Bool { @text().contains("sm") or @text().contains("rm") }

fn text_of(phrases: [Phrase]) -> Text {
  phrases.flat_map(phrase => phrase.moves()).map(move => move.text()).join(", ")
}

fn Row.text(self) -> Text {
  groups = @groups.map(group => match group {
    :once(phrase) => text_of([phrase])
    :times(phrases, times) => "[{text_of(phrases)}] {times} times"
    :to_end(phrases) => "*{text_of(phrases)}; rep from * to end"
  })

  "{groups.join(", ")}, k to end{if @removes { ", removing markers" } else { "" }}."
}

fn cast_on_text(sections: [Width]) -> Text {
  "{sections.map(count => "cast on {count} sts").join(", pm, ")}."
}

// Each of the sample's lines is one entry, though a repeated row takes two lines of text.
fn Sample.texts(self) -> List<Text> {
  word = if @is_round { "rnd" } else { "row" }
  [cast_on_text(@sections)] + @lines.map(line => match line {
    :row(row) => "Next {word}: {row.text()}"
    :repeated(row, every, times) =>
      "Next {word}: {row.text()}\nRep last {word} every {every} {word}s {times} more times."
    :even(count) => "Work {count} {word}s even."
    :dec_each_end => "Dec 1 st at each end of next {word}."
    :cast_on_at_start(count) => "Cast on {count} sts at beg of next {word}."
  })
}

type Thing = stitch | marker | new_marker | round_end

// `across` is for a stitch that's worked across a marker, after which she can't say where it is.
// She stops at a row that's `too_long` to work a stitch at a time, as when each row triples the
// count.
type Trouble = stuck | across | endless | too_long

// The left needle's tip is its first item. `is_turned` if she faces away from the first marker's
// row.
data Knitter {
  is_round: Bool,
  left: List<Thing> = [],
  right: List<Thing> = [],
  is_turned: Bool = false,
  removes: Bool = false,
  has_begun: Bool = false,
  is_binding_off: Bool = false,
  has_gone_across: Bool = false,
  // Whether a "to m" has gone to the first marker that's still on the left needle.
  has_gone_to_next: Bool = false,
  // Whether a "to m" in this row could have meant the marker at the tip or the one beyond.
  has_had_choice: Bool = false,
}

fn Knitter.stitches_left(self) -> Int { @left.count(thing => thing is :stitch) }

fn Knitter.is_at_marker(self) -> Bool { @left.first() is some(:marker | :round_end) }

fn Knitter.lift_marker(edit self) -> Thing {
  @has_gone_to_next = false
  @left.remove(0)
}

fn Knitter.work(edit self, uses: Int, makes: Int) {
  for nth in 0..uses {
    while @left.first() is some(:marker) {
      _ = @lift_marker()
      if @removes or (makes == 0 and @is_binding_off) { continue }
      if nth > 0 { @has_gone_across = true }
      @right.push(:marker)
    }

    if @left.first() is not some(:stitch) { fail Trouble.stuck }
    _ = @left.remove(0)
    @has_begun = true
  }

  @right.grow_by(makes, :stitch)
  @is_binding_off = makes == 0
}

fn Knitter.to_next_marker(self) -> Int {
  if @has_gone_across { fail Trouble.across }
  @left.find_where(thing => thing is not :stitch) else fail Trouble.stuck
}

// She doesn't go to a marker again once she's at it.
fn Knitter.set_out(edit self) {
  if @is_at_marker() and @has_gone_to_next {
    marker = @lift_marker()
    if not @removes { @right.push(marker) }
  } else if @is_at_marker() and @left[1..].any(thing => thing is not :stitch) {
    @has_had_choice = true
  }

  @has_gone_to_next = true
}

fn Knitter.take_marker(edit self, is_slipped: Bool) {
  if @has_gone_across { fail Trouble.across }
  found: Thing = if @is_at_marker() {
    @lift_marker()
  } else if @is_round and not @has_begun {
    @has_begun = true
    :round_end
  } else {
    fail Trouble.stuck
  }

  if not is_slipped { return }
  if found is :round_end and @right.find(:round_end) is some(at) {
    if @right[..at].has(:stitch) { return }
    _ = @right.remove(at)
  }

  @right.push(found)
}

fn Knitter.make(edit self, move: Move) {
  match move {
    :knit(count) => for _ in 0..count { @work(1, 1) }
    :bind_off(count) => for _ in 0..count { @work(1, 0) }
    :k2tog => @work(2, 1)
    :m1 => @work(0, 1)
    :kfb => @work(1, 2)
    :pm => @right.push(:new_marker)
    :sm => @take_marker(is_slipped: true)
    :rm => @take_marker(is_slipped: false)
    :to_marker(before) => {
      @set_out()
      if @to_next_marker() < before { fail Trouble.stuck }
      while @to_next_marker() > before { @work(1, 1) }
    }
    :pairs_to_marker => {
      @set_out()
      count = @to_next_marker()
      if count == 0 or count % 2 == 1 { fail Trouble.stuck }
      for _ in 0..count { @work(1, 1) }
    }
  }
}

fn Knitter.say(edit self, phrases: [Phrase]) {
  for move in phrases.flat_map(phrase => phrase.moves()) { @make(move) }
}

fn Knitter.knit(edit self, row: Row) {
  @removes = row.removes
  for group in row.groups {
    match group {
      :once(phrase) => @say([phrase])
      :times(phrases, times) => for _ in 0..times { @say(phrases) }
      :to_end(phrases) => loop {
        before = (@left.size, @has_gone_to_next)
        @say(phrases)
        has_no_stitch = phrases.all(phrase => phrase is :any_move(:m1 | :pm | :sm | :rm))
        if has_no_stitch or (@left.size, @has_gone_to_next) == before { fail Trouble.endless }
        if @stitches_left() == 0 { break }
      }
    }
  }

  @finish()
}

// Knits what's left, and makes ready for the next row.
fn Knitter.finish(edit self) {
  if @right.size > 1000 { fail Trouble.too_long }
  while @stitches_left() > 0 { @work(1, 1) }
  var things = @right + @left.filter(thing => thing is :marker and not @removes)
  if things.find(:round_end) is some(at) { things = things[at + 1..] + things[..at] }
  if @is_round {
    (first, last) =
      (things.find(:stitch) else 0, things.find_last_where(it => it is :stitch) else 0)
    things = things[..first].filter(it => it is :marker)
      + things[first..last]
      + things[last..].filter(it => it is not :new_marker)
  }

  things = if things.has(:stitch) {
    things.map(it => if it is :stitch { it } else { :marker })
  } else {
    []
  }

  is_turned = not @is_round and not @is_turned and things.has(:marker)
  left = if @is_round { things + [:round_end] } else { things.reversed() }
  self = Knitter { is_round: @is_round, left, is_turned, has_gone_across: @has_gone_across }
}

fn Knitter.follow(edit self, line: Line) {
  match line {
    :row(row) => @knit(row)
    :repeated(row, every, times) => {
      @knit(row)
      for _ in 0..times {
        for _ in 1..every { @finish() }
        if @has_gone_across { fail Trouble.across }
        @knit(row)
      }
    }
    :even(count) => for _ in 0..count { @finish() }
    :dec_each_end => {
      @work(2, 1)
      while @stitches_left() > 2 { @work(1, 1) }
      @work(2, 1)
      @finish()
    }
    :cast_on_at_start(count) => {
      @work(0, count)
      @finish()
    }
  }

  if @has_gone_across { fail Trouble.across }
}

fn Knitter.sections(self) -> List<Int> {
  if not @left.has(:marker) { return [] }
  var counts: List<Int> = [0]
  for thing in if @is_turned { @left.reversed() } else { @left } {
    if thing is :stitch { counts[counts.size - 1] += 1 }
    if thing is :marker { counts.push(0) }
  }

  counts
}

fn cast_on(sections: [Width], is_round: Bool) -> Knitter {
  var knitter = Knitter { is_round }
  for i, count in sections {
    if i > 0 { knitter.right.push(:marker) }
    knitter.right.grow_by(count, :stitch)
  }

  knitter.finish()
  knitter
}

fn compare(sample: Sample) {
  texts = sample.texts()
  checks = manuscript.read(texts.join("\n").lines(), []).pattern.check(0)
  var knitter = cast_on(sample.sections, sample.is_round), at = 1
  for i, line in sample.lines {
    own = checks[at..at + texts[i + 1].lines().size]
    at += own.size
    needle = own[own.size - 1].needle()
    sections = needle.map(left => left.markers?.sections(left.count) else [])
    _ = knitter.follow(line) catch trouble {
      is_passed = own.all(check => check.is_sound())
      match trouble {
        :too_long => {}
        :stuck | :endless => expect not is_passed
        :across => expect not is_passed or sections == [] or line is :repeated(_, _, _)
      }

      if trouble is :stuck and not knitter.has_gone_across and line is :row(row) {
        if knitter.has_had_choice and not row.has_sm_or_rm() {
          expect own[0] is :unchecked(_)
        } else {
          expect own[0].mismatch() is not none or "{line}".contains("to_end")
        }
      }

      return
    }

    expect own.all(check => check.is_sound())
    expect needle?.count == knitter.stitches_left() and sections == knitter.sections()
    if knitter.stitches_left() == 0 { return }
  }
}

test "a line passes just when the knitter finds its markers, and leaves them where she does" (
  sample: Sample,
) {
  compare(sample)
}

const moves: List<Move> = [
  :knit(2), :k2tog, :m1, :kfb, :bind_off(3), :pm, :sm, :rm, :to_marker(1), :pairs_to_marker,
]

test "so does every pair of phrases, worked once or repeated" {
  set_time_limit(120s)
  usual: List<Phrase> = [
    :slip_next, :remove_next, :decrease, :increase, :shift, :decrease_without_sm,
    :increase_without_sm,
  ]
  phrases = usual + moves.map(move => Phrase.any_move(move))
  is_round = each(false, true)
  layouts: List<List<Width>> = [[4, 8], [2, 2, 6, 6]]
  sections = layouts[each(0, 1)]
  for first in phrases {
    for second in phrases {
      pair: Phrases = [first, second]
      shapes: List<List<Group>> = [
        [:once(first), :once(second)],
        [:times(pair, 2)],
        [:to_end(pair)],
      ]
      for groups in shapes {
        row = Row { groups, removes: false }
        compare(Sample { is_round, sections, lines: [:row(row), :repeated(row, 2, 5)] })
      }
    }
  }
}

// These rows don't end with "k to end", so they can leave stitches over.
test "a row that she can't finish is unchecked just if she had a choice, and it has no sm or rm" {
  set_time_limit(120s)
  choices: List<Move> = [
    :knit(2), :knit(4), :to_marker(0), :to_marker(2), :pairs_to_marker, :sm, :rm,
  ]
  layouts: List<List<Width>> = [[2, 4, 2], [4, 4]]
  (is_round, sections) = (each(false, true), layouts[each(0, 1)])
  for code in 0..choices.size.pow(4) {
    row = List.filled_by(4, i => choices[code / choices.size.pow(i) % choices.size])
    var knitter = cast_on(sections, is_round)
    fits = {
      for move in row { knitter.make(move) }
      knitter.stitches_left() == 0
    } catch _ {
      false
    }

    is_unclear = not fits and knitter.has_had_choice and not row.any(move => move is :sm | :rm)
    text = "Next {if is_round { "rnd" } else { "row" }}: {row.map(move => move.text()).join(", ")}."
    check = manuscript.read([cast_on_text(sections)[..], text], []).pattern.check(0)[1]
    expect (text, check.is_sound(), check is :unchecked(_)) == (text, fits, is_unclear)
  }
}
