// Reads the stitches of one row, such as "k2, *p2, k2; rep from * to end".
import ../rules/rows { Amount, Extent, Kind, Part, Row, Span, Step, Stitch, Term, one }
import ./cursor { Cursor, Problem }
import ./glossary { Definition }
import ./passing { Removal }
import ./vocabulary { single_row_word, sts }

const deepest_bracket = 6
const no_beginning = "It doesn’t show where the repeat begins."

pub const to_the_end = Extent.until(Amount {}, 0)

// Words that say how a stitch is worked, and don't change what it uses or makes.
const manners: List<Str> = [
  "tbl|wyif|wyib|kwise|pwise|knitwise|purlwise|loosely|even",
  "through the? back loop|loops",
  "with yarn in|at front|back",
  "in established? rib|ribbing|patt|pattern",
  "as set|established",
  "with|in|using mc|cc|a|b|c|cc1|cc2",
]

const in_one = "all? in|into the? next|same|first|last st|stitch"
const in_each = "all? in|into each|every {sts}"

const ends: List<Str> = [
  "to the? end of the? {single_row_word}",
  "to the? end",
  "across|around the? {single_row_word}?",
]

// A stitch or a group, before the words that say how often it's worked. A `bare` one, such as
// "knit", needs those words, and a `counted` one, such as "k2", can't have them.
type Form = bare | counted | whole | bracketed | starred
data Item { terms: List<Term>, steps: List<Step>, form: Form }

data Reader {
  cursor: Cursor,
  definitions: [Definition],
  removals: [Removal],
  has_met_removal: Bool = false,
}

// Reads all that's left of the cursor's tokens.
pub fn read_row(cursor: Cursor, definitions: [Definition]) -> Row {
  read_row_removing(cursor, definitions, []).0
}

// Also says whether a removal covers any of it. The steps can't show that if it's only an "sm".
pub fn read_row_removing(
  cursor: Cursor,
  definitions: [Definition],
  removals: [Removal],
) -> (Row, Bool) {
  var reader = Reader { cursor, definitions, removals }
  (parts, steps) = reader.parts()
  (Row(parts, steps), reader.has_met_removal)
}

// Whether the terms are just one knit, purl or the like, which fits any count.
pub fn is_plain(terms: [Term]) -> Bool { terms == [Term { uses: 1, makes: 1 }] }

// The rest of a row, where a line leaves that unsaid. Its span is empty.
pub fn plain_to_end(line: Size) -> Part {
  Part {
    span: Span { line, start: 0, end: 0 },
    terms: [Term { uses: 1, makes: 1 }],
    extent: to_the_end,
  }
}

pub fn plain_stitches(extent: Extent) -> Step { :stitches(Stitch { uses: one, makes: 1 }, extent) }

// Whether each part makes as many stitches as it uses, whatever the size.
pub fn keeps_count(row: Row) -> Bool { row.parts.all(part => are_balanced(part.terms)) }

fn are_balanced(terms: [Term]) -> Bool {
  terms.all(term => {
    alike = terms.filter(other => other.factors == term.factors)
    alike.sum(other => other.uses) == alike.sum(other => other.makes)
  })
}

// A part that only moves a marker has none.
fn has_stitches(terms: [Term]) -> Bool { terms.any(term => term.uses != 0 or term.makes != 0) }

// After other stitches, as in "k6, k2tog around", a repeat of this may begin at either.
fn is_bare_shaping(item: Item) -> Bool { item.form is :whole and not are_balanced(item.terms) }

// There's a step for each part.
fn Reader.parts(edit self) -> (List<Part>, List<Step>) {
  var parts = List<Part>(), steps = List<Step>()
  loop {
    @cursor.skip_separators()
    if @cursor.is_done() { return (parts, steps) }
    if @cursor.sees("turn|w") {
      if not parts.any(part => part.extent is :until(leave, _) and leave == Amount {}) {
        fail @cursor.unclear("It looks like a short row, and those aren’t counted.")
      }

      if @cursor.eat("turn work?") { continue }
    }

    if @cursor.sees("rep|repeat") { fail @cursor.unclear(no_beginning) }
    start = @cursor.at
    item = @item(0)
    if is_bare_shaping(item)
        and parts.any(part => has_stitches(part.terms))
        and @far_end(1) is not none {
      fail @cursor.unclear(no_beginning, from: start)
    }

    extent = @extent(item, start, is_first: parts.is_empty())
    parts.push(Part { span: @cursor.span_from(start), terms: item.terms, extent })
    steps.push(worked_for(item.steps, extent))
  }
}

fn worked_for(steps: [Step], extent: Extent) -> Step {
  if steps is [only] and extent == :times(one) { return only }
  if steps is [:stitches(stitch, :times(times))] and times == one {
    return :stitches(stitch, extent)
  }

  :repeat(steps, extent)
}

fn Reader.extent(edit self, item: Item, start: Size, is_first: Bool) -> Extent fails Problem {
  // In "k6, k2tog, rep to end", the repeat may begin at either stitch.
  shows_beginning = item.form is :bracketed or (item.form is :whole and is_first)
  if shows_beginning and @cursor.sees(",? rep|repeat to|across|around|#") {
    @cursor.eat(",? rep|repeat")
  }

  if @stated_extent(item.form) is some(extent) {
    if item.form is not :counted { return extent }
    fail @cursor.unclear(no_beginning, from: start)
  }

  match item.form {
    :counted | :whole | :bracketed => :times(one)
    :bare if is_first and @cursor.is_done() => to_the_end
    :starred if @cursor.is_done() => :until(Amount {}, 1)
    :bare => fail @cursor.unclear("It doesn’t say how many stitches.", from: start)
    :starred => fail @cursor.unclear("It doesn’t say where the repeat ends.", from: start)
  }
}

fn Reader.stated_extent(edit self, form: Form) -> Extent? {
  least: Size = if form is :bare { 0 } else { 1 }
  if form is :starred and @cursor.sees(in_each) { return none }
  if @cursor.eat_any([in_each, "all rem? remaining? {sts}", "rem|remaining {sts}"]) {
    @skip_manners()
    return @far_end(least) else Extent.until(Amount {}, least)
  }

  if @far_end(least) is some(extent) { return extent }
  :times(try @times(form))
}

fn Reader.far_end(edit self, least: Size) -> Extent? {
  if @cursor.sees("across|around to") { @cursor.at += 1 }
  if @way_to_marker() is some(leave) { return :to_marker(leave, least) }
  if @cursor.eat_any(ends) { return :until(Amount {}, least) }
  if @cursor.eat("to|until the? last|final st|stitch") { return :until(one, least) }
  for phrase in ["to|until the? last|final # {sts}?", "until # {sts} rem|remain|remains"] {
    if @cursor.amount_in(phrase) is some(leave) { return :until(leave, least) }
  }

  none
}

// The words after a star count the repeats that follow the first, unless they say "in all".
fn Reader.times(edit self, form: Form) -> Amount? {
  repeats = try read_repeats(edit @cursor)
  is_extra = repeats.wording is :more or (repeats.wording is :plain and form is :starred)
  Amount { figure: repeats.figure, plus: if is_extra { 1 } else { 0 } }
}

pub type Wording = plain | more | in_all
pub data Repeats { figure: Size, wording: Wording }

// Reads "3 times", "3 more times", "a total of 3 times" and the like.
pub fn read_repeats(edit cursor: Cursor) -> Repeats? {
  times = "times|time|x"
  ways: List<(Text, Wording)> = [
    ("a? further? another? # more {times}", :more),
    ("# {times} more", :more),
    ("a? further|another # {times}", :more),
    ("for? a total of # {times}", :in_all),
    ("# {times} in? all|total|altogether", :in_all),
    ("# {times}", :plain),
    ("x #", :plain),
  ]
  for (phrase, wording) in ways {
    if cursor.figure_in(phrase) is some(figure) { return Repeats { figure, wording } }
  }

  none
}

// Reads "to m" or "to 2 sts before m", and returns how many stitches that leaves.
fn Reader.way_to_marker(edit self) -> Amount? {
  marker = "the? next? m|marker"
  if @cursor.eat("to before? {marker}") { return Amount {} }
  if @cursor.eat("to|until the? last? st|stitch before {marker}") { return one }
  @cursor.amount_in("to|until the? last? # {sts}? rem|remain|remains? before {marker}")
}

fn Reader.item(edit self, depth: Int) -> Item fails Problem {
  if depth > deepest_bracket { fail @cursor.unclear("Its brackets go too deep.") }
  start = @cursor.at
  if @cursor.sees("*") and (depth == 0 or @cursor.has("m|marker")) {
    @cursor.at += 1
    group = @group("*|rep|repeat", start, depth)
    @cursor.eat("* ,|;|.?")

    // In "*k2, p2* 5 times", the stars are just brackets.
    if not @cursor.eat("rep|repeat") and @cursor.sees("#|x") { return group }

    @cursor.eat_any(["from * to *", "from *", "between * and? *?"])
    return Item { ..group, form: :starred }
  }

  if not @cursor.eat("(|[|\{") { return @as_passing(@stitch(), start) }
  group = @group(")|]|}", start, depth)
  @cursor.at += 1
  if not (@eat_in_one_stitch() or @cursor.sees(in_each)) { return group }
  @as_passing(in_one_stitch(group), start)
}

// `start` is the stitch's first token.
fn Reader.as_passing(edit self, take item: Item, start: Size) -> Item {
  if not @removals.any(removal => removal.from <= start < removal.to) { return item }
  @has_met_removal = true
  Item { ..item, steps: item.steps.map(passing.removing) }
}

fn Reader.eat_in_one_stitch(edit self) -> Bool {
  var ahead = copy @cursor
  if ahead.eat("all? in|into the?") and ahead.plain_number() == 1 and ahead.eat("st|stitch") {
    @cursor.at = ahead.at
    return true
  }

  @cursor.eat(in_one)
}

// Everything is made as usual, but only one stitch is used.
fn in_one_stitch(group: Item) -> Item {
  taking = Step.stitches(Stitch { uses: one, makes: 0 }, :times(one))
  Item {
    terms: group.terms.map(term => Term { ..term, uses: 0 }) + [Term { uses: 1, makes: 0 }],
    steps: [taking] + group.steps.map(using_none),
    form: :whole,
  }
}

fn using_none(step: Step) -> Step {
  match step {
    :stitches(stitch, extent) => :stitches(Stitch { ..stitch, uses: Amount {} }, extent)
    :marker(_) => step
    :repeat(steps, extent) => :repeat(steps.map(using_none), extent)
  }
}

// Reads up to `closer`, and leaves that for the caller.
fn Reader.group(edit self, closer: Str, opened_at: Size, depth: Int) -> Item fails Problem {
  var terms = List<Term>(), steps = List<Step>()
  loop {
    @cursor.skip_separators()
    if @cursor.sees(closer) { return Item { terms, steps, form: :bracketed } }
    if @cursor.is_done() {
      fail @cursor.unclear("This repeat is never closed.", from: opened_at)
    }

    start = @cursor.at
    item = @item(depth + 1)
    extent = @extent(item, start, is_first: false)
    times = match extent {
      :times(amount) => amount
      :until(_, _) =>
        fail @cursor.unclear("One repeat runs to the end from inside another.", from: start)
      :to_marker(_, _) if is_bare_shaping(item) and has_stitches(terms) =>
        fail @cursor.unclear(no_beginning, from: start)
      // Only the markers can say how often, so such a row is counted by its steps.
      :to_marker(_, _) => Amount {}
    }

    terms.extend(item.terms.map(term => Term { ..term, factors: term.factors + [times] }))
    steps.push(worked_for(item.steps, extent))
  }
}

fn Reader.stitch(edit self) -> Item {
  start = @cursor.at
  item = @named_stitch() else fail @unknown()
  @skip_manners()
  is_shared = @cursor.sees("all in|into") or @cursor.sees("in|into the? same|#")
  if @eat_in_one_stitch() and (is_shared or item.form is not :whole) {
    fail @cursor.unclear("It needs brackets round all that goes into that one stitch.", from: start)
  }

  @skip_manners()
  item
}

fn Reader.named_stitch(edit self) -> Item? {
  // The longest name goes first, so that "c4" doesn't hide "c4 left".
  for definition in @definitions.sorted_by(definition => -definition.name.size) {
    if @cursor.eat(definition.name) { return whole(definition.uses, definition.makes) }
  }

  for (action, phrases) in glossary.marker_actions {
    if @cursor.eat_any(phrases) {
      return Item { terms: [Term { uses: 0, makes: 0 }], steps: [:marker(action)], form: :whole }
    }
  }

  for stitch in glossary.stitches {
    if stitch.phrases.any(phrase => @cursor.eat(phrase)) { return whole(stitch.uses, stitch.makes) }
  }

  if @cursor.sees("k|knit|p|purl # {sts}? tog|together|togtbl") { return @together() }
  if @cursor.amount_in(
    "place|put|slip|sl|transfer next? # {sts} on|onto|to a? st? stitch? holder|hold|waste|scrap yarn?"
  ) is some(count) {
    return counted(whole(1, 0), count)
  }

  is_slipped = @cursor.sees("sl|slip")
  for stitch in glossary.counted_stitches {
    if not stitch.phrases.any(phrase => @cursor.eat(phrase)) { continue }
    single = whole(stitch.uses, stitch.makes, is_slipped)
    @skip_manners()
    count = @cursor.amount_in("the? next? # {sts}?") else return Item { ..single, form: :bare }
    return counted(single, count)
  }

  none
}

// The 2 in "k2tog" is part of the stitch's name, so it's never a number to repair.
fn Reader.together(edit self) -> Item {
  @cursor.at += 1
  uses = @cursor.plain_number() else fail @cursor.unclear("A decrease differs between sizes.")
  @cursor.eat("{sts}? tog|together|togtbl")
  whole(uses, 1)
}

fn whole(uses: Int, makes: Int, is_slipped: Bool = false) -> Item {
  kind: Kind = if is_slipped { :slipped } else if uses > 0 and makes == 0 { :gone } else { :worked }
  stitch = Stitch { uses: Amount { plus: uses }, makes, kind }
  Item { terms: [Term { uses, makes }], steps: [:stitches(stitch, :times(one))], form: :whole }
}

fn counted(single: Item, count: Amount) -> Item {
  Item {
    terms: single.terms.map(term => Term { ..term, factors: [count] }),
    steps: [worked_for(single.steps, :times(count))],
    form: :counted,
  }
}

fn Reader.skip_manners(edit self) {
  while @cursor.eat_any(manners) {}
}

// Takes the words up to the next mark or figure, which may be the name of a stitch.
fn Reader.unknown(edit self) -> Problem {
  start = @cursor.at
  var words = List<Text>()
  while @cursor.tokens.get(@cursor.at) is some(token) and token.is_word() {
    if not words.is_empty() and token.text is "k" | "p" | "to" | "rep" | "across" | "around" {
      break
    }

    words.push(token.text)
    @cursor.at += 1
  }

  if words.is_empty() {
    return @cursor.unclear("The page doesn’t know what to make of this.")
  }

  Problem { reason: :unknown_words(words.join(" ")), span: @cursor.span_from(start) }
}
