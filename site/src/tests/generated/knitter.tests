// Generates patterns as text, and compares what the page finds with a knitter who works them a
// stitch at a time. The knitter shares no code with the page.
import ../../reading/manuscript
import ../../reading/writer
import ../../rules/blame
import ../../rules/repairs

type Few = Int where 1 <= it <= 4
type CastOn = Int where 4 <= it <= 24
type Graded = shared(Few) | each_size(Few, Few, Few)
type Stitch = knit(Graded) | k2tog | yarn_over | kfb | cdd

type Step =
  | once(Stitch)
  | bracket(Stitch, Graded, Graded)
  | star_to_last(Stitch, Graded, Graded)
  | star_to_end(Stitch, Graded)
  | knit_to_end

data Row { steps: List<Step>, total: (CastOn, CastOn, CastOn)? } where 1 <= steps.size <= 3
data Sample { cast_on: (CastOn, CastOn, CastOn), rows: List<Row> } where rows.size <= 4

fn Graded.text(self) -> Text {
  match self {
    :shared(n) => "{n}"
    :each_size(a, b, c) => "{a} ({b}, {c})"
  }
}

fn Graded.in_size(self, size: Size) -> Int {
  match self {
    :shared(n) => n
    :each_size(a, b, c) => [a, b, c][size]
  }
}

fn Stitch.text(self) -> Text {
  match self {
    :knit(count) => "k{count.text()}"
    :k2tog => "k2tog"
    :yarn_over => "yo"
    :kfb => "kfb"
    :cdd => "cdd"
  }
}

fn Step.text(self) -> Text {
  match self {
    :once(stitch) => stitch.text()
    :bracket(stitch, purls, times) => "[{stitch.text()}, p{purls.text()}] {times.text()} times"
    :star_to_last(stitch, purls, last) => {
      "*{stitch.text()}, p{purls.text()}; rep from * to last {last.text()} sts"
    }
    :star_to_end(stitch, purls) => "*{stitch.text()}, p{purls.text()}; rep from * to end"
    :knit_to_end => "k to end"
  }
}

fn Sample.lines(self) -> List<Text> {
  var lines: List<Text> = ["CO {@cast_on.0} ({@cast_on.1}, {@cast_on.2}) sts"]
  for i, row in @rows {
    total = if row.total is some((a, b, c)) { " ({a} ({b}, {c}) sts)" } else { "" }
    lines.push("Row {i + 1}: {row.steps.map(step => step.text()).join(", ")}.{total}")
  }

  lines
}

// The stitches on each needle. The knitter is stuck once the left needle can't give what's asked.
data Needles { left: Int, right: Int = 0, is_stuck: Bool = false }

fn Needles.move(edit self, taken: Int, made: Int) {
  if @left < taken { @is_stuck = true }
  @left -= taken
  @right += made
}

fn Needles.work(edit self, stitch: Stitch, size: Size) {
  match stitch {
    :knit(count) => for _ in 0..count.in_size(size) { @move(1, 1) }
    :k2tog => @move(2, 1)
    :yarn_over => @move(0, 1)
    :kfb => @move(1, 2)
    :cdd => @move(3, 1)
  }
}

fn Needles.repeat(edit self, stitch: Stitch, purls: Graded, leave: Int, size: Size) {
  loop {
    @work(stitch, size)
    @work(:knit(purls), size)
    if @left <= leave { break }
  }

  if @left != leave { @is_stuck = true }
}

// The count after the row, if it can be knitted and leaves nothing over.
fn knit(row: Row, available: Int, size: Size) -> Int? {
  var needles = Needles { left: available }
  for step in row.steps {
    match step {
      :once(stitch) => needles.work(stitch, size)
      :bracket(stitch, purls, times) => for _ in 0..times.in_size(size) {
        needles.work(stitch, size)
        needles.work(:knit(purls), size)
      }
      :star_to_last(stitch, purls, last) => needles.repeat(stitch, purls, last.in_size(size), size)
      :star_to_end(stitch, purls) => needles.repeat(stitch, purls, 0, size)
      :knit_to_end => while needles.left > 0 { needles.move(1, 1) }
    }
  }

  if needles.is_stuck or needles.left != 0 { none } else { needles.right }
}

fn read(lines: [Text]) -> manuscript.Manuscript { manuscript.read(lines.map(line => line[..]), []) }

test "the first fault is where the knitter first comes unstuck" (sample: Sample) {
  size = each(0..3)
  pattern = read(sample.lines()).pattern
  checks = pattern.check(size)
  roles = blame.assign(pattern, size, checks)
  var count: Int = [sample.cast_on.0, sample.cast_on.1, sample.cast_on.2][size]
  for i, row in sample.rows {
    made = knit(row, count, size)
    expect (made is none) == (checks[i + 1].mismatch() is some(:misfit(_)))
    if made is none or (row.total is some((a, b, c)) and made != [a, b, c][size]) {
      expect roles[i + 1] == :first(none)
      return
    }

    expect roles[i + 1] == :clear and checks[i + 1].after() == made
    count = made else return
  }
}

test "a repair, written out and read again, fits its row and leaves the other sizes alone" (
  sample: Sample,
) {
  set_time_limit(120s)
  size = each(0..3)
  lines = sample.lines()
  before = read(lines).pattern
  for line in 0..lines.size {
    for repair in repairs.repairs_for(before, size, line) {
      var fixed = copy before
      fixed.fix(size, repair.edits)
      after =
        read(List.filled_by(lines.size, at => writer.write_line(lines[at], at, fixed))).pattern
      expect after.numbers == fixed.numbers
      expect after.check(size)[line] is :counted(outcome)
        and outcome.passes.all(pass => pass.is_exact())
      for other in 0..3 {
        if other != size { expect after.check(other) == before.check(other) }
      }
    }
  }
}
