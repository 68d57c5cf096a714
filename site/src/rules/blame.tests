import ../reading/manuscript

// A first fault is "F", and one in doubt is "F?". One that follows has the line that it follows.
fn roles(lines: [Str]) -> Text {
  pattern = manuscript.read(lines, []).pattern
  assign(pattern, 0, pattern.check(0))
    .map(role => match role {
      :clear => "."
      :first(none) => "F"
      :first(some(_)) => "F?"
      :follows(origin) => "{origin}"
    })
    .join(" ")
}

const rib = "K2, *p2, k2; rep from *"

test "a wrong cast-on is one fault, however many rows it spoils" {
  expect roles(["CO 83", rib, rib, "Knit", "kfb, k to end (83 sts)"]) == ". F 1 . 1"
}

test "totals that were added on from a wrong one follow from it" {
  expect roles(["CO 10", "kfb, k to end (12 sts)", "k12", "kfb, k to end (13 sts)"]) == ". F 1 1"
}

test "a total that's wrong by itself doesn't take the blame for a later slip" {
  expect roles(["CO 10", "Knit (12 sts)", "Knit (10 sts)", "Knit (12 sts)"]) == ". F . F"
}

test "a repeat that's worked too few times explains the totals below it" {
  expect roles(["CO 80", "[k8, m1] 9 times", "Knit (90 sts)", "*k5, p5; rep from *"]) == ". F 1 1"
}

test "a second slip is a fault of its own, and the first still explains what it can" {
  expect roles(["CO 83", rib, "Knit (82 sts)", "Knit (50 sts)", "Knit (82 sts)"]) == ". F 1 F? 1"
}

test "a fault doesn't reach into the next piece" {
  expect roles(["CO 83", rib, "Sleeve", "CO 83", rib]) == ". F . . F"
}

const misfit = "K2, m1, k to last 3 sts, m1, k2"

test "a repeat that fails on the row that doesn't fit follows from it, however it names the row" {
  repeat = each(
    "Rep Row 1 twice",
    "Rep last 2 rows twice",
    "Row 3: As Row 1",
    "Rep Rows 1-2 until 30 sts rem",
  )
  expect roles(["CO 20", "Row 1: {misfit}", "Row 2: Purl", repeat]) == ". F . 1"
}

test "a repeat follows from a row that no repair can mend" {
  expect roles(["CO 20", "k20", "Row 1: k50, p60", "Rep Row 1 twice"]) == ". . F 2"
}

test "a repeat of a repeat follows from whichever of them is the first fault" {
  expect roles(["CO 20", "Row 1: {misfit}", "Row 2: As Row 1", "Rep Row 2 twice"]) == ". F 1 1"
  expect roles(["CO 10", "Row 1: k2tog, k8", "Row 2: As Row 1", "Rep Row 2 twice"]) == ". . F 2"
}

test "of two rows that don't fit, a repeat follows from the one that it fails on" {
  both = ["CO 20", "Row 1: {misfit}", "Row 2: {misfit}"]
  expect roles(both + ["Rep Rows 1-2 twice", "Rep Row 2 twice"]) == ". F F 1 2"
}

test "a repeat that fails on another row is a fault of its own" {
  expect roles(["CO 20", "Row 1: k20", "Row 2: {misfit}", "Rep Rows 1-2 twice"]) == ". . F F"
}

test "a repeat that no repair to its row clears is a fault of its own" {
  expect roles(["CO 20", "Row 1: kfb, k to end (22 sts)", "Rep Row 1 twice (40 sts)"]) == ". F F?"
}

test "a row that's written out again isn't a repeat" {
  expect roles(["CO 20", "Row 1: {misfit}", "Row 2: {misfit}"]) == ". F F"
}

test "a repeat follows from the latest row that had its number" {
  expect roles(["CO 20", "Row 1: {misfit}", "Row 1: {misfit}", "Rep Row 1 twice"]) == ". F F 2"
}

test "what a repeat's own total explains, or puts in doubt, is put down to the row's fault" {
  lines = ["CO 20", "Row 1: {misfit} (22 sts)", "Rep Row 1 twice (40 sts)", "k40", "k70"]
  expect roles(lines) == ". F 1 1 F?"
  pattern = manuscript.read(lines.map(line => line[..]), []).pattern
  expect assign(pattern, 0, pattern.check(0))[4] == :first(1)
}

test "a repair takes in the mismatches after a repeat that it clears, and no others" {
  (row, repeat) = ("Row 1: [K4, m1] 3 times, k to end (44 sts)", "Rep Row 1 twice")
  expect roles(["CO 40", row, "{repeat} (52 sts)", "k60", "k52"]) == ". F 1 F? 1"
  expect roles(["CO 40", row, repeat, "k52"]) == ". F . F?"
}

test "a marker that was placed wrongly, or never, is one fault however many rows miss it" {
  rows: List<Str> = [
    "Row 2: P3, sm, p22, sm, p5",
    "Row 3: K5, sm, k22, sm, k3",
    "Row 4: P9, sm, p21",
  ]
  expect roles(["CO 30", "Row 1: K5, pm, k22, pm, k3"] + rows) == ". . . . F"
  expect roles(["CO 30", "Row 1: K6, pm, k21, pm, k3"] + rows) == ". . F 2 F?"
  expect roles(["CO 30", "Row 1: Knit"] + rows) == ". . F 2 F?"
}

test "rows that were worked out from a wrong number between markers follow from it" {
  dec = "Rnd 2: K to 2 sts before m, k2tog, sm, k to end (28 sts)"
  expect roles(["CO 10, pm, CO 20", dec, "K8, sm, k20", "K to m, sm, k20 (28 sts)"]) == ". F 1 1"
  ribbed = "*K2, p2; rep from * to m, sm, k to end"
  expect roles(["CO 11, pm, CO 20", "Rnd 1: {ribbed}", ribbed, "K12, sm, k to end"]) == ". F 1 1"
}

test "a wrong cast-on is one fault in a crown too" {
  dec = "*K to 2 sts before m, k2tog, sm; rep from * around (8 sts dec'd)"
  expect roles(["CO 66", "Rnd 1: *K8, pm; rep from *", dec, "{dec} (48 sts)"]) == ". F 1 1"
}

test "a repeat that misses the same marker follows from its row" {
  row = "Rnd 1: K to m, sm, k to m, sm, k to m, k2"
  expect roles(["CO 10, pm, CO 20", row, "Rep Rnd 1 twice", row]) == ". F 1 F"
}
