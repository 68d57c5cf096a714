import ../reading/manuscript

// The repairs for a line, each as its target and its changes.
fn offered(text: Str, line: Size, size: Size = 0) -> List<Text> {
  repairs_for(manuscript.read(text.lines(), []).pattern, size, line).map(repair => {
    "{repair.target.name} {repair.edits.map(change => "{change.from}>{change.to}").join(" ")}"
  })
}

test "a cast-on that doesn't suit the rib is the first suspect" {
  rib = "CO 82 (91)\nRow 1: K2, *p2, k2; rep from *\nRow 2: P2, *k2, p2; rep from * (82 (90) sts)"
  expect offered(rib, 1, size: 1)[0] == "cast_on 91>90"
  expect offered(rib, 1, size: 0) == []
}

test "the rows below say which of two swapped digits was meant" {
  expect offered("CO 59\nRow 1: *k3, p2; rep from * (95 sts)", 1)[0] == "cast_on 59>95"
}

test "a repeat that's worked too few times is worked more" {
  expect offered("CO 80\nKnit. (80 sts)\n[k8, m1] 9 times (90 sts)", 2) == ["repeat 9>10"]
}

test "both edges can change together" {
  edges = "CO 23\nKnit. (23 sts)\n*k2, p2; rep from * to last 2 sts, k2"
  expect offered(edges, 2).has("other_stitches 2>3 2>3")
}

test "a total is only offered for a row that fits" {
  expect offered("CO 10\nKnit (10 sts)\nk2tog, k to end (8 sts)", 2) == ["total 8>9"]
  expect offered("CO 10\nKnit (10 sts)\nk2tog, k7 (8 sts)", 2) == ["other_stitches 7>8"]
  expect offered("CO 10\nk2tog, k to end (2 sts dec'd)", 1) == ["total 2>1"]
}

test "a wrong total can be carried through the totals that were added on from it" {
  chain =
    "CO 10\nKnit (10 sts)\nkfb, k to end (12 sts)\nPurl\nkfb, k to end (13 sts)\nKnit (20 sts)"
  expect offered(chain, 2) == ["total 12>11 13>12", "total 12>11"]
}

test "the cast-on isn't changed if that would spoil a row above" {
  expect offered("CO 10\nk2tog, k to end (8 sts)", 1).has("cast_on 10>9")
  expect not offered("CO 10\nk10\nk2tog, k to end (8 sts)", 2).has("cast_on 10>9")
}

test "a row between markers is repaired as any other is" {
  markers = "CO 40\nRnd 1: [K8, pm] 4 times, k8\n"
  raglan = "{markers}[k to m, sm, m1] 3 times, k to end (44 sts)"
  expect offered(raglan, 2) == ["total 44>43", "repeat 3>4"]
  expect offered("{markers}*K to 3 sts before m, k2tog, sm; rep from * around", 2) == ["repeat 3>2"]
  expect offered("{markers}K to 5 sts before m, k2tog, sm, k to end", 2) == ["other_stitches 5>2"]
}

test "a number can move as far as it is from its marker" {
  expect offered("CO 90\nRnd 1: K60, pm, k30\nK20, sm, k to end", 2) == ["other_stitches 20>60"]
}

test "a repair says which lines it clears and which it upsets" {
  text = "CO 11\n*k2, p2; rep from *\nKnit (12 sts)\nk11"
  best = repairs_for(manuscript.read(text.lines(), []).pattern, 0, 1)
    .first_where(it => it.edits[0].to == 12)
  expect best?.clears == [1, 2] and best?.upsets == [3]
}

const some_rows: List<Str> = [
  "Knit",
  "Knit (12 sts)",
  "*k2, p2; rep from *",
  "*k1, k2tog; rep from *",
  "kfb, k to end (13 sts)",
  "Note: block it",
  "MB",
]

test "no cast-on is passed over that a full count would allow" {
  lines: List<Str> = ["CO 11", some_rows[each(0..7)], some_rows[each(0..7)], some_rows[each(0..5)]]
  pattern = manuscript.read(lines, []).pattern
  checks = pattern.check(0)
  :counted(outcome) = checks[3] else return
  for guess in guesses.to_cast_on(pattern, 0, 3, outcome) {
    expect may_mend(pattern, 0, 3, checks, guess.edits)
      == (judge(pattern, 0, 3, checks, guess) is not none)
  }
}
