import ../reading/manuscript

// A first fault is "F", and one in doubt is "F?". One that follows has the line that it follows.
fn roles(lines: [Str]) -> Text {
  pattern = manuscript.read(lines, []).pattern
  assign(pattern, 0, pattern.check(0))
    .map(role => match role {
      :clear => "."
      :first(none) => "F"
      :first(some(_)) => "F?"
      :follows(origin) => "{origin}"
    })
    .join(" ")
}

const rib = "K2, *p2, k2; rep from *"

test "a wrong cast-on is one fault, however many rows it spoils" {
  expect roles(["CO 83", rib, rib, "Knit", "kfb, k to end (83 sts)"]) == ". F 1 . 1"
}

test "totals that were added on from a wrong one follow from it" {
  expect roles(["CO 10", "kfb, k to end (12 sts)", "k12", "kfb, k to end (13 sts)"]) == ". F 1 1"
}

test "a total that's wrong by itself doesn't take the blame for a later slip" {
  expect roles(["CO 10", "Knit (12 sts)", "Knit (10 sts)", "Knit (12 sts)"]) == ". F . F"
}

test "a repeat that's worked too few times explains the totals below it" {
  expect roles(["CO 80", "[k8, m1] 9 times", "Knit (90 sts)", "*k5, p5; rep from *"]) == ". F 1 1"
}

test "a second slip is a fault of its own, and the first still explains what it can" {
  expect roles(["CO 83", rib, "Knit (82 sts)", "Knit (50 sts)", "Knit (82 sts)"]) == ". F 1 F? 1"
}

test "a fault doesn't reach into the next piece" {
  expect roles(["CO 83", rib, "", "CO 83", rib]) == ". F . . F"
}
