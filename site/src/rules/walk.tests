import ../reading/manuscript

// Works a row on 30 stitches, and says where it leaves the markers or what went wrong.
fn worked(text: Str, places: [Int], is_round: Bool = false) -> Text {
  pattern = manuscript.read(["CO 30", text], []).pattern
  :work(work) = pattern.instructions[1] else return "unread"
  start = Start { count: 30, places, is_round }
  walked = walk(work.rows[0].steps, pattern.numbers[0], start) catch _ { return "endless" }
  if walked.is_in_doubt { return "can't tell" }
  if walked.miss is some(:not_there(action, taken, nearest)) {
    return "{action.name} at {taken}, not {nearest.map(place => "{place}") else "anywhere"}"
  }

  match walked.miss {
    some(:none_ahead(taken)) => return "none after {taken}"
    some(:too_few(needs, has)) => return "needs {needs}, has {has}"
    some(:uneven(width, room)) => return "{width} into {room}"
    else => {}
  }

  if walked.blur() is some(blur) { return blur.name }
  walked.places_after(30 - walked.taken + walked.right.count).map(place => "{place}").join(" ")
}

fn round(text: Str, places: [Int]) -> Text { worked(text, places, is_round: true) }

test "markers are placed, slipped and removed" {
  expect worked("K5, pm, k to last 5 sts, pm, k5", []) == "5 25"
  expect worked("K2tog, k3, sm, m1, k20, rm, k5", [5, 25]) == "4"
  expect worked("K5, pm, sm, k25", [5]) == "5 5"
}

test "a marker has to be just where it's slipped or removed, and serves once" {
  expect worked("K5, sm, k25", []) == "slip at 5, not anywhere"
  expect worked("K4, rm, k26", [5, 25]) == "remove at 4, not 5"
  expect worked("K6, sm, k24", [5, 25]) == "slip at 6, not 5"
  expect worked("K5, sm, sm, k25", [5, 25]) == "slip at 5, not 25"
  expect worked("K30, sm", []) == "slip at 30, not anywhere"
}

test "the end of a round always has one marker, which can be slipped at either end" {
  for row in ["*K10, pm; rep from * around", "*Pm, k10; rep from * around"] {
    expect round(row, []) == "10 20"
  }

  for row in ["Sm, k30", "K30, sm", "Sm, k30, sm", "Rm, k30", "K30, rm, pm"] {
    expect (row, round(row, [10])) == (row, "10")
  }

  expect round("Sm, sm, k30", [10]) == "slip at 0, not 10"
  expect round("K30, sm, sm", []) == "slip at 30, not anywhere"
}

test "an increase beyond the end of a round's marker is at the round's other end" {
  expect round("[K10, sm, m1] 3 times", [10, 20]) == "11 22"
  expect round("[M1, sm, k10] 3 times", [10, 20]) == "11 22"
}

test "an increase falls before a marker that isn't mentioned" {
  expect worked("K10, m1, k to end", [10]) == "11"
  expect worked("K10, kfb, k to end", [10]) == "10"
  expect worked("K10, (k1, yo, k1) in next st, k to end", [10, 11]) == "10 13"
  expect worked("*K2tog; rep from * to end", [10, 20]) == "5 10"
}

test "a marker inside stitches that are bound off or held is dropped, and one beside them isn't" {
  gone = each("bind off 10 sts", "place next 10 sts on holder", "BO 5, BO 5", "[BO 1] 10 times")
  expect worked("K10, {gone}, k10", [10, 15, 20]) == "10 10"
  expect worked("K10, BO 5, CO 2, BO 5, k10", [15]) == "12"
  expect worked("Bind off", [0, 15, 30]) == ""
}

test "shaping at a row's beginning or ends changes the stitches there" {
  expect worked("Dec 3 sts at each end", [4, 25]) == "1 22"
  expect worked("Inc 2 sts at each end", [4, 25]) == "6 27"
  expect worked("Bind off 3 sts at beg of next row", [2, 4, 25]) == "1 22"
  expect worked("Cast on 3 sts at beg of next row", [4]) == "7"
  expect worked("Dec 1 st at each end", [1]) == "straddled"
}

test "a stitch that takes from both sides of a marker loses them" {
  for stitch in ["k2tog", "sl1, k1, psso", "sl1, k2, psso", "sl1, k2tog, psso", "sl2, k1, p2sso"] {
    expect (stitch, worked("K9, {stitch}, k to end", [10])) == (stitch, "straddled")
    expect (stitch, worked("K10, {stitch}, k to end", [10])) == (stitch, "10")
  }

  expect worked("K8, sl1, k1, psso, k to end", [10]) == "9"
  expect worked("K9, k2tog, k9, sm, k10", [10, 20]) == "can't tell"
}

test "so does shaping that's spaced evenly, if there is any" {
  expect worked("Inc 4 sts evenly", [10]) == "spaced"
  expect worked("Inc 0 sts evenly", [10]) == "10"
  expect round("Dec 4 sts evenly", []) == ""
}

test "a row that never ends is given up" {
  expect worked("*pm, yo; rep from * to end", []) == "endless"
  expect worked("[[[pm] 9999 times] 9999 times] 9999 times, k30", []) == "endless"
}

test "a row goes to the next marker that hasn't been slipped or removed" {
  expect worked("K6, k to 2 sts before m, k2tog, k to end", [5, 20]) == "5 19"
  expect worked("K to m, pm, k to m, sm, k to m", [5]) == "none after 5"
  expect round("K to m, sm, k to 1 st before m, pm, k1", [5]) == "5 29"
  expect round("K to m, sm, k to m", []) == "none after 30"
}

test "it goes on from one that it has gone to, once no stitch is left before that" {
  expect worked("K to m, m1, k to m, m1, sm, k to m, rm, k to end", [5, 20, 25]) == "6 22"
  expect worked("K to m, m1, k to m, m1, sm, k to m, rm, k to end", [5, 20]) == "none after 20"
  expect worked("K to 2 sts before m, k2tog, k to 2 sts before m, pm", [5, 20]) == "4 17 19"
  expect worked("K to 3 sts before m, k2tog, k to m, m1, k to end", [5, 20]) == "5 20"
  expect worked("K to 3 sts before m, k2tog, k to 2 sts before m", [5, 20]) == "needs 2, has 1"
  expect round("K to m, k to m, k to m", [5]) == "none after 30"
}

test "it goes by one marker at a time, where two are together or one comes first" {
  expect worked("K to m, m1, k to m, m1, k to m, m1, k to end", [5, 5, 20]) == "6 7 23"
  expect round("*K to m, m1; rep from * around", [0, 20]) == "1 22"
}

test "the marker that it goes on from is slipped, removed or dropped with the stitches after it" {
  expect worked("K to m, *yo, k2tog; rep from * to m, k to end", [5, 25]) == "5 25"
  expect worked("K to m, *k2, p2; rep from * to m, k to end, removing markers", [5, 25]) == ""
  expect worked("K to m, slipping markers, k to m, removing markers, k to end", [5, 25]) == "25"
  expect worked("K to m, BO to m, k to end", [5, 25]) == "5 5"
  expect worked("BO to m, BO to m, k to end", [5, 25]) == "0"
}

test "there are several ways to say how far before it" {
  for way in [
    "to 2 sts before m",
    "to last 2 sts before the marker",
    "until 2 sts rem before next m",
  ] {
    expect (way, worked("K {way}, pm, k to end", [5])) == (way, "3 5")
  }

  expect worked("K to st before marker, pm, k to end", [5]) == "4 5"
  expect worked("Work in rib to the next marker, pm, work in rib to end", [5]) == "5 5"
  for named in ["K to marker A, k to end", "K5, pm B, k25", "K5, slip marker A, k25"] {
    expect (named, worked(named, [5])) == (named, "unread")
  }
}

test "a repeat has to end at its marker, inside another repeat too" {
  rib = each("*K2, k2tog; rep from * to m, sm", "[K2, k2tog] to m, sm")
  expect worked("{rib}, k to end", [8]) == "6"
  expect worked("{rib}, k to end", [11]) == "4 into 11"
  expect worked("{rib}, k to end", [3]) == "needs 4, has 3"
  expect worked("[{rib}] twice, k to end", [8, 20]) == "6 15"
  expect worked("[{rib}] twice, k to end", [8, 21]) == "4 into 13"
  expect worked("K2tog to m, k to end", [9]) == "2 into 9"
}

test "a repeat between markers takes each section as it finds it" {
  crown = "*K to 2 sts before m, k2tog, sm; rep from * around"
  expect round(crown, [2, 20]) == "1 18"
  expect round(crown, [2, 29]) == "needs 2, has 1"
  expect worked(crown, [2, 20]) == "none after 20"
  expect round("*K to m, sm, m1; rep from * around", [5, 5]) == "6 7"
  expect round("*K to m, m1; rep from * around", [5]) == "6"
  expect round("*K to 1 st before m, m1; rep from * around", [5]) == "endless"
}

test "shaping after other stitches needs a star to be repeated to a marker" {
  for row in ["K2, k2tog to m, k to end", "[K2, k2tog to m, sm] twice", "K2, p2 to m, k to end"] {
    expect (row, worked(row, [10, 20])) == (row, "unread")
  }
}
