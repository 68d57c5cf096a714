import ../tests/helpers/counting { ends, followed }

const flat = "Cast on 30 sts.\nRow 1 (RS): K5, pm, k25.\n"

test "flat rows meet the markers from each end in turn, and they're shown in the first's order" {
  expect followed(flat + "Row 2: P2tog, p23, sm, p5.\nRow 3: K5, sm, k24.")
    == ["30", "5|25", "5|24", "5|24"]
  expect ends(flat + "Row 2: P5, sm, p25.") == "!"
  expect ends("CO 30\nRow 1: Knit\nRow 2: P5, pm, p25\nRow 3: K25, sm, k5") == "5|25"
}

test "rounds meet them in the same order, and a new count has none" {
  round = "CO 30\nRnd 1: K5, pm, k25\n"
  expect ends(round + "Rnd 2: K5, sm, k25, sm") == "5|25"
  expect ends(round + "Rnd 2: K25, sm, k5") == "!"
  expect ends(round + "# Sleeve\nCO 30\nRnd 1: K5, sm, k25") == "!"
}

test "rows that are only implied turn the work too" {
  right = "Next row: K5, sm, k25."
  for odd in ["Work 3 rows even.", "Purl.", "Rows 2-1000: Knit.", "Row 3: Knit.\nRow 4: Purl."] {
    expect (odd, ends("{flat}{odd}\n{right}")) == (odd, "5|25")
  }

  for even in ["Knit 4 rows.", "Change to CC.", "Rows 2-1001: Knit.", "Row 3: Knit."] {
    expect (even, ends("{flat}{even}\n{right}")) == (even, "!")
  }
}

test "a row is checked each time that it's repeated" {
  row = flat + "Row 3: K2, m1, k3, sm, k25.\nRow 5: K6, sm, k25.\n"
  expect ends(row + "Rep Row 5 every 4th row 3 times.") == "6|25"
  expect ends(row + "Rep Row 5 every RS row until it measures 9 cm.") == "6|25"
  expect ends(row + "Rep Row 5 every 3rd row twice.") == "!"
  expect ends(row + "Row 6: Purl.\nRep Row 5 twice.") == "!"
  expect ends(row + "Row 6: Purl.\nRep Row 5 until it measures 9 cm.") == "!"
  expect ends(row + "Rep Row 3 every RS row once.") == "!"
}

test "rows that keep the count are all worked if they move a marker" {
  drift = "CO 40\nRnd 1: K20, pm, k20\nRnd 2: K2tog, k to end, m1\n"
  expect ends(drift + "Rep Rnd 2 9 times") == "10|30"
  expect ends(drift + "Rep Rnd 2 until it measures 9 cm") == "40"
  expect ends(drift + "Rep Rnd 2 until it measures 9 cm\nK9, sm, k to end") == "?"

  // Flat, the marker goes back and forth.
  expect ends(flat + "Rows 2-1001: K2tog, k to end, m1") == "5|25"
  expect ends(flat + "Rows 2-1000: K2tog, k to end, m1") == "6|24"
}

test "shaping at the edges is followed on an unknown side if it comes out the same" {
  unknown = flat + "Work even until piece measures 10 cm.\n"
  expect ends(unknown + "Bind off 3 sts at beg of next 2 rows.") == "2|22"
  expect ends(unknown + "Dec 1 st at each end of every 4th row twice.") == "3|23"
  expect ends(unknown + "Bind off 3 sts at beg of next row.") == "27"
  expect ends(unknown + "Bind off 3 sts at beg of next row.\nNext row (WS): Purl.") == "2|25"
}

test "markers that are the same from both ends are followed in the order of the row" {
  even = "CO 30\nRow 1 (RS): K15, pm, k15.\nWork even for 9 cm.\nK2tog, k13, sm, k15.\n"
  expect followed(even + "P15, sm, p14.")[3..] == ["14|15", "14|15"]
  expect ends(even + "Next row (RS): K15, sm, k14.") == "15|14"
  expect ends(even + "Work even for 9 cm.\nNext row (RS): K15, sm, k14.") == "?"
}

test "once they're lost the count goes on, but a row that needs them is unchecked" {
  lost = each("Inc 1 st evenly.", "P24, p2tog, p4.", "Pm at underarm.")
  expect followed("{flat}{lost}\nK2, pm, k to end.\nK2, sm, k to end.\nKnit.")[4..] == ["?", "~"]
}

test "a row that doesn't add up is a mismatch, even if it works across its marker" {
  expect ends(flat + "Row 2: P24, p2tog, sm, p5.") == "!"
  expect ends(flat + "Row 2: P24, p2tog, sm, p4.") == "?"
}

test "a row for all WS rows has to find its markers wherever one is implied" {
  dec = "K2tog, k to m, sm, k to end."
  for label in ["Row 2 and all WS rows", "Rows 2, 4 and 6", "WS rows"] {
    fixed = "{flat}{label}: P to last 5 sts, sm, p5.\nRow 3: {dec}\n"
    expect (label, followed("{fixed}Row 5: Knit.")[3..]) == (label, ["4|25", "!"])
    expect ends("{flat}{label}: P25, sm, p to end.\nRow 3: {dec}\nRow 5: {dec}") == "3|25"
  }

  fixed = "{flat}Row 2 and all WS rows: P to last 5 sts, sm, p5.\nRow 3: {dec}\n"
  expect ends("{fixed}Row 4: Purl.\nRow 5: Knit.") == "4|25"
  expect ends("{fixed}Rep Row 3 every RS row once.") == "!"
  expect ends("{flat}Row 2 and all WS rows: P5, pm, p to end.") == "?"
}

test "a row that's listed under an earlier label is worked before whatever follows the last" {
  right = "K5, sm, k25."
  for label in ["Row 2 and all WS rows", "Rows 2, 4 and 6"] {
    rows = "{flat}{label}: Purl.\nRow 3: {right}\nRow 5: {right}\n"
    for repeat in ["Rep Rows 3-6 twice.", "Next 4 rows: Rep Rows 3-6."] {
      expect (label, repeat, ends(rows + repeat)) == (label, repeat, "5|25")
    }
  }

  listed = "{flat}Rows 2, 4 and 6: Purl.\nRow 3: {right}\nRow 5: {right}\n"
  expect ends("{listed}Next row: {right}") == "5|25"
  expect ends("{listed}Next row: Knit.\nNext row: {right}") == "!"
}
