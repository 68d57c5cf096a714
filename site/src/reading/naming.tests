// Whatever comes before a row's colon is read, known to be harmless, or leaves the row unchecked.
import ../tests/helpers/counting { counted, ends }

// Each of these changes the count, or may.
const instructions: List<Str> = [
  "Place sleeve sts on hold",
  "Put thumb on hold",
  "Hold sleeves",
  "Kfb in each st",
  "Double each loop",
  "Work Chart A",
  "Work dec row",
  "Work as for back",
  "Dec both ends",
  "Dec each end",
  "Inc neck edge",
  "Bind off the underarms",
  "Unzip the provisional edge",
  "Repeat the last row",
  "Reverse shaping",
]

// "…" is where the instruction goes.
const placings: List<Str> = [
  "…",
  "…. Next rnd",
  "…; next rnd",
  "…, then next rnd",
  "… and next row",
  "… – next row (RS)",
  "… on next row",
  "… of row",
  "…. Dec row",
  "…. Eyelet rnd",
  "…. Row 3",
  "Change to larger needles. …. Next row",
  "…. Change to larger needles. Next row",
  "With RS facing, …, next row",
  "Row 3 (…)",
  "Row 3 (… of row)",
  "Row 3 (… this row)",
  "Row 3 (…) (dec row)",
  "Next rnd, …",
  "Dec row. …. WS row",
]

test "no row is counted with an instruction anywhere before its colon" {
  instruction = instructions[each(0..instructions.size)]
  for placing in placings {
    label = placing.replace("…", instruction)

    // That's a way to name the row.
    if label == "Work dec row" { continue }
    for row in ["Knit.", "K2tog, k to end."] {
      expect (label, counted("CO 40\n{label}: {row}\nKnit.")) == (label, "40 ? ~")
    }
  }
}

const harmless: List<Str> = [
  "Change to larger needles",
  "Change to 4.5 mm needles",
  "Break yarn. Join CC",
  "With CC",
  "Continue in rib",
  "Continue in rib, ending with a WS row",
  "Continue in rib, ending with a RS row",
  "Place marker A",
]

test "harmless words before a label do what they would on a line of their own" {
  words = harmless[each(0..harmless.size)]
  above = "CO 30\nRow 1 (RS): K5, pm, k25.\nRow 2: P2tog, p to end.\n"
  for row in ["K2tog, k to end.", "K5, sm, k to end."] {
    // By itself, "With CC" may be a heading.
    apart = ends("{above}{if words == "With CC" { "" } else { words }}\nNext row: {row}")
    for joint in [". Next", ", then next"] {
      text = "{above}{words}{joint} row: {row}"
      expect (text, ends(text).replace("~", "?")) == (text, apart.replace("~", "?"))
    }
  }
}

test "a repeat of the last rows can reach back past them, unless they're rows too" {
  for (words, last) in [("Change to CC", "28"), ("Continue in rib", "?")] {
    expect ends("CO 30\nRow 1: K2tog, k to end.\n{words}. Next row: Purl.\nRep last 2 rows once.")
      == last
  }
}

test "a row or its section may have any name" {
  label = each(
    "Bobble row",
    "Drop stitch rnd",
    "Cast-on row",
    "Chart A row",
    "Dec. row",
    "Next rnd (dec. rnd)",
    "Next (dec) row",
    "Next dec row (RS)",
    "Dec row (next RS row)",
    "Row 3 (RS) (cable crossing row)",
    "Row 3 (neck dec)",
    "Row 3 (inc and dec)",
    "(RS) Next row",
    "• Next row",
    "On the next row",
    "Work dec row as follows",
    "Next row, work as follows",
    "With CC, work the next row as follows",
    "With RS of work facing, next row",
    "In MC, next row",
    "Shape armholes. Next row",
    "Crown – dec rnd",
    "Top of sleeve dec row",
    "Crown",
    "Scalloped edging",
    "Shape top of sleeve",
    "With CC",
  )
  expect (label, counted("CO 8\n{label}: k2tog, k to end")) == (label, "8 7")
}
