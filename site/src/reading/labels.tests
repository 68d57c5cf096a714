import ../tests/helpers/counting { counted }

const rows: List<Str> = [
  "Kfb across row",
  "K2tog, k to end of round",
  "*K2, k2tog; rep from * to end of rnd",
  "Dec 1 st at each end of next row",
  "Dec at each end of next row",
  "Rep last row once",
  "Double each loop",
  "MB",
  "Work even",
]

test "a colon before a total means what brackets round it do" {
  row = rows[each(0..rows.size)]
  for label in ["", "Row 2. ", "Row 2 (WS) ", "Row 2: ", "Dec row: ", "Crown: "] {
    for total in [6, 7, 8, 16] {
      text = "CO 8\nKnit.\n{label}{row}"
      expect (text, counted("{text}: {total} sts")) == (text, counted("{text} ({total} sts)"))
    }
  }
}

test "a few unknown words and a total are unchecked outside a piece too" {
  expect counted("{each("", "Border: ")}Double each loop: 16 sts") == "?"
}

test "a count by itself is still checked" {
  label = each("Total", "Stitch count", "St count", "Row 5")
  expect counted("CO 8\n{label}: 8 sts\n{label}: 9 sts") == "8 8 8!"
}

test "a label that only names a row has it worked once" {
  label = each(
    "Row 3",
    "3rd row",
    "Row 3 (right side)",
    "Row 3 [RS]",
    "Row 3 (RS, dec row)",
    "Rnd 3 (CC1)",
    "Row 3 (eyelet row)",
    "Row 3 – buttonhole row",
    "Next row (decrease)",
    "Set-up rnd",
    "Ssk row",
    "Neck and armhole dec row (RS)",
    "Work the next row as follows",
    "Row 3 (with color B)",
  )
  expect (label, counted("CO 8\n{label}: k2tog, k to end")) == (label, "8 7")
}

test "one that says any more leaves its shaping unchecked" {
  label = each(
    "RS rows",
    "Following rnds",
    "Each RS row",
    "Every other row",
    "Row 1 and each foll row",
    "Row 1 and alternate rows",
    "Row 1 (dec at each end)",
    "Dec at each end of next row",
    "Row 1 (optional)",
    "Next 2 rows and every alt row",
    "Next row, then again",
  )
  expect (label, counted("CO 8\n{label}: k2tog, k to end")) == (label, "8 ?")
}

test "an instruction in front of a label leaves its line unchecked" {
  label = each(
    "Place sleeve sts on hold. Next rnd",
    "Kfb in each st. Next rnd",
    "Work Chart A, then next rnd",
    "Row 3 (dec both ends of row)",
  )
  for total in [80, 120] {
    text = "Cast on 120 sts.\n{label}: Knit. ({total} sts)\nNext rnd: Knit."
    expect (text, counted(text)) == (text, "120 ? ~")
  }
}

test "harmless words and a row's name don't" {
  text = """
    Cast on 40 sts.
    Change to larger needles. Next row: *K2, k2tog; rep from * to end. (30 sts)
    With WS facing, next row: P2tog, p to end. (29 sts)
    Row 3 (dec row): K2tog, k to end. (28 sts)
    Row 4 (buttonhole row): P2, yo, p2tog, p to end. (28 sts)
    """
  expect counted(text) == "40 30 29 28 28"
}
