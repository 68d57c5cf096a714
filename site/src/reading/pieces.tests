// When a cast-on starts a count of its own, and when it may be adding to the piece above it.
import ../tests/helpers/counting { counted }

const cast_ons: List<Str> = [
  "Cast on 80 sts.",
  "Row 1: CO 80",
  "Start with 80 sts.",
  "Cast on 80 sts with an i-cord.",
  "Cast on 80 sts. (80 sts)",
  "With a hook, cast on eighty stitches.",
  "Using a knitted cast on, make 80 sts.",
  "Pick up and knit sts evenly along the edge.",
  "Start with 80 sts from the holder.",
  "Cast on as for back.\nRow 1: Knit.",
]

const piece_lines: List<Str> = [
  "",
  "Knit.",
  "Row 2: MB",
  "Note: keep it loose.",
  "Armholes\nKnit.",
  "Bind off 3 sts at beg of next 2 rows.",
  "Bind off the left side only.",
]

// The marks of the last two lines.
fn last_two(text: Str) -> Text {
  marks = counted(text).words().list()
  marks[marks.size - 2..].join(" ")
}

test "from a piece's cast-on to its bind-off, only a heading lets another start a count" {
  above = each("", "CO 4\nBind off.\n\n", "Row 9: Knit.\n\n", "CO 4\n# Front\n")
  for cast_on in cast_ons {
    // A label makes this one a row of the piece that wasn't bound off.
    if above.contains("Front") and cast_on.starts_with("Row") { continue }
    for line in piece_lines {
      piece = "{above}{cast_on}\n{line}\n"
      for added in ["Cast on 8 sts.", "Pick up 8 sts along edge."] {
        for gap in ["", "\n", "\n\nNote: at the underarm.\n\n"] {
          text = "{piece}{gap}{added}\nKnit."
          expect (text, last_two(text)) == (text, "? ~")
        }

        for gap in ["Sleeve\n", "\n# Next\n\nNote: make two.\n\n", "Knit.\nBind off.\n\n"] {
          text = "{piece}{gap}{added}\nKnit."
          expect (text, last_two(text)) == (text, "8 8")
        }
      }
    }
  }
}

test "where nothing is cast on, a blank line is enough" {
  above = each("", "CO 4\nBind off.\n", "Cast on 4 sts with an i-cord.\nBind off.\n")
  for lines in [
    "Row 1: *K1, p1; rep from * to end.",
    "Row 1: MB\nRow 2: Purl.",
    "Use a stretchy cast on.\nRow 1: Knit.",
    "The hat is cast on at the brim, and has few stitches.",
    "Cast on loosely, so that it can stretch.",
  ] {
    text = "{above}{lines}\n\nCast on 8 sts.\nKnit."
    expect (text, last_two(text)) == (text, "8 8")
  }
}

test "so it is after a number of stitches is bound off, in each size where that's all of them" {
  bind_off = each("Bind off 20 sts.", "BO 10 sts at beg of next 2 rows.\nBreak yarn.")
  text = "CO 20 (24)\n{bind_off}\n\nCast on 8 sts.\nKnit."
  expect counted(text, 0).ends_with("0 - 8 8") and counted(text, 1).ends_with("- ? ~")
  expect last_two("CO 20\n{bind_off}\nCast on 8 sts.\nKnit.") == "? ~"
  expect last_two("CO 20\nMB\n{bind_off}\n\nCast on 8 sts.\nKnit.") == "? ~"
  expect last_two("CO 20\nPlace 20 sts on holder.\n\nCast on 8 sts.\nKnit.") == "? ~"
}

test "a few stitches that are cast on don't restart a count that was lost" {
  back = "Cast on 80 sts using the German twisted method.\nRow 1: Knit.\n"
  expect counted(back + "Cast on 4 sts.\nRow 2: Knit. (84 sts)") == "? ~ ? ~"
}

test "however a piece began, only a cast-on after a break starts another" {
  beginning = each(
    "CO 80",
    "Cast on 80 sts with an i-cord.",
    "Pick up 40 sts on the left and 40 on the right.",
    "Row 1: Knit.",
    "Row 1: MB",
    "Work as for back.\nKnit.",
    "CO 80\nMB",
  )
  for cast_on in ["Cast on 4 sts.", "Row 5: CO 4", "Pick up 4 sts."] {
    text = "{beginning}\n{cast_on}\nKnit. (4 sts)"
    expect (text, counted(text).ends_with(" 4")) == (text, false)
  }

  is_cast_on = beginning.contains("80") or beginning.starts_with("Pick up")
  expect counted("{beginning}\n\nCO 4\nKnit.").ends_with(if is_cast_on { "- ? ~" } else { "- 4 4" })
  expect counted("{beginning}\nSleeve\nCO 4\nKnit.").ends_with("- 4 4")

  // Prose that's taken for a row doesn't begin a piece.
  expect counted("Use a multiple of 4 sts.\nCO 4\nKnit.") == "? 4 4"
}

test "a cast-on that has a total isn't a row of the piece above it" {
  expect counted("CO 40\nKnit.\n\nSleeve\nCast on 20 sts. (20 sts)\nKnit. (20 sts)")
    == "40 40 - - ? ~"
}

test "a new piece reads the same whether or not the one above was bound off" {
  cast_on = each("CO 20", "With CC, cast on 20 sts", "Pick up and knit 20 sts")
  for ending in ["", ". (20 sts)", ": 20 sts", " – 21 sts", ". Join in the round. (20 sts)"] {
    sleeve = "\n\nSleeve\n{cast_on}{ending}\nKnit."
    expect (sleeve, counted("CO 40\nKnit.{sleeve}").cut('-').1)
      == (sleeve, counted("CO 40\nBind off.{sleeve}").cut('-').1)
  }
}
