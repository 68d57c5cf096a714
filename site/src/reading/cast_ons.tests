import ../tests/helpers/counting { counted, ends }
import ./manuscript

test ends {
  "Cast on 20 sts, pm, cast on 10 sts."          => "20|10"
  "With MC, CO 5. Place a marker. CO 6, pm, and CO another 7 sts. Pm and join." => "5|6|7"
  "Pick up and knit 8 sts along neck, pm, pick up and knit 9 sts along sleeve." => "8|9"
  "Cast on 20 sts, pm, cast on 10 more sts, pm." => "20|10"
  "Cast on 20 sts, pm."                          => "20"
  "Cast on 20 sts, cast on 10 sts."              => "?"
  "Cast on 20 sts, pm A, cast on 10 sts."        => "?"
  "Cast on 20 sts, pm, pm, cast on 10 sts."      => "?"
  "Cast on 20 sts, pm, cast on 10 sts. (30 sts)" => "?"
  "CO 8\nCast on 20 sts, pm, cast on 10 sts."    => "?"
}

test "flat work turns after a cast-on with markers" {
  expect ends("CO 20, pm, CO 10\nRow 1: K10, sm, k20") == "20|10"
  expect ends("CO 20, pm, CO 10\nRow 1: K20, sm, k10") == "!"
  expect ends("CO 20, pm, CO 10\nWork in rib for 5 cm.\nRnd 1: K20, sm, k10") == "20|10"
  expect ends("With RS facing, pick up 20, pm, pick up 10\nNext row (RS): K20, sm, k10") == "20|10"
}

test "a size may have no stitches on one side of a round's marker" {
  text = "Sizes: S (M)\nCO 0 (4), pm, CO 10. Join in the round."
  expect ends(text, 0) == "10" and ends(text, 1) == "4|10"
}

test "“Begin with 4 rounds” casts nothing on" {
  line = each("Begin with 4 rounds in garter stitch.", "Begin with 2 inches of ribbing.")
  text = "Cast on 80 sts.\nRnd 1: *K2, p2; rep from * around.\nBody\n{line}\nRnd 2: Knit. (80 sts)"
  expect counted(text) == "80 80 - ? ~"
  expect counted(text, vouched: [3]) == "80 80 - 80 80"
}

test "nor does “Start with 4 mm needles”" {
  cast_on = each("Cast on 80 sts.", "Start with 80 sts.")
  expect counted("Hat\nStart with 4 mm needles.\n{cast_on}\nRnd 1: Knit. (80 sts)") == "- - 80 80"
}

const openings: List<Str> = [
  "Begin with",
  "Start with",
  "With CC, begin with",
  "Cast on",
  "Pick up",
  "Pick up and knit",
  "Cast on 20 sts, pm, cast on",
]

const other_things: List<Str> = [
  " rounds",
  " rnds in garter stitch",
  " more rounds",
  " garter rounds",
  " st st rounds",
  " inches of ribbing",
  " in of ribbing",
  " in.",
  "\" of ribbing",
  "” of ribbing",
  " cm",
  "–5 cm of rib",
  " to 5 cm of rib",
  " (4.5) mm needles",
  "mm needles",
  " dpns",
  " circular needles",
  " stitch marker",
  "-st rib",
]

test "no number of anything but stitches is ever a starting count, for a repair to change" {
  opening = openings[each(0..openings.size)]
  for things in other_things {
    for above in ["", "CO 80\n# Body\n", "CO 80\nFrob.\n# Body\n", "CO 80\nBind off.\n"] {
      text = "{above}{opening} 4{things}"
      last = manuscript.read(text.lines(), []).pattern.instructions.last()
      expect (text, last is some(:note | :unread)) == (text, true)
    }
  }
}

test "a number of stitches is, whether or not it says so" {
  line = each(
    "Begin with 4 sts.",
    "Start with 4 stitches in MC.",
    "Start with 4.",
    "Start with 4, pm and join.",
    "CO 4 as set.",
    "CO 4 st.",
    "CO 4 loosely.",
    "Cast on 4 in MC.",
    "Cast on 4 with 3 mm needles.",
    "Cast on 4 (long-tail method).",
    "Cast on 4, pm and join.",
    "Cast on 4 and join to work in the round.",
    "Pick up 4 along the neck edge.",
    "Cast on 1 st, pm, cast on 3 more.",
  )
  expect (line, counted(line)) == (line, "4")
}

test "“Begin with 2 in rib” may be inches" {
  expect counted("CO 80\nBody\nBegin with {each("2", "2 (2.5)", "2–3")} in rib.") == "80 - ?"
}

test "a needle's sizes aren't taken for a cast-on's" {
  expect counted("Start with 4 (5) mm needles.\nCast on 80 (88, 96) sts.") == "- 80"
}
