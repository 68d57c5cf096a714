// Rows that could be taken for notes or headings, and so go unchecked without a word.
import ../tests/helpers/counting { counted }
import ./glossary { Definition }
import ./manuscript { read }

const bound_off = "Cast on 40 sts.\nRow 1: Knit.\nBind off.\n\nEdging\n"

test "rows with no label and no count above them are unchecked" {
  expect counted(bound_off + "*Ssk, yo; rep from * to end.\nKfb in each st.") == "40 40 0 - - ? ~"
}

const rows: List<Str> = [
  "*Ssk, yo; rep from * to end.",
  "Kfb in each st.",
  "Ssk",
  "(Yo, ssk) twice",
  "K to end.",
  "P.",
  "Sl1, k to end.",
  "Rib to end. (40 sts)",
  "Rib 4 (5), patt to end.",
  "With CC, purl.",
  "Change to larger needles. Purl across.",
  "K2tog across = 20 sts",
  "K2, p2, keeping the tension even.",
  "Inc 4 evenly.",
  "Dec at each end.",
  "Bind off.",
  "BO loosely.",
  "MB across",
  "MB, twist to end.",
  "MB in each st.",
  "*MB, twist; rep from *",
  "[MB, twist] 5 times.",
  "C4F C4B",
  "2/2 RC, 2/2 LC.",
  "Ssk across back",
  "Work Rows 1-4 twice.",
  "Work Chart A.",
  "Continue in rib, dec at each end.",
  "Now bind off.",
  "RS: Knit. WS: Purl.",
  "Slip all sts, twist.",
  "Next row - twist",
  "K2 - p2",
  "Ssk - yo - ssk",
  "Kfb - 41 sts",
]

const lead_ins: List<Str> = [
  "",
  "Border: ",
  "Size M: ",
  "Needle 1: ",
  "Tip: ",
  "For a firmer edge, do this: ",
]

test "so is a row of any kind, whatever comes before it" {
  row = rows[each(0..rows.size)]
  for above in ["", bound_off, "MB, k2\n"] {
    for lead_in in lead_ins {
      mark = counted("{above}{lead_in}{row}").words().list().last()
      expect (lead_in, row, mark is some("?" | "~")) == (lead_in, row, true)
    }
  }
}

test "no row within a piece is taken for a note or a heading" {
  row = rows[each(0..rows.size)]
  for lead_in in lead_ins {
    expect (lead_in + row, counted("CO 40\n{lead_in}{row}") != "40 -") == (lead_in + row, true)
  }

  expect counted("CO 8\nTip: k2tog across.\nKnit.") == "8 4 4"
  expect counted("CO 8\nKfb across: 16 sts") == "8 16"
  expect counted("CO 8\nKfb across:\nKnit.") == "8 ? ~"
}

test "any stitch that the page knows or has been taught makes a line a row" {
  for stitch in glossary.stitches.filter(stitch => stitch.uses != stitch.makes) {
    for phrase in stitch.phrases {
      (first_words, rest) = phrase.cut(' ')
      for word in first_words.split('|') {
        line = "Twist, {word} {rest else ""}, twist."
        expect (line, counted(line)) == (line, "?")
      }
    }
  }

  bobble = Definition { name: "mb", uses: 1, makes: 1 }
  expect read(["Twist, MB, twist."], [bobble]).pattern.instructions == [:unread]
}

test "prose, a gauge and a list of abbreviations are still notes" {
  prose = each(
    "A quick knit for cold wrists.",
    "Slip the cord through the eyelets.",
    "Sew the seam from end to end, and wrap it around.",
    "Break yarn. Weave in ends.",
    "Rib",
    "Dec 2026",
    "A cosy sweater, knit top down.",
    "Blocks to (about 20 cm) x 30 cm.",
    "* Use any wool",
    "Print on A4 paper.",
    "Designer: K. Smith",
    "Sizes: SM (ML)",
    "Tip: swatch first.",
    "Note: k2tog across if it’s loose.",
    "Gauge: k2, p2 rib has 22 sts to 10 cm",
    "22 sts of k2, p2 rib = 10 cm",
    "Stitch multiple, if you resize it: 4 sts",
    "Abbreviations: k2tog, ssk, yo",
    "ssk: slip, slip, knit",
    "yo = yarn over",
    "M1L – make one left",
    "k2tog tbl: knit 2 sts together through the back loops",
    "sl1: slip one stitch",
    "C4F: slip 2 sts to a cable needle, k2, k2 from the cable needle",
    "BO: bind off",
    "inc: increase",
    "rep: repeat",
  )
  expect counted("{prose}\nCO 4\nBind off.\n{prose}") == "- 4 0 -"
}

test "the tip of a mitten, and a piece that's made like another, aren't passed over" {
  expect counted("CO 20\nRnd 1: k2tog, k to end\nRnd 2: Knit\nTip: Rep last 2 rnds 5 times.")
    == "20 19 19 14"
  expect counted(bound_off + "Complete to match Left Front.") == "40 40 0 - - ?"
  expect counted(bound_off + "Work even.") == "40 40 0 - - ?"
  expect counted("CO 8\nMB:\nKnit.") == "8 ? ~"
}

test "an instruction that's only described is never a note or a heading" {
  instruction = each(
    "Rep last 2 rnds 5 times.",
    "Repeat this row twice",
    "Rep Dec rnd until it measures 5 cm.",
    "Decrease until 8 sts remain.",
    "Continue decreasing to 8 sts",
    "Cast on 3 sts at beg of next 2 rows.",
    "Work even.",
    "Continue in rib until it measures 5 cm.",
    "Work as for back",
    "As Row 1",
    "Shape armholes like back",
    "Complete to match left front",
    "Graft rem 8 sts.",
  )
  for above in ["CO 40\n", bound_off] {
    for lead_in in ["", "Tip: ", "Border: "] {
      text = "{above}{lead_in}{instruction}"
      expect (text, counted(text).ends_with("-")) == (text, false)
    }
  }
}
