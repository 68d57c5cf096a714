import ../tests/helpers/counting { counted }

const cuff = """
  Plain Cuff
  Sizes: S (M, L)
  Gauge: 22 sts and 30 rows = 10 cm
  A quick knit for cold wrists.

  # Cuff
  With smaller needles, cast on 40 (44, 48) sts. Join in the round.
  Rnds 1–10: *K2, p2; rep from * to end.
  Change to larger needles.
  Thumb
  Inc rnd: [K10 (11, 12), m1] 4 times. (44 (48, 53) sts)
  Knit 3 rounds.
  Bind off all sts loosely.
  Sew up the thumb, and block.
  """

test "a pattern is counted in each size" {
  expect counted(cuff, 0) == "- - - - - - 40 40 40 - 44 44 0 -"
  expect counted(cuff, 1) == "- - - - - - 44 44 44 - 48 48 0 -"
  expect counted(cuff, 2) == "- - - - - - 48 48 48 - 52! 52 0 -"
}

test "a pattern has a title, sizes and a place for each line" {
  manuscript = read(cuff.lines(), [])
  expect manuscript.title == "Plain Cuff" and manuscript.sizes == ["S", "M", "L"]
  expect manuscript.lines[6].place() == "Cuff, Cast-on"
  expect manuscript.lines[10].place() == "Cuff, Thumb, Inc rnd"
  expect manuscript.lines[11].place() == "Cuff, Thumb, Line 12"
}

test "sizes that aren't named are numbered" {
  expect read(["CO 8 (10, 12) sts", "k2 (3), k to end", "k1 (2, 3), k to end"], []).sizes
    == ["1", "2", "3"]
  expect read(["CO 8 sts"], []).sizes == ["One size"]
}

test "an unread row leaves the counts after it unchecked, even those with a printed total" {
  expect counted("CO 8\nRow 1: k2, C4F, k2\nRow 2: p8 (8 sts)\nSleeve\nCO 6\nRow 1: k6")
    == "8 ? ~ - 6 6"
}

test "prose in the middle of a piece is never taken for a heading or a note if it might shape it" {
  prose = each(
    "Work as for back",
    "Shape neck as for front.",
    "Size M only:",
    "# Size M only",
    "At the same time",
    "Dec at neck edge",
    "Size M: k2tog, k to end",
    "shape the neck",
    "MB",
    "C4F C4B",
    "Needle 1: k2tog, k2",
  )
  expect counted("CO 8\n{prose}\nKnit.") == "8 ? ~"
  expect counted("CO 8\nNote: keep the floats loose.\nKnit.") == "8 - 8"
}

test "a piece that's worked as for another is unchecked" {
  expect counted("CO 4\nBind off.\nFront\nWork as for Back.\nWork even.") == "4 0 - ? ~"
}

test "a heading can have any words if it's marked" {
  expect counted("CO 8\n# The Clever Bit\nKnit.\nShape crown\nKnit.") == "8 - 8 - 8"
}

test "rows with no cast-on are unchecked" {
  expect counted("Row 1: k2, p2\nRow 2: k4 (4 sts)") == "? ~"
  expect counted("Start with 4 sts.\nRow 1: k2, p2") == "4 4"
  expect counted("CO 4\nBind off.\nRow 1: k4") == "4 0 ?"
}

test "a gauge isn't knitted, and a change of yarn doesn't hide a row" {
  expect counted("22 sts and 30 rows = 10 cm\nCO 8\nWith CC, (k2, k2tog) around.") == "- 8 6"
}

test "a list of abbreviations isn't knitted" {
  expect counted("k2tog: knit 2 sts together\nCO: cast on\nCO 4\nk2tog twice") == "- - 4 2"
}

test "a cast-on in the middle of a piece isn't guessed at" {
  expect counted("CO 8\nCast on 4 sts.") == "8 ?"
  expect counted("CO 8\nCast on 4 sts, k to end.") == "8 12"
  expect counted("CO 8\nSleeve: Cast on 4 sts.") == "8 4"
  expect counted("Pick up 20 sts along the front and 30 along the back.") == "?"
}

test "a label can stand for several rows" {
  expect counted("CO 10\nRows 1-3: k2tog, k to end (7 sts)") == "10 7"
  expect counted("CO 10\nNext 2 rows: k2tog, k to end") == "10 8"
  expect counted("CO 10\nRow 2 and all WS rows: k1, p to last st, k1") == "10 10"
  expect counted("CO 10\nRows 1, 3 and 5: k2tog, k to end") == "10 ?"
}

test "a row that was wrapped onto two lines isn't counted as two rows" {
  expect counted("CO 8\nRow 1: k2, p2,\nk2, p2.") == "8 ? ~"
  expect counted("CO 8\nRow 1:\nk2tog, k to end.\nRep Row 1 twice.") == "8 ? ~ ?"
}

test "any text can be read" (text: Text) {
  expect read(text.lines(), []).lines.size == text.lines().size
}

const shaped = "CO 20 (30)\nRow 1: k2tog, k to end.\nRow 2: Purl.\n"

// What the last line does, after two rows that take 20 stitches down to 19.
fn after_shaping(lines: Str) -> Text { counted(shaped + lines).cut_last(' ').1 else "" }

test "earlier rows are repeated by number, by name or as the last few" {
  expect after_shaping("Rep Rows 1–2 3 (4) more times. (16 (25) sts)") == "16"
  expect after_shaping("Repeat Rows 1 and 2 twice.") == "17"
  expect after_shaping("Rep last 2 rows 5 times in all.") == "15"
  expect after_shaping("Rep last row 5 more times.") == "19"
  expect after_shaping("Rep Row 1 every 6th (4th) row 4 (5) times more") == "15"
  expect after_shaping("Rows 3–8: Rep Rows 1–2.") == "16"
  expect after_shaping("Row 3: As Row 1.\nRep Rows 2-3 once more.") == "17"
  expect after_shaping("Inc row: kfb, k to end\nRep increase row every other row twice") == "22"
  expect after_shaping("Rep Rows 1–2 until 12 (20) sts remain.") == "12"
  expect after_shaping("Rep Row 2 until piece measures 10 (12) cm.") == "19"
}

test "a repeat of rows that can't be pinned down is unchecked" {
  expect after_shaping("Rep Rows 1–2.") == "?"
  expect after_shaping("Work Rows 1–2 5 times.") == "?"
  expect after_shaping("Work Rows 1–2 of the pattern 5 times.") == "?"
  expect after_shaping("Rep Rows 1–4 twice.") == "?"
  expect after_shaping("Rep Rows 1–2 until piece measures 10 cm.") == "?"
  expect after_shaping("Rep Rows 1–2 twice, ending with Row 1.") == "?"
  expect after_shaping("Work even for 2 cm.\nRep last 2 rows twice.") == "?"
  expect after_shaping("Sleeve\nCO 10\nRep Rows 1–2 twice.") == "?"
}

test "a row number means the latest row that had it" {
  expect after_shaping("Row 1: kfb, k to end\nRep Row 1 twice") == "22"
  expect after_shaping("Row 1: kfb, k to end\nRep Rows 1-2 twice") == "?"
}

test "a row that's worked even can be repeated" {
  expect after_shaping("Row 3: Work even.\nRow 4: Work to end of row.\nRep Rows 1-4 twice") == "17"
}

test "all WS rows fill the gaps in a repeat" {
  rows = "CO 9\nRow 1: kfb, k to end\nRow 2 and all WS rows: Purl\nRow 3: kfb, k to end\n"
  expect counted(rows + "Rep Rows 1-4 twice") == "9 10 10 11 15"
}

test "shaping can be described in words" {
  expect after_shaping("Bind off 3 (4) sts at beg of next 2 rows.") == "13"
  expect after_shaping("Cast on 3 sts at the beginning of the next row.") == "22"
  expect after_shaping("Next row: Knit, inc 6 (8) sts evenly across. (25 (37) sts)") == "25"
  expect after_shaping("Dec 10 sts evenly.") == "9!"
  expect after_shaping("Dec 1 st at each end of next row.") == "17"
  expect after_shaping("Inc 1 st at each end of every 6th row 4 (5) times.") == "27"
  expect after_shaping("Inc 1 st each end of next row, then every 6th row 4 times.") == "29"
  expect after_shaping("Inc 1 st each end of next row and every 6th row 4 times in all.") == "27"
  expect after_shaping("Inc 1 st each end of next row and every 6th row 4 times.") == "?"
  expect after_shaping("Dec 1 st at each end every RS row until 11 sts rem.") == "11"
  expect after_shaping("Dec 1 st at each end every row twice, then every 4th row 3 times.") == "?"
}

test "a hat is read as its designer wrote it" {
  hat = """
    Sizes: Baby (Child, Adult)
    Using 3.5mm needles and the long-tail method, CO 72 (88, 104) sts, pm for beg of rnd and join.
    Rnd 1: (K1tbl, p1) to end of rnd.
    Repeat Rnd 1 until brim measures 1.5 (2, 2)".
    Rnd 2: Knit the knits and purl the purls.
    Work in Stockinette stitch until hat measures 5 (6, 7) inches from cast on.
    Crown Shaping
    Round 1: *K6, k2tog* around – 63 (77, 91) sts
    Round 2 and all even rounds: Knit.
    Round 3: *K5, k2tog* 9 (11, 13) times. 54 (66, 78) sts remain.
    Round 5: * k4, k2tog, rep from * to end (45, 55, 65 sts)
    Round 7: K3, k2tog, *k3, k2tog, rep from * to end of round (36, 44, 52) sts
    Break yarn, leaving a 6" tail, and draw through remaining sts.
    """
  expect counted(hat, 1) == "- 88 88 88 88 88 - 77 77 66 55 44 44"
}

test "so is a British one" {
  front = """
    FRONT
    Cast on 61 [65: 69] sts with 4mm needles.
    1st row: K1, *p1, k1, rep from * to end.
    2nd row: P1, *k1, p1, rep from * to end.
    These 2 rows form rib.
    Rep these 2 rows 4 times more.
    Beg with a k row, work 10 rows in st st.
    Next row: Kfb in first st, knit until 1 st remains, kfb in last st. 2 sts increased.
    Cast off 3 sts at beg of next 2 rows.
    Dec 1 st at each end of next and every foll alt row until 41 [43: 45] sts rem.
    Cont straight until armhole measures 18cm, ending with RS facing for next row.
    Cast off.
    """
  expect counted(front, 2) == "- 69 69 69 - 69 69 71 65 45 45 0"
}

test "a repeat that stops partway is only counted if its rows keep the count" {
  expect after_shaping("Rep Rows 1–2 twice, ending with a RS row.") == "?"
  expect after_shaping(
    "Row 3: *k1, yo, k2tog; rep from * to last st, k1\nRep Rows 2-3 twice, ending with a WS row."
  ) == "19"
}

test "rows that can't be put in order are unchecked, and so is a short row" {
  expect after_shaping("Rows 5–3: Knit.") == "?"
  expect after_shaping("Rep Row 1 every 3 times.") == "?"
  expect after_shaping("K to last 2 sts, turn.") == "?"
  expect after_shaping("K2tog, k to end, turn.") == "18"
  expect after_shaping("Rows 3 and 4: k2tog, k to end.") == "17"
}

test "“these rows” and “the last 2 rows” are never taken for some other rows" {
  expect after_shaping("Rep these rows 3 more times.") == "?"
  rows = "CO 40\nInc row: kfb, k to end\nDec row: k2tog, k to end. Work 1 row even.\n"
  expect counted(rows + "Rep last 2 rows 3 more times. (37 sts)") == "40 41 40 ?"
}

test "the rest of a row may be in a sentence of its own" {
  expect counted("CO 40\nRow 1: Bind off 5 sts. Work in pattern to end. (35 sts)") == "40 35"
  expect counted("CO 40\nRow 1: Bind off 5 sts. Continue in pattern.") == "40 ?"
}

test "a size that already has the stitches that a repeat stops at doesn't work it" {
  sleeve = "CO 20 (24)\nDec row: k2tog, k to last 2 sts, ssk.\nRep Dec row until 18 sts rem."
  expect counted(sleeve, 0) == "20 18 18" and counted(sleeve, 1) == "24 22 18"
  expect counted("CO 18\nDec 1 st at each end of every row until 18 sts rem.") == "18 18"
  expect counted("CO 18\nDec 1 st at each end of next and every row until 18 sts rem.") == "18 16!"
}

test "a change isn't taken for a total, nor a thousand for two sizes" {
  expect counted("CO 40\nk2tog, k to last 2 sts, ssk. (-2 sts)") == "40 38"
  expect counted("CO 40\nk2tog, k to last 2 sts, ssk.\n(2 sts dec'd)") == "40 38 ?"
  expect counted("CO 576\nKfb around. (1,152 sts)") == "576 1152"
}

test "the words before a colon aren't thrown away" {
  expect counted("CO 8\nKfb across row: 16 sts") == "8 16"
  expect counted("CO 8\nRow 1. Ssk, k to end: 7 sts") == "8 7"
  expect counted("CO 8\nDouble each loop: 16 sts") == "8 ?"
  expect counted("CO 8\nRow 1 and each following row: k2tog, k to end") == "8 ?"
}
