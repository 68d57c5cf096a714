import ../tests/helpers/counting { counted, followed }
import ./glossary { Definition }
import ./manuscript { read }

const piece = "Sizes: S (M, L)\nCast on 40 sts.\nRow 1: Knit.\nRow 2: Purl.\n"

fn last_vouch(text: Str) -> Vouch? { read(text.lines(), []).lines.last()?.vouch }

test "it's offered for words in a piece that the page can't read" {
  line = each(
    "Cont straight until armhole meas 20 (21, 22) cm.",
    "Cont straight until armhole meas 20 (21) cm.",
    "Cont straight until armhole meas 20 cm, ending with a WS row: 40 sts",
    "Armholes: cont straight until they meas 20 cm.",
    "Try it on",
    "Join second ball of yarn.",
    "K2, p2 across.",
    "Rep Rows 1–2 until armhole meas 20 cm.",
    "Rep last 9 rows until armhole meas 20 cm.",
    "Work as for back to armhole, ending with a WS row.",
  )
  expect last_vouch(piece + line) == :offered
  expect counted("{piece}{line}\nK40") == "- 40 40 40 ? ~"
  expect counted("{piece}{line}\nK40", vouched: [4]) == "- 40 40 40 40 40"
}

test "it isn't offered, and changes nothing, where there's a row's label or the words are read" {
  line = each(
    "Row 3: K9, frob, k9.",
    "Row 3 (RS) K9, frob, k9.",
    "(RS) Row 3: Frob.",
    "Next rnd: Frob.",
    "Row 3:",
    "K2tog, k to end.",
    "Note: frob",
    "Cast on 8 sts.",
    "Cast on 8 sts. (48 sts)",
    "(2 sts dec’d)",
    "Rep last 9 rows 4 more times. (35 sts)",
    "With CC, work last 9 rows 4 more times.",
    "Rep Rows 7–8 until piece measures 10 cm.",
    "Rep Row 7 every 4th row 2 (3) times.",
    "Rep Rows 1–2 until 20 (22) sts rem.",
    "K20 (22), k to end.",
    "Cont straight until armhole meas 20 cm. 40 (44) sts.",
  )
  expect last_vouch(piece + line) == :barred
  expect read((piece + line).lines(), [], [4]) == read((piece + line).lines(), [])
}

test "a piece runs from its cast-on, read or not, to its bind-off" {
  for above in ["", "K2, frob.\n", "Row 1: Knit.\n", "{piece}Bind off.\n"] {
    expect (above, last_vouch("{above}K2, frob, k2.")) == (above, some(:barred))
  }

  unread_cast_on = "Cast on 40 sts by frobbing.\nK2, frob, k2."
  expect last_vouch(unread_cast_on) == :offered
  expect counted(unread_cast_on, vouched: [0, 1]) == "? ~"
}

test "a total or a change at its end is checked" {
  expect counted("CO 40\nFrob. 40 sts.\nFrob (41 sts)\nFrob (2 sts dec’d)\nK40", vouched: [1, 2, 3])
    == "40 40 40! 40! 40"
}

test "only a repeat of the last rows that reaches back past it is unchecked" {
  above = "CO 30\nRow 1: M1, k to end\nRow 2: Purl\nFrob.\n"
  expect counted(above + "Rep last row twice\nKnit", vouched: [3]) == "30 31 31 31 ? ~"
  expect counted(above + "Rep Rows 1–2 twice", vouched: [3]) == "30 31 31 31 33"
  below = "{above}Row 3: M1, k to end\n"
  expect counted(below + "Rep last row twice", vouched: [3]) == "30 31 31 31 32 34"
  expect counted(below + "Rep last 2 rows twice", vouched: [3]) == "30 31 31 31 32 ?"
}

test "a repeat that she has vouched for stays so when she vouches for the line above" {
  text = "CO 30\nRow 1: Knit\nFrob.\nRep last row until it meas 5 cm.\nKnit"
  expect counted(text, vouched: [2, 3]) == "30 30 30 30 30"
}

test "the page's own reading wins" {
  found = read(["CO 30", "Frob, k to end."], [Definition { name: "frob", uses: 2, makes: 1 }], [1])
  expect found.lines[1].vouch == :barred and found.pattern.check(0)[1].after() == 29
}

const flat = "Cast on 30 sts.\nRow 1 (RS): K5, pm, k25.\n"
const in_rounds = "Cast on 30 sts.\nRnd 1: K5, pm, k25.\n"

// What's found from the third line on, once that's vouched for.
fn below(start: Str, lines: Str) -> Text { followed("{start}{lines}", vouched: [2])[2..].join(" ") }

test "the markers stay where they were, and the rows below have to find them" {
  expect below(in_rounds, "Try on the hat.\nK5, sm, k to end.") == "5|25 5|25"
  expect below(in_rounds, "Try on the hat.\nK6, sm, k to end.") == "5|25 !"
  expect below(in_rounds, "Cont, slipping markers, until it meas 9 cm.\nK5, sm, k25.")
    == "5|25 5|25"
}

test "words that may move the markers lose them, and the count goes on" {
  line = each(
    "Shift the marker one stitch to the left.",
    "Frob, removing markers.",
    "Frob. Pm at underarm.",
    "K2tog, frob to end, m1.",
    "Dec at the start and inc at the end.",
    "Rep Rnd 1 until it meas 9 cm.",
  )
  expect below(in_rounds, "{line}\nKnit.\nK5, sm, k to end.") == "30 30 ?"
}

test "in flat work the side is unknown after it, unless the text settles that" {
  prose = "Cont straight until it meas 9 cm"
  for row in ["Next row: K5, sm, k25.", "Row 2: P25, sm, p5."] {
    expect below(flat, "{prose}.\n{row}") == "5|25 ?"
    expect below(flat, "Frob 2 rows and twiddle.\n{row}") == "5|25 ?"
    expect below(flat, "{prose}, ending with a WS row, and twiddle.\n{row}") == "5|25 ?"
  }

  expect below(flat, "{prose}.\nNext row (RS): K5, sm, k25.") == "5|25 5|25"
  for close in [
    ", ending with a WS row.",
    ", ending with RS facing for next row. 30 sts.",
    ". End with a WS row.",
    ", ending with a RS row. Work 1 row even.",
  ] {
    expect (close, below(flat, "{prose}{close}\nK5, sm, k25.")) == (close, "5|25 5|25")
    expect (close, below(flat, "{prose}{close}\nK25, sm, k5.")) == (close, "5|25 !")
  }
}

test "it can join the work in the round, but not by the word “around”" {
  twice = "K5, sm, k25.\nK5, sm, k25."
  expect below(flat, "Join in the round, minding the frob.\n{twice}") == "5|25 5|25 5|25"
  expect below(flat, "Wrap it around you. End with a WS row.\n{twice}") == "5|25 5|25 !"
}

// A list of sizes, and ways to name some of them.
const size_names: List<(Str, List<Str>)> = [
  (
    "Sizes: S (M, L)",
    ["size L", "L", "M", "sizes S and M", "size m", "m", "Large", "the largest size"],
  ),
  (
    "Sizes: 1 (2, 3)",
    ["size 3", "sizes 1 and 2", "3", "2nd size", "the two largest", "all other sizes"],
  ),
  ("Sizes: A (B, C)", ["size C", "A", "B and C", "all sizes but the first"]),
  ("Sizes: Baby (Child, Adult)", ["Adult", "the child version"]),
  ("Sizes: 2 (4, 6) years", ["6 years", "age 6 only"]),
  ("Sizes: 81 (91, 102) cm", ["102 cm", "the 102 cm chest", "size 102"]),
  ("Lace Cowl", ["size XL", "XL", "the larger size"]),
]

// "…" is where the size goes.
const size_headings: List<Str> = [
  "… only:",
  "… only",
  "# … only",
  "For …:",
  "Only for ….",
  "For …, work the next row once.",
  "Armholes (… only)",
  "… only: try it on.",
]

test "whichever lines she vouches for, a row for some sizes is never counted" {
  (list, names) = size_names[each(0..size_names.size)]
  for name in names {
    for heading in size_headings {
      text = "{list}\nCO 40 (44, 48)\nTry it on.\n{heading.replace("…", name)}\nK2tog, k to end."
      expect (text, counted(text, vouched: [0, 1, 2, 3, 4])) == (text, "- 40 40 ? ~")
      expect read(text.lines(), [], [3]).lines[3].vouch == :barred
    }
  }
}

test "it's still offered for words that only look like a size's" {
  list = size_names[each(0..size_names.size)].0
  for line in [
    "All sizes:",
    "Try it on for size.",
    "Cont to the length for your size.",
    "Change to size 8 (5 mm) needles and try it on.",
    "Cont in MC only until it meas 3 cm.",
    "Cont with main colour only.",
    "Twiddle with yarn B for a few row(s).",
    "Shift m by a stitch.",
    "3. Sew on a large button.",
    "For the 2nd sleeve, try it on.",
  ] {
    expect (line, last_vouch("{list}\nCO 40 (44, 48)\n{line}")) == (line, some(:offered))
  }
}

test "no round is judged by its markers after words that may move its start or turn it" {
  words = each(
    "shift the beginning of the round",
    "shift the start of rnd",
    "shift the beg. of each round",
    "find a new beginning-of-round",
    "shift the round’s start",
    "the rounds now begin at the side",
    "start the next round at the side",
    "shift BOR",
    "turn it",
    "go on after turning it",
    "have it inside out",
    "change direction",
    "go the other way",
    "go counterclockwise",
    "shift it all to the right",
    "rejoin at the side",
    "re-join at the side",
    "go on, rejoining at the side",
  )
  for line in [
    "Now {words}.",
    "Body: {words}. 30 sts.",
    "Break yarn. Frob, and {words}. Join CC.",
  ] {
    for round in ["K5, sm, k25.", "K3, sm, k27."] {
      expect (line, below(in_rounds, "{line}\nKnit.\n{round}")) == (line, "30 30 ?")
    }
  }
}

test "other beginnings, and other rounds, leave the markers alone" {
  line = each(
    "Cont straight until it meas 9 cm from beg.",
    "Cont in rounds until left front meas 9 cm from the start of the rib.",
    "Cont in reverse st st until it meas 9 cm.",
  )
  expect below(in_rounds, "{line}\nK5, sm, k25.") == "5|25 5|25"
}
