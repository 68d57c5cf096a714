import ../rules/figures { Figure }
import ./tokens

// Works a row in the first of three sizes, and says what it did or why it couldn't be read.
fn knit(text: Str, available: Int, definitions: [Definition] = []) -> Text {
  var figures = List<Figure>()
  found = tokens.tokenize(text, 0, edit figures)
  cursor = Cursor { tokens: found, figures, size_count: 3, line: 0 }
  row = read_row(cursor, definitions) catch problem {
    return "unread at “{text[problem.span.start..problem.span.end]}”"
  }

  worked = row.work(figures.map(figure => figure.printed(0)), available) else return "uncountable"
  if worked.is_exact() { "makes {worked.makes()}" } else { "uses {worked.uses()}" }
}

test "each common stitch uses and makes what it should" {
  expect knit("k3, p2, sl1 wyif, k1tbl", 7) == "makes 7"
  expect knit("k2tog, p3tog, ssk, k2 tog tbl, cdd", 12) == "makes 5"
  expect knit("yo, M1L, kfb, kf&b, pm", 2) == "makes 6"
  expect knit("sl1, k2tog, psso, sl2, k1, p2sso", 6) == "makes 2"
  expect knit("BO 3 sts, knit 2, cast on 4, place next 5 sts on holder", 10) == "makes 6"
  expect knit("(k1, yo, k1) in next st", 1) == "makes 3"
}

// What each spelling uses and makes. The proofs take these numbers from the glossary on trust.
const spellings: List<(Str, Int, Int)> = [
  ("pm, sm, slm, rm, place marker, slip marker, sl m, remove marker", 0, 0),
  ("yo, yon, yfwd, yrn, yfrn, yarn over, lli, rli", 0, 1),
  ("m1, m1l, m1r, m1p, m1lp, m1rp, m1pl, m1pr", 0, 1),
  ("kfb, pfb, k1fb, p1fb, kf&b, pf&b", 1, 2),
  ("kfbf, kyok", 1, 3),
  ("ssk, ssp, skp, skpo, spp, k2tog, p2tog", 2, 1),
  ("sssk, sssp, sk2p, sk2po, s2kp, s2kpo, s2kp2, cdd, k3tog", 3, 1),
  ("psso", 0, -1),
  ("p2sso", 0, -2),
  ("k3, knit 3, p3, purl 3, sl3, slip 3, work 3, rib 3, patt 3", 3, 3),
  ("bo 3, bind off 3, cast off 3", 3, 0),
  ("co 3, cast on 3, pick up and knit 3, pick up 3", 0, 3),
]

test "so does every spelling, by itself" {
  for (names, uses, makes) in spellings {
    for name in names.split_text(", ") {
      expect (name, knit("k5, {name}", 5 + uses)) == (name, "makes {5 + makes}")
    }
  }
}

test "the glossary has no stitch that isn't tried above" {
  tried = spellings.flat_map(((names, _, _)) => names.split_in(ascii_set(", &3")).list())
  stitches = (glossary.stitches + glossary.counted_stitches).flat_map(stitch => stitch.phrases)
  markers = glossary.marker_actions.flat_map(((_, phrases)) => phrases.map(phrase => "{phrase}"))
  for phrase in stitches + markers {
    for word in phrase.cut(' ').0.split('|') { expect (word, tried.has(word)) == (word, true) }
  }
}

fn steps_of(text: Str) -> List<Step> {
  var figures = List<Figure>()
  found = tokens.tokenize(text, 0, edit figures)
  read_row(Cursor { tokens: found, figures, size_count: 1, line: 0 }, []).steps
}

test "each spelling of a marker has its action" {
  expect steps_of("pm, place marker, place m") == List.filled(3, Step.marker(:place))
  expect steps_of("sm, slm, slip marker, sl m") == List.filled(4, Step.marker(:slip))
  expect steps_of("rm, remove marker, remove m") == List.filled(3, Step.marker(:remove))
}

test "a row's steps keep the order of a repeat's stitches and markers" {
  knits = plain_stitches(:times(Amount { figure: 0 }))
  expect steps_of("*k8, pm; rep from * around")
    == [:repeat([knits, :marker(:place)], :until(Amount {}, 1))]
}

test "a repeat runs to the end, or to the last few stitches" {
  expect knit("K2, *p2, k2; rep from * to end", 82) == "makes 82"
  expect knit("K2, *p2, k2; rep from * to end", 83) == "uses 82"
  expect knit("*k2, k2tog* repeat across", 16) == "makes 12"
  expect knit("*k1, yo; repeat from * to last 3 sts, k3", 10) == "makes 17"
  expect knit("[k2, ssk] to last st, k1", 9) == "makes 7"
  expect knit("k1, ssk, k to last 3 sts, k2tog, k1", 20) == "makes 18"
  expect knit("kfb in each st around", 6) == "makes 12"
  expect knit("k2tog across", 8) == "makes 4"
  expect knit("Purl", 5) == "makes 5"
}

test "a repeat is worked as often as its wording says" {
  expect knit("[k3, m1] 4 (5, 6) times", 12) == "makes 16"
  expect knit("(k3, m1) x 4", 12) == "makes 16"
  expect knit("*k3, m1; rep from * 4 more times", 15) == "makes 20"
  expect knit("*k3, m1; rep from * 4 times", 15) == "makes 20"
  expect knit("*k3, m1; rep from * 4 times in all", 12) == "makes 16"
  expect knit("*k3, m1; rep from * once more", 6) == "makes 8"
  expect knit("[k1, (yo, k2) twice] three times, k2tog twice", 19) == "makes 23"
}

test "a row that goes to a marker is read, but can't be counted without its markers" {
  for row in [
    "[k to 2 sts before m, k2tog, sm, ssk] 4 times, k to end",
    "k to marker, sm, k10",
    "k to m, *k2, p2; rep from *",
  ] {
    expect (row, knit(row, 100)) == (row, "uncountable")
  }
}

test "what isn't understood is pointed out, and never guessed at" {
  expect knit("k2, 2/2 RC, k2", 8) == "unread at “2/2 RC”"
  expect knit("k2 (3), k to end", 8) == "unread at “2 (3)”"
  expect knit("k2, p2 to end", 8) == "unread at “p2 to end”"
  expect knit("k2, [p2, k2 3 times", 8) == "unread at “k2 3 times”"
  expect knit("k2, [p2, k2", 8) == "unread at “[p2, k2”"
  expect knit("*k2, p2; rep from *, k2", 8).starts_with("unread")
  expect knit("k4, turn", 8) == "unread at “turn”"
  expect knit("k2, p", 8) == "unread at “p”"
  expect knit("[".repeat(500), 8) == "unread at “[”"
}

test "a stitch can be taught" {
  cable = Definition { name: "2/2 rc", uses: 4, makes: 4 }
  expect knit("k2, 2/2 RC, k2", 8, [cable]) == "makes 8"
}

test "stitches that go into one stitch use only that one" {
  expect knit("(k1, yo, k1) in each st", 10) == "makes 30"
  expect knit("k2 in next st, k9", 10) == "unread at “k2 in next st”"
  expect knit("k4, k1, p1, k1 into next st, k5", 10) == "unread at “k1 into next st”"
  expect knit("k1, kfb in same st, k9", 10) == "unread at “kfb in same st”"
  expect knit("k1, (k1, p1) in 2 st, k7", 10).starts_with("unread")
}

type Loop = knit | purl | over
type Loops = List<Loop> where 1 <= it.size <= 4

table loop_name(made: Loop) -> Str {
  :knit => "k1"
  :purl => "p1"
  :over => "yo"
}

test "loops in one stitch use one and make one each, and are unread with no brackets" (
  more: Loops,
) {
  loops = "k1, {more.map(made => loop_name(made)).join(", ")}, p1"
  made = more.size + 2
  for into in ["in", "into", "all in"] {
    for which in ["next", "the next", "same", "first", "the last", "one", "1"] {
      row = "k3, ({loops}) {into} {which} st"
      expect (row, knit(row, 4)) == (row, "makes {3 + made}")
      expect knit("k3, {loops} {into} {which} st", 4).starts_with("unread")
    }

    for which in ["each st", "every st", "each stitch across", "each st to end"] {
      row = "[{loops}] {into} {which}"
      expect (row, knit(row, 12)) == (row, "makes {12 * made}")
      expect knit("{loops} {into} {which}", 12).starts_with("unread")
      expect knit("*{loops}; rep from * {into} {which}", 12).starts_with("unread")
    }
  }
}

test "a repeat with no star isn't taken for a repeat of the last stitch" {
  expect knit("k6, k2tog, repeat to end", 64) == "unread at “repeat”"
}

test "a repeat covers all that's marked, and is unread if its beginning is in doubt" {
  (stitch, uses, makes) =
    each(("k2tog", 2, 1), ("kfb", 1, 2), ("p2", 2, 2), ("(k1, yo, k1) in next st", 1, 3))
  for rep in [", rep", ", repeat", " rep", "; repeat"] {
    for extent in ["to end", "across", "around"] {
      row = "k2, {stitch}{rep} {extent}"
      expect (row, knit(row, 12).starts_with("unread")) == (row, true)
      expect (row, knit("*{row}", 12)) == (row, "makes {12 / (2 + uses) * (2 + makes)}")
    }

    expect knit("k to m, {stitch}{rep} 3 times, k to end", 12).starts_with("unread")
  }

  expect knit("k2, [{stitch}], rep to end", 12) == "makes {2 + 10 / uses * makes}"
  expect knit("k2tog, rep to end", 12) == "makes 6"
}

const far_ends: List<Str> = [
  "around",
  "across",
  "across the row",
  "to end",
  "to the end of the rnd",
  "across to last st, k1",
  "to last 2 sts, k2",
  "until 2 sts rem, k2",
]

const taught: List<Definition> = [
  Definition { name: "cluster", uses: 3, makes: 2 },
  Definition { name: "c4f", uses: 4, makes: 4 },
]

test "shaping is only repeated to the end if the row shows where the repeat begins" {
  (stitch, uses, makes) = each(
    ("k2tog", 2, 1),
    ("p3tog tbl", 3, 1),
    ("ssk", 2, 1),
    ("kfb", 1, 2),
    ("kfb in next st", 1, 2),
    ("(k1, yo, k1) in next st", 1, 3),
    ("cluster", 3, 2),
  )

  // Each is what comes first, and the stitches that it uses and makes.
  leads: List<(Str, Int, Int)> = [
    ("k6", 6, 6), ("sl1, pm", 1, 1), ("yo", 0, 1), ("ssk", 2, 1), ("[k1, p1] twice", 4, 4),
  ]
  for end in far_ends {
    left = if end.ends_with("k2") { 2 } else if end.ends_with("k1") { 1 } else { 0 }
    for (lead, used, made) in leads {
      for mark in [", ", "; ", " ", ", then "] {
        row = "{lead}{mark}{stitch} {end}"
        expect (row, knit(row, used + 12 + left, taught).starts_with("unread")) == (row, true)
      }

      for row in ["{lead}, [{stitch}] {end}", "{lead}, *{stitch}; rep from * {end}"] {
        expect (row, knit(row, used + 12 + left, taught))
          == (row, "makes {made + 12 / uses * makes + left}")
      }
    }

    // A marker isn't a stitch.
    for row in ["{stitch} {end}", "sm, {stitch} {end}"] {
      expect (row, knit(row, 12 + left, taught)) == (row, "makes {12 / uses * makes + left}")
    }
  }
}

test "a row that can only be taken one way needs no star" {
  expect knit("k2, kfb in each st to last 2 sts, k2", 10) == "makes 16"
  expect knit("k2, kfb in every st around", 10) == "makes 18"
  expect knit("k2, k2tog 4 times", 10) == "makes 6"
  expect knit("k2, bind off to last 2 sts, k2", 10) == "makes 4"
  expect knit("k2tog, C4F across", 10, taught) == "makes 9"
}
