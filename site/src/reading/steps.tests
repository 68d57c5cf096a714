import ../rules/figures { Figure }
import ./tokens

// Works a row in the first of three sizes, and says what it did or why it couldn't be read.
fn knit(text: Str, available: Int, definitions: [Definition] = []) -> Text {
  var figures = List<Figure>()
  found = tokens.tokenize(text, 0, edit figures)
  cursor = Cursor { tokens: found, figures, size_count: 3, line: 0 }
  row = read_row(cursor, definitions) catch problem {
    return "unread at “{text[problem.span.start..problem.span.end]}”"
  }

  worked = row.work(figures.map(figure => figure.printed(0)), available) else return "uncountable"
  if worked.is_exact() { "makes {worked.makes()}" } else { "uses {worked.uses()}" }
}

test "each common stitch uses and makes what it should" {
  expect knit("k3, p2, sl1 wyif, k1tbl", 7) == "makes 7"
  expect knit("k2tog, p3tog, ssk, k2 tog tbl, cdd", 12) == "makes 5"
  expect knit("yo, M1L, kfb, kf&b, pm", 2) == "makes 6"
  expect knit("sl1, k2tog, psso, sl2, k1, p2sso", 6) == "makes 2"
  expect knit("BO 3 sts, knit 2, cast on 4, place next 5 sts on holder", 10) == "makes 6"
  expect knit("(k1, yo, k1) in next st", 1) == "makes 3"
}

test "a repeat runs to the end, or to the last few stitches" {
  expect knit("K2, *p2, k2; rep from * to end", 82) == "makes 82"
  expect knit("K2, *p2, k2; rep from * to end", 83) == "uses 82"
  expect knit("*k2, k2tog* repeat across", 16) == "makes 12"
  expect knit("*k1, yo; repeat from * to last 3 sts, k3", 10) == "makes 17"
  expect knit("[k2, ssk] to last st, k1", 9) == "makes 7"
  expect knit("k1, ssk, k to last 3 sts, k2tog, k1", 20) == "makes 18"
  expect knit("kfb in each st around", 6) == "makes 12"
  expect knit("k2tog across", 8) == "makes 4"
  expect knit("Purl", 5) == "makes 5"
}

test "a repeat is worked as often as its wording says" {
  expect knit("[k3, m1] 4 (5, 6) times", 12) == "makes 16"
  expect knit("(k3, m1) x 4", 12) == "makes 16"
  expect knit("*k3, m1; rep from * 4 more times", 15) == "makes 20"
  expect knit("*k3, m1; rep from * 4 times", 15) == "makes 20"
  expect knit("*k3, m1; rep from * 4 times in all", 12) == "makes 16"
  expect knit("*k3, m1; rep from * once more", 6) == "makes 8"
  expect knit("[k1, (yo, k2) twice] three times, k2tog twice", 19) == "makes 23"
}

test "a raglan round is counted, though its markers aren't placed" {
  expect knit("[k to 2 sts before m, k2tog, sm, ssk] 4 times, k to end", 100) == "makes 92"
  expect knit("k to marker, sm, k10", 100) == "unread at “k to marker, sm, k10”"
  expect knit("k to m, *k2, p2; rep from *", 100).starts_with("unread")
}

test "what isn't understood is pointed out, and never guessed at" {
  expect knit("k2, 2/2 RC, k2", 8) == "unread at “2/2 RC”"
  expect knit("k2 (3), k to end", 8) == "unread at “2 (3)”"
  expect knit("k2, p2 to end", 8) == "unread at “p2 to end”"
  expect knit("k2, [p2, k2 3 times", 8) == "unread at “k2 3 times”"
  expect knit("k2, [p2, k2", 8) == "unread at “[p2, k2”"
  expect knit("*k2, p2; rep from *, k2", 8).starts_with("unread")
  expect knit("k4, turn", 8) == "unread at “turn”"
  expect knit("k2, p", 8) == "unread at “p”"
  expect knit("[".repeat(500), 8) == "unread at “[”"
}

test "a stitch can be taught" {
  cable = Definition { name: "2/2 rc", uses: 4, makes: 4 }
  expect knit("k2, 2/2 RC, k2", 8, [cable]) == "makes 8"
}
