// The tokens with a space between them, and each figure's values in angle brackets.
fn spelled(text: Str) -> Text {
  var figures = List<Figure>()
  tokens = tokenize(text, 0, edit figures)
  tokens
    .map(token => {
      figure = token.figure else return token.text
      "<{figures[figure].numerals.map(numeral => "{numeral.value}").join(" ")}>"
    })
    .join(" ")
}

test "a number is split from its stitch, but not from a name that has one in it" {
  expect spelled("K2, P2tog tbl; M1L, C4F") == "k <2> , p <2> tog tbl ; m1l , c4f"
  expect spelled("2/2 RC, sl1-k1-psso") == "2/2 rc , sl <1> k <1> psso"
}

test "the sizes' numbers are one figure, however they're bracketed" {
  expect spelled("k4 (5, 6)") == "k <4 5 6>"
  expect spelled("k4[5:6]") == "k <4 5 6>"
  expect spelled("4 (5, 6) [7, 8] sts") == "<4 5 6 7 8> sts"
  expect spelled("k (4, 5, 6)") == "k <4 5 6>"
  expect spelled("(82 (90, 98) sts)") == "( <82 90 98> sts )"
}

test "a bracket of stitches or words isn't part of a figure" {
  expect spelled("k4 (k1, p1) twice") == "k <4> ( k <1> , p <1> ) <2> times"
  expect spelled("k4 (88 sts)") == "k <4> ( <88> sts )"
}

test "text from a word processor reads like plain text" {
  expect spelled("Rows\u{a0}1–4 × three — 2 sts dec’d") == "rows <1> - <4> x <3> - <2> sts dec'd"
}

test "a length or a huge number isn't a figure" {
  expect spelled("4.5 mm, k10000") == "4.5 mm , k10000"
}

test "tokens lie in order, on whole characters" (text: Text) {
  var figures = List<Figure>(), at = 0
  for token in tokenize(text, 0, edit figures) {
    expect at <= token.start and text.slice(token.start, token.end) is not none
    at = token.end
  }
}
