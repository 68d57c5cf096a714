import ../tests/helpers/counting { counted }

// Each of these uses 40 stitches, and makes 39.
const rows: List<List<Str>> = [
  ["bind off 1 st", "work in pattern to end"],
  ["k2tog", "work even to end of row"],
  ["k1", "ssk", "work in rib across"],
  ["k to last 5 sts", "k2tog", "work in patt to end"],
  ["work in rib to marker", "k2tog", "work in patt around"],
]

test "a row counts the same with full stops as with commas" {
  row = rows[each(0..rows.size)].join(each(", ", ". ")) + each("", ".", ". (39 sts)", " (39 sts).")
  expect (row, counted("CO 40\nK20, pm, k20\n{row}")) == (row, "40 40 39")
}

test "a row isn't found short if some plain work may be the rest of it" {
  plain = each("Continue in pattern", "Work even", "Work in k2, p2 rib", "Cont in st st to end")
  for row in ["K2tog. {plain}.", "{plain}. K2tog.", "K2tog, k to last 3 sts. {plain}."] {
    expect (row, counted("CO 40\n{row}")) == (row, "40 ?")
  }
}

test "but whole rows of plain work hide nothing" {
  plain = each("Work 3 rows even", "Continue in rib until it measures 5 cm", "Work 2 cm in st st")
  expect counted("CO 40\nK2tog, k38. {plain}.") == "40 39"
  expect counted("CO 40\nK2tog, k37. {plain}.") == "40 39!"
  expect counted("CO 40\nK to last 2 sts, k2tog. Continue in pattern.") == "40 39"
  expect counted("CO 40\n*K2, p2; rep from * to end. Work in rib as set.") == "40 40"
}
