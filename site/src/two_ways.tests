// Lines that two knitters could follow differently. The page must neither pass nor repair them.
import test_tabs { css }
import ./tests/helpers/counting { counted }
import ./tests/helpers/page { open_with, shown_queue }

with test_tabs

test "a crown with no star is unchecked, and isn't repaired" {
  row = each(
    "K6, k2tog around. (56 sts)",
    "K6, k2tog around.",
    "K6, k2tog to end. (56 sts)",
    "K1, kfb across. (56 sts)",
    "K2, k2tog to last 2 sts, k2. (56 sts)",
  )
  tab = open_with("Cast on 64 sts.\nRnd 1: {row}\nRnd 2: Knit.")
  expect shown_queue(tab) == (["Unchecked"], ["3"]) and tab.count(css(".repair")) == 0
  expect tab.texts(css(".explanation")) == ["It doesn’t show where the repeat begins."]
}

test "one that shows what's repeated is counted" {
  crown = """
    Cast on 64 sts.
    Rnd 1: *K6, k2tog; rep from * around. (56 sts)
    Rnd 2: K2tog around. (28 sts)
    Rnd 3: K2, kfb in each st to end. (54 sts)
    Rnd 4: K2tog, p to end. (53 sts)
    Rnd 5: K1, (k2tog) to end. (27 sts)
    """
  expect counted(crown) == "64 56 28 54 53 27"
  expect open_with(crown).is_visible("Every row adds up")
}

test "stitches that are added after a blank line don't restart the count" {
  added = each("Cast on 8 sts at underarm.", "Pick up and knit 8 sts along edge.")
  text = "Cast on 80 sts.\nRow 1: Knit.\n\n{added}\nNext row: Knit. (88 sts)"
  expect counted(text) == "80 80 - ? ~"
  expect counted(text.replace("Row 1: Knit.", "Row 1: K2, zq, k to end.")) == "80 ? - ? ~"
  tab = open_with(text)
  expect shown_queue(tab) == (["Unchecked"], ["5"]) and tab.count(css(".repair")) == 0
}

test "a piece still starts at the first cast-on, after a bind-off, and under a heading" {
  pieces = """
    Row 1: *K1, p1; rep from * to end.

    Cast on 20 sts.
    Row 1: K20.
    Bind off.

    Cast on 8 sts.
    Row 1: K8.

    Sleeve
    Cast on 12 sts.
    Row 1: K12.
    """
  expect counted(pieces) == "? - 20 20 0 - 8 8 - - 12 12"
}

test "a cast-on below a few bound-off stitches is unchecked, and below all of them is repaired" {
  text = "Cast on 20 sts.\nBind off 5 sts at beg of next 2 rows.\n\nCast on 9 sts.\nRow 1: K8."
  tab = open_with(text)
  expect shown_queue(tab) == (["Unchecked"], ["5"])
    and tab.texts(css(".explanation"))
      == ["It may add stitches or start a new piece. A heading above it would start one."]
  other = open_with(text.replace("5 sts", "10 sts"))
  other.click("Accept: Cast on 8 instead of 9")
  expect other.is_visible("Every row adds up")
}

const increase = "Cast on 20 sts.\nRow 1: K1, m1, k to end.\nRow 2: Purl.\n"

test "a label and words that have different numbers of rows are unchecked" {
  text = "{increase}Rows 3–10: Rep Rows 1–2 twice.\nNext row: K23."
  tab = open_with(text)
  expect shown_queue(tab) == (["Unchecked"], ["5"])
  expect tab.texts(css(".explanation")) == ["The label has 8 rows and the words have 4."]
  expect counted(text.replace("3–10", "3–6")) == "20 21 21 23 23"
}

test "no repair makes them differ" {
  tab = open_with("{increase}Rows 3–10: Rep Rows 1–2 4 times. (27 sts)")
  expect shown_queue(tab) == (["Says 27 sts but makes 25"], [])
  expect tab.texts(css(".repair strong")) == ["Print 25 instead of 27", "Cast on 22 instead of 20"]
}
