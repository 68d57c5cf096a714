// Lines that the page leaves unchecked, and the reason that it gives. It must neither pass nor
// repair one that two knitters could follow differently.
import test_tabs { css }
import ./helpers/counting { counted }
import ./helpers/page { open_with, shown_queue }
import ./helpers/reviewing { queue, said }

with test_tabs

test "a crown with no star is unchecked, and isn't repaired" {
  row = each(
    "K6, k2tog around. (56 sts)",
    "K6, k2tog around.",
    "K6, k2tog to end. (56 sts)",
    "K1, kfb across. (56 sts)",
    "K2, k2tog to last 2 sts, k2. (56 sts)",
  )
  tab = open_with("Cast on 64 sts.\nRnd 1: {row}\nRnd 2: Knit.")
  expect shown_queue(tab) == (["Unchecked"], ["3"]) and tab.count(css(".repair")) == 0
  expect tab.texts(css(".explanation")) == ["It doesn’t show where the repeat begins."]
}

test "one that shows what's repeated is counted" {
  crown = """
    Cast on 64 sts.
    Rnd 1: *K6, k2tog; rep from * around. (56 sts)
    Rnd 2: K2tog around. (28 sts)
    Rnd 3: K2, kfb in each st to end. (54 sts)
    Rnd 4: K2tog, p to end. (53 sts)
    Rnd 5: K1, (k2tog) to end. (27 sts)
    """
  expect counted(crown) == "64 56 28 54 53 27"
  expect open_with(crown).is_visible("Every row adds up")
}

fn reason(line: Str) -> Text { said("Cast on 40 sts.\n{line}") }

test reason {
  "Rows 6–2: Knit."                                      => "Unchecked: Its rows are numbered backward."
  "Row 1: K2, p2,"                                       => "Unchecked: It breaks off in the middle. If the next line is the rest of it, edit the text to join them."
  "Row 1: [K2, p2."                                      => "Unchecked: This repeat is never closed."
  "Rows 1 and 3: K2tog, k to end."                       => "Unchecked: It’s worked at several points, and may have a different count at each."
  "(2 sts dec'd)"                                        => "Unchecked: It has no stitches. If it belongs to the line above, edit the text to join them."
  "Rows 1–4: Dec 1 st at each end of every row 4 times." => "Unchecked: It’s repeated by its label and by its words."
}

fn repeated_for(length: Str) -> Text { "Cast on 40 sts.\nRow 1: Knit.\nRep Row 1 for {length}." }

test "a row can be repeated for centimetres or inches" {
  expect queue(repeated_for(each("10 cm", "4 in", "4”"))) == []
}

test "but not for millimetres, or for inches with a double prime" {
  text = repeated_for(each("100 mm", "4\u{2033}"))
  expect queue(text) == ["3 unchecked"]
  expect said(text) == "Unchecked: The page can’t tell how many times that is."
}
