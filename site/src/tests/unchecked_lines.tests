// Lines that the page leaves unchecked, and the reason that it gives. It must neither pass nor
// repair one that two knitters could follow differently.
import test_tabs { css }
import ./helpers/counting { counted }
import ./helpers/page { open_with, shown_queue }

with test_tabs

test "a crown with no star is unchecked, and isn't repaired" {
  row = each(
    "K6, k2tog around. (56 sts)",
    "K6, k2tog around.",
    "K6, k2tog to end. (56 sts)",
    "K1, kfb across. (56 sts)",
    "K2, k2tog to last 2 sts, k2. (56 sts)",
  )
  tab = open_with("Cast on 64 sts.\nRnd 1: {row}\nRnd 2: Knit.")
  expect shown_queue(tab) == (["Unchecked"], ["3"]) and tab.count(css(".repair")) == 0
  expect tab.texts(css(".explanation")) == ["It doesn’t show where the repeat begins."]
}

test "one that shows what's repeated is counted" {
  crown = """
    Cast on 64 sts.
    Rnd 1: *K6, k2tog; rep from * around. (56 sts)
    Rnd 2: K2tog around. (28 sts)
    Rnd 3: K2, kfb in each st to end. (54 sts)
    Rnd 4: K2tog, p to end. (53 sts)
    Rnd 5: K1, (k2tog) to end. (27 sts)
    """
  expect counted(crown) == "64 56 28 54 53 27"
  expect open_with(crown).is_visible("Every row adds up")
}
