// The example under "Checking a pattern" in README.md, step by step.
import test_tabs { css, open_tab }
import ./helpers/page { copy_of, open_queries, shown_queue }

const cuff = """
  Ribbed Cuff
  Sizes: S (M, L)
  Cast on 40 (45, 48) sts.
  Rnd 1: *K2, p2; rep from * around.
  Rnd 2: *K2, k2tog; rep from * around. (30 (33, 36) sts)
  """

test "it has the query, the repair and the letter that are shown there" with test_tabs {
  set_time_limit(120s)
  tab = open_tab("/")
  tab.click("Paste a pattern")
  tab.type("Pattern", cuff)
  tab.click("Check it")
  expect open_queries(tab) == ["Ribbed Cuff, Rnd 1"] and tab.texts(css(".queue .size-tag")) == ["M"]
  expect shown_queue(tab) == (["Uses 44 of 45 sts"], ["5"])
  expect tab.texts(css(".explanation")) == [
    "There are 45 sts on the needle. That leaves 45 for a repeat of 4, which goes 11 times with 1 over.",
  ]
  expect tab.texts(css(".repair strong"))[0] == "Cast on 44 instead of 45"
  tab.click("Accept: Cast on 44 instead of 45")
  expect tab.is_visible("Every row adds up")
  expect copy_of(tab, "Corrected pattern") == cuff.replace("45", "44") + "\n"
  expect copy_of(tab, "Letter") == """
    Stitch count queries: Ribbed Cuff

    I’ve counted the stitches in sizes S, M and L, and here is what I found.

    Corrections I’ve made

    1. Ribbed Cuff, Cast-on, size M (line 3)
       Was: Cast on 40 (45, 48) sts.
       Now: Cast on 40 (44, 48) sts.

    """
}
