import test_tabs { css }
import ../app_helpers { open_with }
import ../markers { raglan }

with test_tabs

test "the table has the stitches between the markers after each line, in each size" {
  tab = open_with(raglan)
  tab.click("Counts")
  expect tab.texts(css(".sections")) == [
    "28 | 12 | 28 | 12", "32 | 12 | 32 | 12", "30 | 14 | 30 | 14", "34 | 14 | 34 | 14",
    "48 | 32 | 48 | 32", "56 | 36 | 56 | 36", "52 | 52",
  ]
  expect tab.texts(css("button.count")) == ["marker"]
  tab.click("Line 6 in size M: “Sm” comes 2 sts before the marker")
  expect tab.texts(css(".query h2")) == ["“Sm” comes 2 sts before the marker"]
  expect tab.texts(css(".legend dd")) == ["56 | 36 | 56 | 36"]
  tab.click("Accept: Change “34 sts” to “36 sts”")
  tab.reload()
  tab.click("Counts")
  expect tab.texts(css(".sections"))[6..] == ["52 | 52", "60 | 60"]
}

test "eight sections are listed, more are gathered, and those that aren't known are left out" {
  tab = open_with(
    "CO 64\nRnd 1: *K8, pm; rep from *\nRnd 2: K3, pm, k to end\nRnd 3: Inc 2 sts evenly"
  )
  tab.click("Counts")
  expect tab.texts(css(".sections")) == ["8 | 8 | 8 | 8 | 8 | 8 | 8 | 8", "3 | 5 | 8 ×7"]
}

const seven_sizes = """
  Sizes: XS (S, M, L, XL, 2X, 3X)
  Cast on 80 (84, 88, 92, 96, 100, 104) sts.
  Row 1: K28 (30, 32, 34, 36, 38, 40), p12, k28 (30, 32, 34, 36, 38, 40), p12.
  Row 2: K1, ssk, k to last 3 sts, k2tog, k1. 78 (82, 86, 90, 94, 98, 102) sts.
  """

test "seven sizes fit beside whole instructions, and a narrow window cuts none off" {
  set_time_limit(120s)
  tab = open_with(seven_sizes)
  tab.click("Counts")
  tab.resize(1280, 800)
  expect tab.texts(css("td .line-text")).join("\n") == seven_sizes.lines()[1..].join("\n")
  expect not tab.overflows_horizontally(css(".counts, .counts div, .counts td"))
  for width in [820, 390] {
    tab.resize(width, 800)
    expect (width, tab.overflows_horizontally(css("html, .counts td"))) == (width, false)
  }
}
