import test_tabs { BrowserTab, css }
import ../tests/helpers/page { open_with }
import ../tests/helpers/patterns { raglan }

with test_tabs

test "the table has the stitches between the markers after each line, in each size" {
  tab = open_with(raglan)
  tab.click("Counts")
  expect tab.texts(css(".sections")) == [
    "28 | 12 | 28 | 12", "32 | 12 | 32 | 12", "30 | 14 | 30 | 14", "34 | 14 | 34 | 14",
    "48 | 32 | 48 | 32", "56 | 36 | 56 | 36", "52 | 52",
  ]
  expect tab.texts(css("button.count")) == ["marker"]
  tab.click("Line 6 in size M: “Sm” comes 2 sts before the marker")
  expect tab.texts(css(".query h2")) == ["“Sm” comes 2 sts before the marker"]
  expect tab.texts(css(".legend dd")) == ["56 | 36 | 56 | 36"]
  tab.click("Accept: Change “34 sts” to “36 sts”")
  tab.reload()
  tab.click("Counts")
  expect tab.texts(css(".sections"))[6..] == ["52 | 52", "60 | 60"]
}

test "eight sections are listed, more are gathered, and those that aren't known are left out" {
  tab = open_with(
    "CO 64\nRnd 1: *K8, pm; rep from *\nRnd 2: K3, pm, k to end\nRnd 3: Inc 2 sts evenly"
  )
  tab.click("Counts")
  expect tab.texts(css(".sections")) == ["8 | 8 | 8 | 8 | 8 | 8 | 8 | 8", "3 | 5 | 8 ×7"]
}

const seven_sizes = """
  Sizes: XS (S, M, L, XL, 2X, 3X)
  Cast on 80 (84, 88, 92, 96, 100, 104) sts.
  Row 1: K28 (30, 32, 34, 36, 38, 40), p12, k28 (30, 32, 34, 36, 38, 40), p12.
  Row 2: K1, ssk, k to last 3 sts, k2tog, k1. 78 (82, 86, 90, 94, 98, 102) sts.
  """

test "seven sizes fit beside whole instructions, and a narrow window cuts none off" {
  set_time_limit(120s)
  tab = open_with(seven_sizes)
  tab.click("Counts")
  tab.resize(1280, 800)
  expect tab.texts(css("td .line-text")).join("\n") == seven_sizes.lines()[1..].join("\n")
  expect not tab.overflows_horizontally(css(".counts, .counts div, .counts td"))
  for width in [820, 390] {
    tab.resize(width, 800)
    expect (width, tab.overflows_horizontally(css("html, .counts td"))) == (width, false)
  }
}

// It has a long heading and a long word, and the widest things that a count's cell usually shows.
fn graded_pattern(size_count: Int, has_markers: Bool) -> Text {
  others = List.filled_by(size_count - 1, size => "{208 + size * 8}").join(", ")
  counts = if size_count == 1 { "200" } else { "200 ({others})" }
  marker = if has_markers { "pm, " } else { "" }
  """
    # Back and front, which are worked alike as far as the armholes
    Cast on {counts} sts.
    Row 1: K100, {marker}k to last 2 sts, k2tog.
    Row 2: K{counts}.
    Row 3: {"k1p1".repeat(20)}
    """
}

test "no cell is cut off, with any number of sizes, with or without markers, in any window" {
  set_time_limit(300s)
  size_count = each(1, 3, 5, 6, 7, 8, 14)
  tab = open_with(graded_pattern(size_count, has_markers: each(false, true)))
  tab.click("Counts")
  for width in [320, 390, 600, 820, 1024, 1280, 1920] {
    tab.resize(width, 900)
    expect (width, tab.overflows_horizontally(css(".counts, .counts td"))) == (width, false)

    // An instruction isn't squeezed to a few letters a line instead.
    expect tab.bounding_boxes(css("td .line-text")).all(box => box.width >= 200.0)
    expect (width, tab.is_visible(css(".more-sizes"))) == (width, sizes_in_view(tab) < size_count)
    if width >= 390 { expect sizes_in_view(tab) >= 1 }
    if width >= 1280 and size_count <= 7 {
      expect not tab.overflows_horizontally(css(".counts div"))
    }
  }
}

const one_row = """
  Sizes: XS (S, M, L, XL, 2X, 3X)
  Cast on 80 (84, 88, 92, 96, 100, 104) sts.
  Row 1: K1, ssk, k to last 3 sts, k2tog, k1. 78 (82, 86, 90, 94, 98, 102) sts.
  """

const sign = "Scroll sideways for more sizes"

// How many of the sizes' columns are wholly in view.
fn sizes_in_view(tab: BrowserTab) -> Int {
  box = tab.bounding_box(css(".counts div:has(> table)"))
  tab.bounding_boxes(css(".counts th"))[2..]
    .count(column => column.x + column.width <= box.x + box.width + 0.5)
}

test "a phone shows whole instructions and the first size, and says that there are more" {
  set_time_limit(120s)
  tab = open_with(one_row)
  tab.click("Counts")
  for (width, in_view) in [(390, 1), (820, 3), (1280, 7), (390, 1)] {
    tab.resize(width, 800)
    expect (width, sizes_in_view(tab), tab.is_visible(sign)) == (width, in_view, in_view < 7)
    expect tab.texts(css("td .line-text")) == one_row.lines()[1..].map(line => "{line}")
    expect not tab.overflows_horizontally(css("html, .counts td"))
  }

  expect tab.texts(css("td:nth-child(3) .count")) == ["80", "80 → 78"]
}
