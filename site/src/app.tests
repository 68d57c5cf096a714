import test_tabs { BrowserTab, css, open_tab }
import ./sample
import ./tests/helpers/page { open_with }

with test_tabs

test "the sample opens with its first faults in order, and none of their followers" {
  tab = open_tab("/")
  expect tab.texts(css(".queue .entry strong"))
    == ["Uses 86 of 89 sts", "Says 87 sts but makes 89", "Says 52 sts but makes 50", "Unchecked"]
  expect tab.texts(css(".queue .size-tag")) == ["L", "XL", "M", "?"]
  expect tab.texts(css(".queue .consequence"))
    == ["6 errors follow from it", "1 error follows from it", "3 lines depend on it"]
}

test "a query explains its arithmetic, and lists what follows from it" {
  tab = open_tab("/")
  expect tab.texts(css(".explanation")) == [
    "There are 89 sts on the needle. That leaves 87 for a repeat of 4, which goes 21 times with 3 over.",
  ]
  tab.click("Back, Armholes, Line 16, size XL")
  expect tab.texts(css(".explanation"))
    == ["It starts with 101 sts and ends with 89, but the printed total is 87."]
  expect tab.texts(css("blockquote b")) == ["6", "87"]
  expect tab.texts(css(".followers strong")) == ["Uses 87 of 89 sts"]
}

test "an unread row shows the words that stopped it, and the lines that depend on it" {
  tab = open_tab("/")
  tab.click("Collar, Rnd 2")
  expect tab.texts(css("blockquote mark")) == ["C4F"]
  expect tab.texts(css(".followers .line-number")) == ["34", "35", "36"]
}

fn open_sizes(tab: BrowserTab) -> List<Text> { tab.texts(css(".queue .entry .size-tag")) }

test "the repair that clears the most comes first, and shows the line as it would read" {
  tab = open_tab("/")
  expect tab.texts(css(".repair strong"))[0] == "Cast on 98 instead of 89"
  expect tab.texts(css(".best .line-text"))
    == ["With smaller needles, cast on 82 (90, 98, 106, 114) sts."]
  expect tab.texts(css(".best .effect")) == ["The line adds up. Clears all 6 errors that follow."]
  tab.click("Sleeves, Rnd 13, size M")
  expect tab.texts(css(".repair strong")) == ["Print 50 instead of 52"]
}

test "accepting a repair moves on to the next query, and it can be reopened" {
  tab = open_tab("/")
  tab.click("Accept: Cast on 98 instead of 89")
  expect open_sizes(tab) == ["XL", "M", "?"]
  expect tab.texts(css(".query h2")) == ["Says 87 sts but makes 89"]
  expect tab.texts(css(".settled span")) == ["89 → 98"]
  tab.click("Reopen Back, Cast-on, size L")
  expect open_sizes(tab) == ["L", "XL", "M", "?"]
  expect tab.texts(css(".query h2")) == ["Uses 86 of 89 sts"]
}

test "a double click settles only one query" {
  set_time_limit(120s)
  tab = open_tab("/")
  tab.double_click("Leave as printed")
  expect open_sizes(tab) == ["XL", "M", "?"]
}

test "a half-written question isn't carried to another query, and a blank one can't be sent" {
  tab = open_tab("/")
  tab.click("Ask the designer")
  tab.type("Your question", "  ")
  expect tab.is_disabled("Add to the letter")
  tab.click("Sleeves, Rnd 13, size M")
  tab.click("Ask the designer")
  expect tab.value("Your question")
    == "It starts with 40 sts and ends with 50, but the printed total is 52. Which did you intend?"
  tab.click("Add to the letter")
  expect open_sizes(tab) == ["L", "XL", "?"]
}

test "verdicts can be undone and redone, and outlast a reload" {
  tab = open_tab("/")
  expect tab.is_disabled("Undo")
  tab.click("Leave as printed")
  tab.click("Accept: Change “6 more times” to “7 more times”")
  tab.click("Undo")
  expect open_sizes(tab) == ["XL", "M", "?"]
    and tab.texts(css(".query h2")) == ["Says 87 sts but makes 89"]
  tab.click("Redo")
  tab.reload()
  expect tab.texts(css(".settled span")) == ["Left as printed", "6 → 7"]
}

test "two tabs share the verdicts, and neither undoes the other's" {
  (first, second) = (open_tab("/"), open_tab("/"))
  first.click("Leave as printed")
  second.click("Accept: Change “6 more times” to “7 more times”")
  expect open_sizes(first) == ["M", "?"] and open_sizes(second) == ["M", "?"]
  expect first.is_disabled("Undo") and not second.is_disabled("Undo")
}

// How many stitches are drawn as worked, as spare and as missing.
fn drawn_stitches(tab: BrowserTab) -> (Int, Int, Int) {
  (
    tab.count(css(".bundle.tone-dark i, .bundle.tone-pale i")),
    tab.count(css(".bundle.tone-spare i")),
    tab.count(css(".bundle.tone-missing i")),
  )
}

test "the drawing has a stitch for each one, and the sum beside it agrees" {
  tab = open_tab("/")
  expect drawn_stitches(tab) == (86, 3, 0)
  expect tab.texts(css(".legend dt")) == ["K2", "*p2, k2; rep from * to end", "Left over"]
  expect tab.texts(css(".legend dd")) == ["2", "21 × 4 = 84", "3"]
  tab.click("Back, Armholes, Line 16, size XL")
  expect drawn_stitches(tab) == (87, 2, 0)
  tab.click("Sleeves, Rnd 13, size M")
  expect drawn_stitches(tab) == (50, 0, 2)
  expect tab.texts(css(".legend dd")) == ["10 × 5 = 50", "2"]
}

// How many of a size's lines are drawn as sound, as first faults, as following and as unchecked.
fn strand(tab: BrowserTab, size: Int) -> List<Int> {
  row = ".strand:nth-child({size + 2})"
  [
    tab.count(css("{row} .sound")),
    tab.count(css("{row} .first")),
    tab.count(css("{row} .follows")),
    tab.count(css("{row} .unread, {row} .unchecked")),
  ]
}

test "the strands and the tally show each size's faults, and a repair only changes its own" {
  tab = open_tab("/")
  expect tab.texts(css(".names .piece")) == ["Back", "Sleeves", "Collar"]
  expect tab.texts(css(".tally li"))
    == ["3 first faults", "7 errors that follow", "4 lines unchecked"]
  expect strand(tab, 0) == [21, 0, 0, 4]
    and strand(tab, 2) == [14, 1, 6, 4]
    and strand(tab, 3) == [19, 1, 1, 4]
  tab.click("Accept: Cast on 98 instead of 89")
  expect strand(tab, 2) == [21, 0, 0, 4] and strand(tab, 3) == [19, 1, 1, 4]
  expect tab.count(css(".bead.corrected")) == 1
  expect tab.attribute(css(".bead.corrected"), "data-tip") == "Back, Cast-on: 98 sts"
  expect tab.texts(css(".tally li"))
    == ["2 first faults", "1 error that follows", "4 lines unchecked"]
}

test "a knot opens its query, even one that's settled" {
  tab = open_tab("/")
  tab.click("Leave as printed")
  tab.click("Line 7 in size L")
  expect tab.texts(css(".answer strong")) == ["Left as printed"]
  tab.click("Reopen")
  expect open_sizes(tab) == ["L", "XL", "M", "?"]
}

const cowl = """
  Cowl
  Sizes: Child (Adult)
  CO 60 (82) sts.
  Rnd 1: *K2, p2; rep from * to end.
  Rnd 2: *K2, k2tog; rep from * to end. (45 (60) sts)
  """

test "a pasted pattern replaces the sample, and Undo brings that back" {
  set_time_limit(120s)
  tab = open_tab("/")
  tab.click("Paste a pattern")
  tab.type("Pattern", cowl)
  tab.click("Check it")
  expect tab.texts(css("h1")) == ["Cowl"] and open_sizes(tab) == ["Adult"]
  tab.click("Undo")
  expect tab.texts(css("h1")) == ["Harbour Pullover"]
}

test "the dialog says what it can read, and won't check nothing" {
  set_time_limit(120s)
  tab = open_tab("/")
  tab.click("Paste a pattern")
  expect tab.is_disabled("Check it")
  tab.type("Pattern", cowl + "\nRnd 3: MB around")
  expect tab.is_visible(
    "4 instructions in 2 sizes. 1 can’t be read, and will be reported as unchecked."
  )
}

test "Escape keeps a draft, and Cancel throws it away" {
  set_time_limit(120s)
  tab = open_tab("/")
  tab.click("Paste a pattern")
  tab.type("Pattern", cowl)
  tab.press("escape")
  expect tab.texts(css("h1")) == ["Harbour Pullover"]
  tab.click("Paste a pattern")
  expect tab.value("Pattern") == cowl
  tab.click("Cancel")
  tab.click("Paste a pattern")
  expect tab.value("Pattern") == ""
}

test "editing the text keeps a correction, unless its line is changed" {
  set_time_limit(120s)
  tab = open_with(cowl)
  tab.click("Accept: Cast on 80 instead of 82")
  tab.click("Edit text")
  tab.type("Pattern", cowl.replace("Cowl\n", "Snood\n\n"))
  tab.click("Check it")
  expect tab.texts(css(".settled small")) == ["Snood, Cast-on, size Adult"]
    and open_sizes(tab) == []
  tab.click("Edit text")
  tab.type("Pattern", tab.value("Pattern").replace("CO 60", "Cast on 60"))
  tab.click("Check it")
  expect open_sizes(tab) == ["Adult"]
  expect tab.has_text(css(".toast"), "1 verdict was dropped")
}

test "a pattern can be opened from a text file, but not from a PDF" {
  set_time_limit(120s)
  tab = open_tab("/")
  tab.click("Paste a pattern")
  tab.add_file("cowl.pdf", "application/pdf", [0x25, 0xff, 0xfe])
  tab.type(css("input[type=file]"), "cowl.pdf")
  expect tab.has_text(css(".toast"), "That isn’t a plain text file") and tab.value("Pattern") == ""
  tab.add_file("cowl.txt", "text/plain", cowl.bytes)
  tab.type(css("input[type=file]"), "cowl.txt")
  expect tab.value("Pattern") == cowl
}

test "teaching a stitch checks the rows that were behind it, and forgetting it unchecks them" {
  tab = open_tab("/")
  tab.click("Collar, Rnd 2")
  tab.type("Stitches it uses", "4")
  expect tab.is_disabled("Teach it")
  tab.type("Stitches it makes", "-1")
  expect tab.is_disabled("Teach it")
  tab.type("Stitches it makes", "4")
  tab.click("Teach it")
  expect open_sizes(tab) == ["L", "XL", "M", "2X"]
  expect tab.texts(css(".query h2")) == ["Says 82 sts but makes 80"]
  expect tab.texts(css(".tally li"))[2] == "0 lines unchecked"
  tab.click("Forget C4F")
  expect open_sizes(tab) == ["L", "XL", "M", "?"]
}

test "a line can be reworded, and the page says first whether that would help" {
  tab = open_tab("/")
  tab.click("Collar, Rnd 2")
  expect tab.is_disabled("Reword")
  tab.type("Reword the line", "Rnd 2: *cable, p2; rep from * to end.")
  expect tab.is_visible("It would still be unchecked. The page doesn’t know “cable”.")
  tab.type("Reword the line", "Rnd 2: *K4, p2; rep from * to end.")
  expect tab.is_visible("The page can read that.")
  tab.click("Reword")
  expect open_sizes(tab) == ["L", "XL", "M", "2X"]
    and tab.texts(css(".settled span")) == ["Reworded"]
}

test "leaving an unread row doesn't pass its counts" {
  tab = open_tab("/")
  tab.click("Collar, Rnd 2")
  tab.click("Leave unchecked")
  expect open_sizes(tab) == ["L", "XL", "M"]
    and tab.texts(css(".tally li"))[2] == "4 lines unchecked"
}

test "settling the whole sample yields its corrected text, and nothing else is changed" {
  tab = open_tab("/")
  tab.click("Accept: Cast on 98 instead of 89")
  tab.click("Accept: Change “6 more times” to “7 more times”")
  tab.click("Accept: Print 50 instead of 52")
  tab.type("Stitches it uses", "4")
  tab.type("Stitches it makes", "4")
  tab.click("Teach it")
  tab.click("Accept: Print 80 instead of 82")
  expect tab.is_visible("Every row adds up")
  tab.click("See the corrected pattern")
  expect tab.is_visible("4 lines corrected") and tab.count(css(".document .alert")) == 0
  tab.click("Copy")
  expected = sample.text
    .replace("82 (90, 89, 106", "82 (90, 98, 106")
    .replace("4 (5, 6, 6, 8) more", "4 (5, 6, 7, 8) more")
    .replace("50 (52, 55", "50 (50, 55")
    .replace("75, 80, 82)", "75, 80, 80)")
  expect tab.copied() == expected + "\n"
}

test "a repair to a number that the sizes share leaves the other size as it was" {
  tab = open_with("Sizes: S (L)\nCO 10 (11) sts\nKnit (10 (11) sts)\nK2, *p2, k2; rep from *")
  tab.click("Accept: Change “K2” to “K3”")
  expect tab.is_visible("Every row adds up")
  tab.click("Corrected pattern")
  tab.click("Download")
  expect tab.downloads().map(file => file.name) == ["Untitled pattern - corrected pattern.txt"]
  tab.click("Copy")
  expect tab.copied()
    == "Sizes: S (L)\nCO 10 (11) sts\nKnit (10 (11) sts)\nK2 (3), *p2, k2; rep from *\n"
}

test "the letter has her question, and neither result hides what's still wrong" {
  tab = open_with(cowl + "\nRnd 3: MB around")
  tab.click("Ask the designer")
  tab.type("Your question", "Is it 80?")
  tab.click("Add to the letter")
  tab.click("Leave unchecked")
  expect tab.is_visible("Every query has a verdict")
  tab.click("Read the letter")
  expect tab.texts(css(".letter h3")) == ["Questions for you", "Not checked"]
  expect tab.texts(css(".letter li strong"))
    == ["Cowl, Rnd 1, size Adult (line 4)", "Cowl, Rnd 3 (line 6)"]
  expect tab.is_visible("Is it 80?") and tab.is_visible("This also throws out line 5.")
  tab.click("Corrected pattern")
  expect tab.is_visible(
    "This text still has 1 fault and 1 unchecked line. The letter lists what’s left."
  )
}

test "text with no rows in it isn't passed as correct" {
  tab = open_with("Dear editor,\nThe pattern is attached.")
  expect tab.texts(css(".finished h2")) == ["No rows were found"]
}

test "the table has each line's count in each size, and a wrong one leads to its query" {
  tab = open_with(cowl + "\nRnd 3: MB around\nKnit.")
  tab.click("Counts")
  expect tab.texts(css(".count")) == [
    "60", "82", "60", "80 of 82", "60 → 45", "80 of 82", "unchecked", "unchecked", "unchecked",
    "unchecked",
  ]
  tab.click("Line 7 in size Child: Unchecked, since it depends on line 6")
  expect tab.texts(css("blockquote mark")) == ["MB"]
}

test "every tab fits a phone" {
  set_time_limit(120s)
  tab = open_tab("/")
  tab.resize(360, 740)
  for name in ["Counts", "Corrected pattern", "Letter", "Queries"] {
    tab.click(name)
    expect not tab.overflows_horizontally(css("html"))
  }
}

test "a slip that several sizes share can be mended in just those, as one step" {
  tab = open_with(
    "Sizes: S (M, L, XL)\nCO 10 (12, 14, 16)\nKnit (10 (12, 14, 16) sts)\nk2tog, k to end (8 (11, 12, 10) sts)"
  )
  expect open_sizes(tab) == ["S", "L", "XL"]
  tab.click("Accept, and do the same in size L")
  expect open_sizes(tab) == ["XL"] and tab.texts(css(".settled span")) == ["8 → 9", "12 → 13"]
  tab.click("Undo")
  expect open_sizes(tab) == ["S", "L", "XL"]
}

test "the queue can be worked from the keyboard" {
  tab = open_tab("/")
  tab.press("k")
  expect tab.texts(css(".query h2")) == ["Unchecked"]
  tab.press("a")
  tab.press("j")
  tab.press("a")
  tab.press("s")
  expect tab.texts(css(".settled span")) == ["89 → 98", "Left as printed"]
  tab.press("ctrl+z")
  expect open_sizes(tab) == ["XL", "M", "?"]
  tab.press("?")
  expect tab.is_visible("What the page reads")
}

test "holding a key down settles only one query" {
  tab = open_tab("/")
  tab.key_down("s")
  tab.key_repeat("s")
  tab.key_up("s")
  expect tab.count(css(".settled span")) == 1
}

test "a key settles nothing while she's writing, or looking at another tab" {
  tab = open_tab("/")
  tab.click("Ask the designer")
  tab.press_in("Your question", "a")
  tab.click("Letter")
  tab.press("s")
  tab.click("Queries")
  expect open_sizes(tab) == ["L", "XL", "M", "?"]
}

test "a fault below an unsettled one says that its count is in doubt" {
  tab = open_with("CO 11\nRow 1: *k2, p2; rep from *\nRow 2: Knit (50 sts)")
  expect tab.count(css(".query .alert")) == 0
  tab.click("Row 2")
  expect tab.texts(css(".query .alert")) == [
    "The fault at Row 1 may change the count that this starts from, so it’s best settled first.",
  ]
}

test "a row that needs more stitches than it has is drawn with them missing" {
  tab = open_with("CO 10\nk10\nk4, k2tog, k40, p40")
  expect tab.texts(css(".query h2")) == ["Needs 86 sts but has 10"]
    and drawn_stitches(tab) == (10, 0, 76)
  expect tab.is_visible("No small repair was found. It may be one for the designer.")
}

test "shaping to a length is unchecked, and each such line is counted once" {
  tab = open_with(
    "CO 10 (12)\nRow 1: k0 (1), [m1] 0 (1) times, k to end\nRep Row 1 until it measures 5 cm\nMB, k to end\nKnit."
  )
  expect open_sizes(tab) == ["?", "?"] and tab.texts(css(".tally li"))[2] == "3 lines unchecked"
}

test "verdicts still count while the browser can't save them" {
  tab = open_tab("/")
  tab.set_storage_full(true)
  tab.click("Accept: Cast on 98 instead of 89")
  expect open_sizes(tab) == ["XL", "M", "?"]
}

test "clicking and typing at random breaks nothing" {
  set_time_limit(180s)
  tab = open_tab("/")
  tab.run_random_steps(60)
  expect tab.count(css("h1")) == 1
}
