// Each pair of lines has different answers only because two lists of words differ.
import ../tests/helpers/counting { counted, ends }
import ../tests/helpers/reviewing { said }
import ./manuscript

fn in_piece(lines: Str) -> Text {
  counted("CO 40\nRow 1: Knit.\n{lines}").cut_last(' ').1 else ""
}

test in_piece {
  "Cast on 3 sts at beg of next 2 rows." => "46"
  "Pick up 3 sts at beg of next 2 rows." => "?"
  "K2, pick up 3 sts, k to end."         => "43"
  "K2, start with 3 sts, k to end."      => "?"
  "Work 2 rnds even."                    => "40"
  "Work 2 r even."                       => "?"
  "RS row: K2tog, k to end."             => "39"
  "RS rows: K2tog, k to end."            => "?"
  "Row 2: K to end of row."              => "40"
  "Row 2: K to end of rows."             => "?"
  "These 2 rnds form the rib."           => "-"
  "These 2 rounds form the rib."         => "?"
  "Rep Row 1 for 10 cm."                 => "40"
  "Rep Row 1 for 100 mm."                => "?"
  "Row 2: K2. Work in rib to end."       => "40"
  "Row 2: K2. Work in rib for 4 cm."     => "40!"
  "Change to 4 mm needles."              => "40"
  "Change to 16 inch needles."           => "?"
}

test "a misspelled cast-on still begins a piece, so a blank line can't start another" {
  expect counted("{each("Cast 80", "Pick up knit 80")}.\n\nCO 8") == "? - ?"
  expect counted("Frob 80 sts.\n\nCO 8") == "? - 8"
}

test "“Co” alone doesn't make prose a row" {
  expect counted("Sold by the Wool Co.") == "-" and counted("Sold to cast on.") == "?"
}

test "“cast off” begins as a cast-on does" {
  expect said("Cast off, k2, CO 3 frob").contains("The page can’t read this cast-on.")
  expect said("Bind off, k2, CO 3 frob").contains("It has no count to start from")
}

test "“R” doesn't say that it's a round" {
  expect ends("CO 30\nRnd 1: K5, pm, k25.\nRnd 2: K5, sm, k25.") == "5|25"
  expect ends("CO 30\nR1: K5, pm, k25.\nR2: K5, sm, k25.") == "!"
}

test "a list of sizes may end with an inch mark that a length can't" {
  mark = each("“", "\u{2033}")
  expect manuscript.read(["Sizes: 32 (36){mark}"], []).sizes == ["32", "36"]
  expect in_piece("Rep Row 1 for 4{mark}.") == "?"
}
