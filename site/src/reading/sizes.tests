import ../tests/helpers/counting { counted }
import ./manuscript

fn found(text: Str) -> Text { manuscript.read(text.lines(), []).sizes.join("|") }

test found {
  "Size: M\nCO 8"                                  => "M"
  "Size: S (M, L)\nCO 8"                           => "One size"
  "Sizes: One size\nCO 8"                          => "One size"
  "Sizes: 50 (cm)\nCO 8"                           => "50"
  "SIZES: S (M)\nCO 8"                             => "S|M"
  "Sizes: 81, 91, 102 cm\nCO 8"                    => "81|91|102 cm"
  "Sizes: 32 (36) (in.)\nCO 8"                     => "32|36"
  "Sizes: in (out)\nCO 8"                          => "in|out"
  "Sizes: cm\nCO 8 (9)"                            => "1|2"
  "Size: S (M)\nCO 8\nWork even for 20 (22) cm"    => "S|M"
  "CO 8\nRow 1: C4F, k4 (5, 6)"                    => "1|2|3"
  "CO 8\nNote: it blocks to 20 (51) in (cm)\nKnit" => "One size"
}

test "notes can't outvote the instructions" {
  expect found("Gauge: 4 (10) in (cm)\nNeedles: 7 (4)\nCO 8 (10, 12)") == "1|2|3"
}

test "a line of measurements doesn't hide the list of sizes below it" {
  expect found("Size: 8 inches (20 cm)\nSizes: S (M, L)\n{each("CO 8", "CO 8 (9, 8)")}") == "S|M|L"
}

test "otherwise the first list names the sizes, even if the instructions disagree with it" {
  expect found("Size: S (M)\nSizes: 32 (36)\nCO 8 (9)") == "S|M"
  expect counted("Sizes: S (M, L)\nSizes: 32 (36)\nCO 8 (9)") == "- - ?"
  expect counted("Size: One size\nCO 8\nKnit (8 (9) sts)\nKnit") == "- 8 ? ~"
}

test "a measurement is taken for sizes in an instruction, or after “Sizes:”" {
  expect found("CO 8\nWork even until it measures 20 (51) in (cm)") == "1|2"
  expect found("Size: One size\nCO 8\nWork even until it measures 20 (51) in (cm)") == "One size"
  expect counted("Size: One size\nCO 8\nWork even until it measures 20 (51) in (cm)") == "- 8 8"
  expect found("Sizes: 20 (51) in (cm)\nCO 8") == "20|51"
}

test "a row for one size isn't counted in them all" {
  text = "Sizes: S (M, L)\nCO 20 (22, 24)\nFor M and L: k2tog, k to end.\nKnit. (20 (21, 23) sts)"
  expect counted(text) == "- 20 ? ~"
}

test "whatever a size is called, a label or a heading that names it stops the count" {
  (listed, name) = each(
    ("Sizes: S (M, L)", "L"),
    ("Sizes: XL (2X, 3X)", "2X"),
    ("Sizes: Baby (Child, Adult)", "Child"),
    ("Sizes: XS/S (M/L, X-Large)", "X-Large"),
    ("Sizes: Teen (Adult Small, Adult Large)", "Adult Small"),
    ("Sizes: 1 (2, 3)", "Size 2"),
    ("To fit: M (L, XL)", "XL"),
  )
  above = "{listed}\nCO 20 (22, 24)\n"
  for words in ["{name}", "For {name}", "Armholes ({name})", "Row 1 ({name})", "{name} dec row"] {
    for lead in ["{words}: ", "{words}:\n", "{words}\n", "# {words}\n"] {
      expect (lead, counted("{above}{lead}k2tog, k to end.\nKnit.").ends_with("~")) == (lead, true)
    }
  }

  expect counted("{above}# All sizes\nArmholes: k2tog, k to end.") == "- 20 - 19"
  expect counted("# {name} Hat\n{above}") == "- - 20"
}

test "an age after the list's last bracket changes nothing, just as “cm” doesn't" {
  age = each("month", "months", "mos", "year", "years", "yrs", "Years", "MOS.")
  for list in ["2 (4, 6)", "0-3 [3-6, 6-12]", "1 (2) [3]", "Newborn (3 months, 6 months)"] {
    for ending in [" {age}", age, " ({age})", ", {age}. "] {
      for label in ["Sizes", "Size"] {
        text = "{label}: {list}{ending}\nCO 8 (9, 10)"
        expect (text, found(text)) == (text, found("{label}: {list}\nCO 8 (9, 10)"))
      }
    }
  }
}

test "anywhere else, it's part of a size's name" {
  expect found("Sizes: Newborn (3 months, 6 months)\nCO 8") == "Newborn|3 months|6 months"
  expect found("Sizes: 2, 4, 6 years\nCO 8") == "2|4|6 years"
  expect found("Sizes: Week (Month, Year)\nCO 8") == "Week|Month|Year"
}

test "a heading that names one of the ages stops the count" {
  for heading in ["# 6 years", "# For 4-6 yrs"] {
    expect counted("Sizes: 2 (4, 6) years\nCO 8 (9, 10)\n{heading}\nk2tog, k to end") == "- 8 ? ~"
  }
}
