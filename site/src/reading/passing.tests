import ../tests/helpers/counting { ends }

fn after(text: Str) -> Text { ends("CO 10, pm, CO 10, pm, CO 10.\nRnd 1: Knit.\n{text}") }

test after {
  "Rnd 2: Knit, slipping markers."                            => "10|10|10"
  "Rnd 2: K2tog, k (slipping all markers) to end. (29 sts)"   => "9|10|10"
  "Slipping markers as you come to them, knit."               => "10|10|10"
  "Work even, slipping markers, until piece measures 10 cm."  => "10|10|10"
  "Knit 3 rnds, slipping markers."                            => "10|10|10"
  "Rep Rnd 1 twice, slipping markers."                        => "10|10|10"
  "Rnd 2: K to end, removing markers."                        => "30"
  "Rnd 2: K1, k2tog, k to last st, k1, removing markers as you go. (29 sts)" => "29"
  "Rnd 2: Removing markers, *k4, k2tog; rep from * around."   => "25"
  "Rnd 2: With CC, removing markers, knit."                   => "30"
  "Rnd 2: K15, removing markers, k to end."                   => "20|10"
  "Rnd 2: K15, slipping markers, k to end, removing markers." => "10|20"
  "Rnd 2: K15, then removing markers, k to end."              => "10|20"
  "Rnd 2: K to m, sm, k5, pm, k to end, removing markers."    => "10|5|15"
  "Rnd 2: K15, removing markers, k to m, rm, k to end."       => "30"
  "Rnd 2: K5, slipping markers, pm, removing markers, k25."   => "5|5|10|10"
  "Rnd 2: K5, pm, k25. Work 1 rnd even, removing markers."    => "30"
  "Work 1 rnd even, removing markers. K5, pm, k25."           => "5|25"
  "Rnd 2: Work even, removing markers."                       => "30"
  "Knit 2 rnds, removing markers."                            => "30"
  "Rep Rnd 1 twice, removing markers."                        => "30"
  "Work even, removing marker A."                             => "?"
}

test "only a whole row that's worked removing markers makes their places known again" {
  lost = "Inc 2 sts evenly.\n"
  for row in ["Knit", "Work even", "Dec 2 sts evenly", "Rep Rnd 1 until it measures 5 cm"] {
    expect (
      row,
      after("{lost}{row}, removing markers.\nK5, pm, k to end.\nK5, sm, k to end.").has('|'),
    ) == (row, true)
  }

  expect after("{lost}K5, pm, k to end, removing markers.") == "5|27"
  expect after("{lost}K31, removing markers, k1.\nK5, pm, k to end.\nK5, sm, k to end.") == "?"
  expect after("{lost}K to m, sm, k to end, removing markers.") == "?"
}

test "a marker that's removed as it's passed can be worked across, or be at the edge" {
  expect after("K9, k2tog, k to end, removing markers.\nK5, pm, k to end.") == "5|24"
  expect ends("CO 30\nRow 1: K30, pm\nRow 2: Purl\nRow 3: Knit, removing markers") == "30"
}
