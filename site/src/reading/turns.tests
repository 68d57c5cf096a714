import ./manuscript

fn words_for(cues: [Cue], numbers: [rows.Count]) -> Text {
  cues
    .map(cue => match cue {
      :rows(amount) => if amount.value(numbers) % 2 == 0 { "even" } else { "odd" }
      :some_rows => "some"
      :next_is(side) => "{side.name}"
      :numbered(number, skips) => if skips { "skip to {number}" } else { "row {number}" }
      :new_way => "new way"
      :stray_marker => "stray"
      :unread_stitches => "unread"
      :no_markers => "none"
    })
    .join(", ")
}

// The last line's cues in the second size: before it, to its first round, between and after.
fn cues(text: Str) -> Text {
  pattern =
    manuscript.read("Sizes: S (M)\nCO 30\nRow 1 (RS): K5, pm, k25\n{text}".lines(), []).pattern
  some(:work(work)) = pattern.instructions.last() else return "unread"
  course = work.course
  [course.before, course.first, course.between, course.after]
    .map(some_cues => words_for(some_cues, pattern.numbers[1]))
    .join("/")
}

test cues {
  "Row 2 (WS): Purl."                           => "row 2, wrong///"
  "Row 3: Knit."                                => "skip to 3///"
  "Rows 2-5: Knit.\nRow 6: Knit."               => "row 6///"
  "Next row (right side): Knit."                => "right///"
  "With WS facing, p30. Work 3 (4) rows even."  => "wrong///even"
  "Work 3 rows even. K30."                      => "odd///"
  "Knit 3 rows."                                => "odd///"
  "Knit the knits and purl the purls."          => "odd///"
  "Beg with a WS row, work 10 rows in st st."   => "wrong, even///"
  "Change to larger needles."                   => "///"
  "Work even."                                  => "some///"
  "Work 2 cm in rib and 3 rows in garter st."   => "some, odd///"
  "Work even for 10 cm, ending with a WS row."  => "some, right///"
  "Work even for 10 cm, ending with RS facing." => "some, right///"
  "Next row: Work even."                        => "///"
  "Next row: Work 4 rows even."                 => "///odd, even"
  "Next 4 rows: Work 4 rows even."              => "///"
  "Rep Row 1 until it measures 5 cm, end on a RS row." => "///some, some, some, wrong"
  "Rep Row 1 every 4th row twice."              => "/odd/odd/"
  "Rep Row 1 every 4 (3) rows twice."           => "/even/even/"
  "Rep Row 1 every 4th (6th) row twice."        => "/odd/odd/"
  "Rep Row 1 every 4th (3rd) row twice."        => "/some/some/"
  "Row 2: Purl.\nRep Row 1 every RS row twice." => "/even, right/odd, right/"
  "Row 2: Purl.\nRows 3-10: Rep Row 1 every 4th row." => "row 3/even/odd/odd"
  "Work even.\nRep Row 1 every 4th row twice."  => "/some/odd/"
  "Dec 1 st at each end of every 4th row twice." => "/odd/odd/"
  "Dec 1 st at each end of every RS row twice." => "/some, right/odd, right/"
  "Dec 1 st each end of next row, then every 3rd row twice." => "//even/"
  "Dec 1 st at each end of next WS row."        => "/some, wrong//"
  "Pm."                                         => "///"
  "Place marker for beg of row."                => "///"
  "Pm at underarm."                             => "stray///"
  "K30. Place marker A."                        => "///stray"
}

test "an interval counts from the end of one before it" {
  expect cues("Rep Row 1 every 4th row twice.\nRep Row 1 every other row twice.") == "/odd/odd/"
}
