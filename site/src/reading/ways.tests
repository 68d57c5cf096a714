import ./manuscript

// Each line is "o" in the round or "=" flat, with a "!" where that changes.
fn ways(text: Str) -> Text {
  manuscript.read(text.lines(), []).pattern.instructions
    .map(instruction => {
      course = match instruction {
        :work(work) => work.course
        :cast_on(start) | :cast_on_if_empty(start) => start.course
        :note | :unread => return "-"
      }

      "{if course.before.has(:new_way) { "!" } else { "" }}{if course.is_round { "o" } else { "=" }}"
    })
    .join(" ")
}

test ways {
  "CO 9\nKnit\nR1: Knit"                                       => "= = ="
  "CO 9\nWork in rib for 5 cm.\nRnd 1: K to end of row\nKnit"  => "o o o o"
  "CO 9\nKnit\nKnit around"                                    => "o o o"
  "CO 9\nKnit 3 rounds"                                        => "o o"
  "Pick up 9 sts around neck\nRow 1: Knit"                     => "= ="
  "CO 9. Pm and join to work in the round.\nRow 1: Knit\nRow 2: Knit" => "o o o"
  "CO 9, pm for beg of rnd.\nRow 1: Knit"                      => "o o"
  "CO 9\nJoin in the round, being careful not to twist.\nKnit" => "o o o"
  "CO 9 and join.\nRow 1 (WS): Purl"                           => "o !="
  "CO 9. Join CC.\nKnit"                                       => "= ="
  "CO 9\nRow 1: Knit around\nRow 2: Knit"                      => "o o o"
  "CO 9\nRnd 1: Knit\nNext row: Knit\nKnit"                    => "o o != ="
  "CO 9\nRow 1: Knit. Join in the round.\nKnit"                => "= = !o"
  "CO 9\nRow 1: Knit\nJoin in the round.\nRow 2: Knit"         => "= = !o o"
  "CO 9\nRnd 1: Knit\n# Back\nCO 9\nKnit"                      => "o o - = ="
  "CO 9\nKnit\n# Sleeve\nCO 9\nRnd 1: Knit"                    => "= = - o o"
}
