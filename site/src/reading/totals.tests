import ../tests/helpers/counting { counted }
import ./manuscript { read }

type CastOn = Int where 20 <= it <= 9000
type Few = Int where 1 <= it <= 9

fn ways_to_print(total: Int, change: Int) -> List<Text> {
  (sign, verb) = if change < 0 { ("-", "dec'd") } else { ("+", "inc'd") }
  [
    "({total} sts)",
    "({total.with_commas()} sts)",
    "- {total.with_commas()} sts",
    "—{total} sts",
    "({sign}{change.abs()} sts)",
    "[{sign} {change.abs()} sts; {total} sts]",
    "({change.abs()} sts {verb}, {total.with_commas()} sts)",
  ]
}

test "however a count is printed, it's queried just when it's wrong" (start: CastOn, few: Few) {
  for (stitch, change) in [("BO", -few), ("CO", Int(few))] {
    row = "CO {start.with_commas()} sts\n{stitch} {few}, k to end."
    after = start + change
    for way in ways_to_print(after, change) {
      expect (way, counted("{row} {way}")) == (way, "{start} {after}")
      expect read("{row} {way}".lines(), []).sizes.size == 1
      expect (way, counted("{row}\n{way}").has('!')) == (way, false)
    }

    for way in ways_to_print(after + change, 2 * change) {
      expect (way, counted("{row} {way}")) == (way, "{start} {after}!")
    }
  }
}
