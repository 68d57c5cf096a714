// What the page can read, and its keyboard shortcuts.
import widgets/dialog
import widgets/shortcuts
import ../commands

data Topic { key title: Text, examples: List<Text>, remark: Text }

// Read from top to bottom, the examples are a pattern, which help.tests counts.
const topics: List<Topic> = [
  Topic {
    title: "Sizes and the starting count",
    examples: ["Sizes: S (M, L)", "Cast on 40 (44, 48) sts."],
    remark: "A unit after the sizes, such as “cm”, “months” or “years”, isn’t another size. “Pick up and knit” and “Start with” begin a count too. Until a piece is bound off, another needs a heading above it, and a blank line isn’t enough.",
  },
  Topic {
    title: "Rows and rounds",
    examples: [
      "Row 1 (RS): *K2, p2; rep from * to end.",
      "Row 2: K1, ssk, k to last 3 sts, k2tog, k1. (38 (42, 46) sts)",
      "Inc rnd: K1 (3, 5), [m1, k9] 4 times, k to end. (4 sts inc’d)",
    ],
    remark: "It knows k, p, sl, yo, m1, kfb, k2tog, ssk, skp, cdd, psso, BO, CO and their relatives. You can teach it others. “K6, k2tog around” is unchecked, since it needs a star or brackets to show what’s repeated.",
  },
  Topic {
    title: "Repeats of rows, and shaping",
    examples: [
      "Rep Row 2 every 4th row 3 (3, 4) more times.",
      "Bind off 3 sts at beg of next 2 rows.",
      "Dec 1 st at each end of every RS row until 20 (24, 24) sts rem.",
      "Work even until piece measures 10 cm.",
    ],
    remark: "“Rep from * 3 times” and “Rep Rows 1–2 3 times” are taken as 3 more times, unless they say “in all”. After a label such as “Rows 3–10”, a repeat has to come to that many rows in every size.",
  },
  Topic {
    title: "Markers",
    examples: [
      "Crown: Cast on 20 (22, 24) sts, pm, cast on 20 (22, 24) sts.",
      "Rnd 1: *K to 2 sts before m, k2tog, sm; rep from * around.",
      "Rnd 2: K to m, rm, k3, pm, k to end.",
    ],
    remark: "A row has to find each marker just where it slips, removes or goes to it, every time that it’s worked. The end of a round always has one, which “pm” and “rm” leave as it is. A marker that isn’t mentioned is slipped just before the next stitch, so an increase falls before it. One inside stitches that are bound off or held is dropped, and a new count has no old ones. The Counts tab has the stitches between them.",
  },
  Topic {
    title: "When “sm” is left out",
    examples: [
      "Rnd 3: [K to m, m1] twice.",
      "Rnd 4: *K to 2 sts before m, k2tog; rep from * around.",
    ],
    remark: "Once a “to m” has gone to a marker and no stitch is left before it, the next “to m” in that row slips it and goes to the next marker. It’s a mismatch if there’s none. A “to m” that begins at a marker which no earlier one went to, as in “K5, p to m”, stays at that marker. If the row then doesn’t fit, has no “sm” or “rm”, and has another marker or the end of a round beyond, it’s unchecked, since it isn’t clear which is meant. A row that fits on the nearer marker is taken that way without a word.",
  },
  Topic {
    title: "Which way a row meets its markers",
    examples: [
      "Row 3 (WS): P to m, sm, p to end.",
      "Work even until piece measures 10 cm, ending with a WS row.",
      "Next row: K22 (24, 26), sm, k to end.",
    ],
    remark: "Rounds meet them in the same order each time. Flat work turns after the cast-on and after every row, even one that’s only implied by “every 4th row” or a skipped number. After working to a length, only RS or WS in a label, or “ending with a WS row”, settles the side, and an earlier row has to have had one too. Until then a row with “sm”, “rm” or “to m” is unchecked, unless the markers are the same from both ends.",
  },
  Topic {
    title: "When the markers are lost",
    examples: ["Inc 4 sts evenly.", "Next row: Knit, removing markers."],
    remark: "Their places are unknown after a stitch that takes from both sides of one, shaping that’s spaced evenly, rows that move them and are repeated to a length, or words such as “Pm at underarm”. The count goes on, but a row with “sm”, “rm” or “to m” is unchecked until a whole row is worked “removing markers”. Those words are for the stitches before them, and “slipping markers” changes nothing. Named markers, such as “marker A”, are unchecked.",
  },
  Topic {
    title: "Lines with nothing to count",
    examples: ["# Any heading", "Note: anything at all"],
    remark: "Short rows, charts and rows for only some sizes are reported as unchecked.",
  },
]

pub view Help(on.close) {
  <dialog.Sheet side={:right} class="help" aria-label="Help" on.close={on.close()}>
    <header>
      <h2>"What the page reads"</h2>
      <button on.click={on.close()}>"Close"</button>
    </header>
    for topic in topics {
      <h3>{topic.title}</h3>
      <ul class="line-text">
        for example in topic.examples { <li>{example}</li> }
      </ul>
      <p class="muted">{topic.remark}</p>
    }
    <h3>"“Count stays the same”"</h3>
    <p class="muted">
      "This verdict is for a line within a piece that has no row’s label, and whose words the page can’t read, such as “Try on the sweater”. It isn’t for a line that names a size, such as “Size L only”. It says that the line ends with as many stitches as it began with, in every size, so any total at its end and the lines below are checked. The text isn’t changed. Counts marks the line, and the letter lists it under “Taken to leave the count alone”."
    </p>
    <p class="muted">
      "A repeat of the last few rows that reaches back past it is unchecked. The side is unknown after it, as after working to a length, and the markers are lost if it mentions one, or a stitch, shaping, a repeat, the start of the round, turning, a direction or rejoining. If you teach a stitch that makes the line readable, the page’s own reading wins."
    </p>
    <h3>"Questions"</h3>
    <p class="muted">
      "A question leaves the letter if its line’s counts change. The query reopens and shows it, so that you can revise it and add it again."
    </p>
    <h3>"Keys"</h3>
    <shortcuts.Sheet commands={commands.all}/>
    <p class="muted">
      "Your pattern and verdicts are kept in this browser, and are never sent anywhere."
    </p>
  </dialog.Sheet>
}
