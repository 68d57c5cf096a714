import ./offers
import ./review as reviewing

const mitt = """
  Mitt
  Sizes: S (M, L)
  CO 40 (45, 48) sts
  Rnd 1: *k2, p2; rep from *
  Rnd 2: Knit (40 (44, 49) sts)
  Knit (41 (44, 49) sts)
  Rnd 4: *MB; rep from *
  Knit
  """

fn written(job: Job) -> Text { plain_text(reviewing.review(job), job) }

test "the letter has each verdict, and says what's unsettled or unchecked" {
  var job = Job { text: mitt }
  found = reviewing.review(job)
  job.decide(offers.offers(found, found.queries[0])[0].verdict)
  job.decide(found.queries[1].verdict(:asked("Is 49 a slip?\nI make it 48.")))
  expect written(job) == """
    Stitch count queries: Mitt

    I’ve counted the stitches in sizes S, M and L, and here is what I found.

    Questions for you

    1. Mitt, Rnd 2, size L (line 5)
       “Rnd 2: Knit (40 (44, 49) sts)”
       Is 49 a slip?
       I make it 48.
       This also throws out line 6.

    Corrections I’ve made

    1. Mitt, Cast-on, size M (line 3)
       Was: CO 40 (45, 48) sts
       Now: CO 40 (44, 48) sts

    Not settled yet

    1. Mitt, Line 6, size S
       “Knit (41 (44, 49) sts)”
       It starts with 40 sts and ends with 40, but the printed total is 41.

    Not checked

    1. Mitt, Rnd 4 (line 7)
       “Rnd 4: *MB; rep from *”
       I haven’t checked this line.
       Nor have I checked line 8.

    """
}

test "the letter only says that every row adds up if every row was counted" {
  expect written(Job { text: "CO 4\nk4" }).contains("every row adds up")
  expect not written(Job { text: "CO 4\nMB" }).contains("every row adds up")
  expect written(Job { text: "Dear editor," }).contains("I found no rows to count.")
}

test "a fault that's left as printed is still reported" {
  var job = Job { text: "CO 4\nk5" }
  job.decide(reviewing.review(job).queries[0].verdict(:left))
  expect sections(reviewing.review(job), job).map(section => section.title) == ["Left as printed"]
}

test "rows that come after the bind-off, with no count of their own, are in the letter" {
  text = "Cast on 40 sts.\nRow 1: Knit.\nBind off.\n\nEdging\n*Ssk, yo; rep from * to end.\nKfb in each st."
  expect written(Job { text }) == """
    Stitch count queries: Untitled pattern

    I’ve counted the stitches, and here is what I found.

    Not checked

    1. Edging, Line 6
       “*Ssk, yo; rep from * to end.”
       I haven’t checked this line.
       Nor have I checked line 7.

    """
}
