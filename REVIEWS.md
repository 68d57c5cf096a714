# Reviews

## 2027-01-09, of 1379eca

I read the code and the claims, and tried about 100 hand-written patterns. They had prose that looks like a cast-on or a total, repeats of repeats, rows for one size, and "Count stays the same" beside each of the other rules. On the page I tried editing the text, Undo and a reload, replacing the pattern, two tabs, full storage, keys behind a dialog, Counts at 390 px, and a yoke of 158 lines in 12 sizes.

I also ran 2,500 generated patterns through some 4,400 repairs and 600 of the new verdict. None panicked, no repair changed another size, the verdict never changed the text, and each corrected text read back. I found no proved claim to be false. The bugs are all in reading the text and in keeping verdicts, and the first input of each was seen in Chromium.

### Bugs, worst first

**1. "Begin with 4 rounds" is taken for a cast-on of 4 stitches.**

    Cast on 80 sts.
    Rnd 1: *K2, p2; rep from * around.
    Body
    Begin with 4 rounds in garter stitch.
    Rnd 2: Knit. (80 sts)

- Right: line 4 casts nothing on, so it has 80 sts or is unchecked, as it is with "4 rows".
- Seen: line 5 "Says 80 sts but makes 4". "Print 4 instead of 80" and "Cast on 80 instead of 4" are offered, and the second writes "Begin with 80 rounds in garter stitch" into the corrected pattern.
- It also hides faults. If the cast-on is 82 sts, and the only row is that rib round below "Begin with 4 rounds", the letter says that every row adds up. "Begin with 2 inches of ribbing" and "Start with 4 mm needles" start a count too, even below an unread row, whose dependent lines are then counted.

**2. A repeat of rows leaves out the shaping of a repeat among them.**

    Cast on 20 sts.
    Row 1 (RS): K1, m1, k to end.
    Row 2 and all WS rows: Purl.
    Rows 3–6: Rep Rows 1–2 twice.
    Row 7: Knit. (23 sts)
    Rep Rows 1–8 once more. (26 sts)

- Right: Rows 1, 3 and 5 each add one, so 26 is correct. The page gets 26 when line 4 leaves out "twice".
- Seen: line 6 "Says 26 sts but makes 24", and printing 24 is offered. With "(24 sts)" printed, the letter says that every row adds up.

**3. After "Count stays the same" on "Size L only:", that size's rows are counted in every size.**

    Sizes: S (M, L)
    Cast on 40 (44, 48) sts.
    Size L only:
    Next row: K1, ssk, k to last 3 sts, k2tog, k1.
    All sizes:
    Next row: Purl. 40 (44, 46) sts.

Give the verdict on lines 3 and 5. It's offered for both, and true of both, since neither works a stitch.
- Right: the pattern is correct. README.md says that rows for only some sizes are unchecked, and that the verdict is about one line, with the usual rules below it. So lines 4 and 6 should stay unchecked.
- Seen: line 4 decreases in S and M too. Line 6 is a first fault in both, and the repairs turn it into "38 (42, 46) sts". With that wrong total printed, the letter says that every row adds up. "# Size L only" does the same.

**4. "Rep dec row" repeats an older row, and not the dec row just above it.**

    Cast on 60 sts.
    Dec row (RS): K1, ssk, k to last 3 sts, k2tog, k1. (58 sts)
    Next row: Purl.
    Shape neck
    Row 1 (dec row): K1, ssk, k to end. (57 sts)
    Row 2: Purl.
    Rep dec row every RS row 4 more times. (53 sts)

- Right: 53, from the neck's dec row, or else unchecked. The page does take the later row when its label is "Next row (dec row)".
- Seen: line 7 "Says 53 sts but makes 49", with no sign of doubt. Printing 49, or "2 more times", is offered. "Rnd 2 (inc):" below an "Inc rnd:" does the same.

**5. Editing the text can move a verdict to another piece, without a word.**

    Back
    Cast on 42 sts.
    Row 1: *K2, p2; rep from * to end.
    Bind off.
    Front
    Cast on 42 sts.
    Row 1: *K2, p2; rep from * to end.
    Bind off.

On the back's Row 1, ask "Should the back be 44?". Then use Edit text to put the front above the back.
- Right: the question stays with the back, as the dialog promises, or is dropped with the usual notice.
- Seen: the letter has it under "Front, Row 1", the back's query is open again, and nothing is said to be dropped.
- A repair and "Count stays the same" move the same way. Passed on the back's "Follow the chart.", that verdict ends up on the front's, which is then counted and listed in the letter on a word that she never gave.

**6. A wrong total goes unchecked, and the letter says that every row adds up.**

    Sizes: S (M)
    Cast on 40 (44) sts.
    Cont straight until sleeve meas 30 cm. Total 40 (46) sts.

Give line 3 "Count stays the same".
- Right: the ticket says that a total at its end is checked like any other, so size M says 46 but makes 44. A total that can't be read should leave the line unchecked.
- Seen: no fault and no unchecked line. It's the same when the line ends "You will have 40 (46) sts.", ", leaving 40 (46) sts." or "(40 (46) sts) Break yarn."
- Plain work does this with no verdict. After "Sizes: S (M, L)" and "Cast on 40 (44, 48) sts.", "Work 3 rows even (40, 46, 48)." passes.

**7. "Rep last 2 rows" repeats rows that aren't the last two.**

    Cast on 40 sts.
    Row 1: K2tog, k to end.
    Next row: Work 3 rows even.
    Rep last 2 rows twice.

- Right: line 4 is unchecked, which README.md says of a repeat that reaches back past "Work 3 rows even". It is, without the label "Next row".
- Seen: Row 1 is worked twice more, for 37 sts, and the letter says that every row adds up. It's the same with "Next row: Work even until piece measures 10 cm."

**8. A question on an unchecked line stays in the letter when its count changes.**

    Cast on 40 sts.
    Row 1: K2tog, k to end. (38 sts)
    Row 2: K2, frob, k to end.

On Row 2, ask "There are 39 sts here. How many should be left?". Then on Row 1 accept "Cast on 39 instead of 40".
- Right: Row 2 now starts from 38. By the owner's rule the letter never has a question that was written for other counts, so the query reopens.
- Seen: the query stays settled, and the letter still says that there are 39.

### For the owner to decide

These look deliberate, and most are named in README.md. In each, the page reports a fault in a correct pattern and offers to change it, or misses a real one. I've left out the readings that you have already ruled on.

- **A size that's named another way.** With "Sizes: S (M, L)", "Large: K1, ssk, k to last 3 sts, k2tog, k1." is worked in all three sizes.
- **A label before added stitches.** On 80 sts, "Underarm: Cast on 8 sts." starts a count of 8, and printing 8 is offered for a correct "(88 sts)" below it.
- **"In pattern" after shaping rows.** After a decrease row and a purl row, "Continue in pattern for 10 more rows. (34 sts)" is taken as even, and printing 39 is offered.
- **An instruction in a note.** "Note: work the next row twice." is passed over, so the next total is called wrong.
- **A rib that's only named.** "Work in k2, p2 rib for 10 rnds" on 42 sts adds up, though the rib doesn't fit the round.
- **The stitch that's left after a bind-off.** On 40 sts, "K10, bind off 20 sts, k9" is a fault, though some designers count that way.
- **"Rep from \* 4 times"** is 5 in all. On 40 sts, "\*K2tog, k8; rep from \* 4 times" is first offered a cast-on of 50, and the query doesn't say that it fits as 4 in all.
- **"The last 2 rows" where the WS rows are implied.** After "Row 1 and all WS rows: Purl" and increases on Rows 2 and 4, "Rep last 2 rows 3 more times" adds 6. A knitter who takes that as Rows 3 and 4 adds 3.
- **A change with no brackets.** "… k2tog, k1. -2 sts" is read as a total of 2, and the repair writes "-38 sts".
- **"Count stays the same" on the next piece's cast-on.** If the back isn't bound off, it's offered for the front's unread "Cast on 42 sts by the thumb method." The front is then counted from the back, and a repair for the front changes the back's cast-on.
- **That verdict on "Move BOR 3 sts to the left."** The markers are taken to stay where they were, so a correct "K2, sm" below is offered "K5".
- **A repair outlives the verdict that it rested on.** Pass "Follow the chart.", accept "Print 40 instead of 36" below it, and reopen the verdict. The letter then has that line both as corrected and as not checked. The ticket's third "must hold" could be read to rule this out.
