# Reviews

## 2027-01-09, of 1379eca

I read the code and the claims, and tried about 100 hand-written patterns. They had prose that looks like a cast-on or a total, repeats of repeats, rows for one size, and "Count stays the same" beside each of the other rules. On the page I tried editing the text, Undo and a reload, replacing the pattern, two tabs, full storage, keys behind a dialog, Counts at 390 px, and a yoke of 158 lines in 12 sizes.

I also ran 2,500 generated patterns through some 4,400 repairs and 600 of the new verdict. None panicked, no repair changed another size, the verdict never changed the text, and each corrected text read back. I found no proved claim to be false. The bugs are all in reading the text and in keeping verdicts, and the first input of each was seen in Chromium.

### Bugs, worst first

**1. "Begin with 4 rounds" is taken for a cast-on of 4 stitches.**

    Cast on 80 sts.
    Rnd 1: *K2, p2; rep from * around.
    Body
    Begin with 4 rounds in garter stitch.
    Rnd 2: Knit. (80 sts)

- Right: line 4 casts nothing on, so it has 80 sts or is unchecked, as it is with "4 rows".
- Seen: line 5 "Says 80 sts but makes 4". "Print 4 instead of 80" and "Cast on 80 instead of 4" are offered, and the second writes "Begin with 80 rounds in garter stitch" into the corrected pattern.
- It also hides faults. If the cast-on is 82 sts, and the only row is that rib round below "Begin with 4 rounds", the letter says that every row adds up. "Begin with 2 inches of ribbing" and "Start with 4 mm needles" start a count too, even below an unread row, whose dependent lines are then counted.

**2. A repeat of rows leaves out the shaping of a repeat among them.**

    Cast on 20 sts.
    Row 1 (RS): K1, m1, k to end.
    Row 2 and all WS rows: Purl.
    Rows 3–6: Rep Rows 1–2 twice.
    Row 7: Knit. (23 sts)
    Rep Rows 1–8 once more. (26 sts)

- Right: Rows 1, 3 and 5 each add one, so 26 is correct. The page gets 26 when line 4 leaves out "twice".
- Seen: line 6 "Says 26 sts but makes 24", and printing 24 is offered. With "(24 sts)" printed, the letter says that every row adds up.

**3. After "Count stays the same" on "Size L only:", that size's rows are counted in every size.**

    Sizes: S (M, L)
    Cast on 40 (44, 48) sts.
    Size L only:
    Next row: K1, ssk, k to last 3 sts, k2tog, k1.
    All sizes:
    Next row: Purl. 40 (44, 46) sts.

Give the verdict on lines 3 and 5. It's offered for both, and true of both, since neither works a stitch.
- Right: the pattern is correct. README.md says that rows for only some sizes are unchecked, and that the verdict is about one line, with the usual rules below it. So lines 4 and 6 should stay unchecked.
- Seen: line 4 decreases in S and M too. Line 6 is a first fault in both, and the repairs turn it into "38 (42, 46) sts". With that wrong total printed, the letter says that every row adds up. "# Size L only" does the same.

**4. "Rep dec row" repeats an older row, and not the dec row just above it.**

    Cast on 60 sts.
    Dec row (RS): K1, ssk, k to last 3 sts, k2tog, k1. (58 sts)
    Next row: Purl.
    Shape neck
    Row 1 (dec row): K1, ssk, k to end. (57 sts)
    Row 2: Purl.
    Rep dec row every RS row 4 more times. (53 sts)

- Right: 53, from the neck's dec row, or else unchecked. The page does take the later row when its label is "Next row (dec row)".
- Seen: line 7 "Says 53 sts but makes 49", with no sign of doubt. Printing 49, or "2 more times", is offered. "Rnd 2 (inc):" below an "Inc rnd:" does the same.

**5. Editing the text can move a verdict to another piece, without a word.**

    Back
    Cast on 42 sts.
    Row 1: *K2, p2; rep from * to end.
    Bind off.
    Front
    Cast on 42 sts.
    Row 1: *K2, p2; rep from * to end.
    Bind off.

On the back's Row 1, ask "Should the back be 44?". Then use Edit text to put the front above the back.
- Right: the question stays with the back, as the dialog promises, or is dropped with the usual notice.
- Seen: the letter has it under "Front, Row 1", the back's query is open again, and nothing is said to be dropped.
- A repair and "Count stays the same" move the same way. Passed on the back's "Follow the chart.", that verdict ends up on the front's, which is then counted and listed in the letter on a word that she never gave.

**6. A wrong total goes unchecked, and the letter says that every row adds up.**

    Sizes: S (M)
    Cast on 40 (44) sts.
    Cont straight until sleeve meas 30 cm. Total 40 (46) sts.

Give line 3 "Count stays the same".
- Right: the ticket says that a total at its end is checked like any other, so size M says 46 but makes 44. A total that can't be read should leave the line unchecked.
- Seen: no fault and no unchecked line. It's the same when the line ends "You will have 40 (46) sts.", ", leaving 40 (46) sts." or "(40 (46) sts) Break yarn."
- Plain work does this with no verdict. After "Sizes: S (M, L)" and "Cast on 40 (44, 48) sts.", "Work 3 rows even (40, 46, 48)." passes.

**7. "Rep last 2 rows" repeats rows that aren't the last two.**

    Cast on 40 sts.
    Row 1: K2tog, k to end.
    Next row: Work 3 rows even.
    Rep last 2 rows twice.

- Right: line 4 is unchecked, which README.md says of a repeat that reaches back past "Work 3 rows even". It is, without the label "Next row".
- Seen: Row 1 is worked twice more, for 37 sts, and the letter says that every row adds up. It's the same with "Next row: Work even until piece measures 10 cm."

**8. A question on an unchecked line stays in the letter when its count changes.**

    Cast on 40 sts.
    Row 1: K2tog, k to end. (38 sts)
    Row 2: K2, frob, k to end.

On Row 2, ask "There are 39 sts here. How many should be left?". Then on Row 1 accept "Cast on 39 instead of 40".
- Right: Row 2 now starts from 38. By the owner's rule the letter never has a question that was written for other counts, so the query reopens.
- Seen: the query stays settled, and the letter still says that there are 39.

### For the owner to decide

These look deliberate, and most are named in README.md. In each, the page reports a fault in a correct pattern and offers to change it, or misses a real one. I've left out the readings that you have already ruled on.

- **A size that's named another way.** With "Sizes: S (M, L)", "Large: K1, ssk, k to last 3 sts, k2tog, k1." is worked in all three sizes.
- **A label before added stitches.** On 80 sts, "Underarm: Cast on 8 sts." starts a count of 8, and printing 8 is offered for a correct "(88 sts)" below it.
- **"In pattern" after shaping rows.** After a decrease row and a purl row, "Continue in pattern for 10 more rows. (34 sts)" is taken as even, and printing 39 is offered.
- **An instruction in a note.** "Note: work the next row twice." is passed over, so the next total is called wrong.
- **A rib that's only named.** "Work in k2, p2 rib for 10 rnds" on 42 sts adds up, though the rib doesn't fit the round.
- **The stitch that's left after a bind-off.** On 40 sts, "K10, bind off 20 sts, k9" is a fault, though some designers count that way.
- **"Rep from \* 4 times"** is 5 in all. On 40 sts, "\*K2tog, k8; rep from \* 4 times" is first offered a cast-on of 50, and the query doesn't say that it fits as 4 in all.
- **"The last 2 rows" where the WS rows are implied.** After "Row 1 and all WS rows: Purl" and increases on Rows 2 and 4, "Rep last 2 rows 3 more times" adds 6. A knitter who takes that as Rows 3 and 4 adds 3.
- **A change with no brackets.** "… k2tog, k1. -2 sts" is read as a total of 2, and the repair writes "-38 sts".
- **"Count stays the same" on the next piece's cast-on.** If the back isn't bound off, it's offered for the front's unread "Cast on 42 sts by the thumb method." The front is then counted from the back, and a repair for the front changes the back's cast-on.
- **That verdict on "Move BOR 3 sts to the left."** The markers are taken to stay where they were, so a correct "K2, sm" below is offered "K5".
- **A repair outlives the verdict that it rested on.** Pass "Follow the chart.", accept "Print 40 instead of 36" below it, and reopen the verdict. The letter then has that line both as corrected and as not checked. The ticket's third "must hold" could be read to rule this out.

## 2027-01-09, a second review, of 60b74da

The code is as it was for the review above, so its bugs are still there, and I haven't repeated them. I read the code and tried about 130 other hand-written patterns. They had labels that say more than a row's name, rows and rounds in one piece, counts for just one section, numbered sizes, common headings, markers, one slip with others below it, and two patterns in one text.

On the page I tried teaching and forgetting a stitch, rewording and reopening, half-written questions, text files with other line endings, and long size names in dark mode and at 390 px. A lace shawl, 300 wrong rows in 9 sizes, and yokes of up to 139 lines with 24 markers in 12 sizes each opened within 8 seconds. I saw no panic, and found no proved claim to be false. The first input of each bug was seen in Chromium.

### Bugs, worst first

**1. An instruction in front of "Next rnd:" is dropped without a word.**

    Cast on 120 sts.
    Place sleeve sts on hold. Next rnd: Knit. (80 sts)

- Right: line 2 is unchecked, as it is when its two sentences are on separate lines. README.md says that a label which does more than name a row is unchecked.
- Seen: "Says 80 sts but makes 120". "Print 120 instead of 80" and "Cast on 80 instead of 120" are offered. With "(120 sts)" printed, the letter says that every row adds up.
- It's the same with "Kfb in each st. Next rnd: Knit.", "Work Chart A, then next rnd: Knit." and "Row 3 (dec both ends of row): Knit." The last is unchecked without "of row".

**2. A repeat "for size 3" is worked in every size.**

    Sizes: 1 (2, 3)
    Cast on 40 (44, 48) sts.
    Row 1: K1, ssk, k to last 3 sts, k2tog, k1. 38 (42, 46) sts.
    Row 2: Purl.
    Rep Rows 1–2 once more for size 3.
    Next row: Knit. 38 (42, 44) sts.

- Right: the pattern is correct, and line 5 should be unchecked, as it is with "for size L". README.md only promises to find a size in a label or a heading, but this names a listed size outright, in a line that the page says it has read.
- Seen: line 6 is a first fault in sizes 1 and 2, and one click turns its total into "36 (40, 44) sts".
- "(size 3)", "for the larger size", and "for size C" with "Sizes: A (B, C)" are counted in every size too.

**3. "Until 12 sts rem on the front needle" is taken for the whole count.**

    Cast on 64 sts.
    Rnd 1: K32, pm, k32.
    Rnd 2: *K1, ssk, k to 3 sts before m, k2tog, k1, sm; rep from * around.
    Rep Rnd 2 until 12 sts rem on the front needle.
    Next rnd: Knit. (24 sts)

- Right: 12 on the front needle is 24 in all, so the pattern is correct. Otherwise line 4 should be unchecked.
- Seen: the page decreases to 12 in all. Line 5 "Says 24 sts but makes 12", and printing 12 is offered. With "(12 sts)" printed, the letter says that every row adds up.
- On 20 | 20, with one increase a round in the second section, "Rep Rnd 2 until there are 30 sts for the front" is a fault. Its only repair writes "until there are 42 sts for the front".

**4. A repeat takes other rows than the ones that it names.**

    Cast on 40 sts.
    Rnd 1: K1, m1, k to end.
    Rnd 2: Knit. (41 sts)
    Heel
    Row 1: K1, ssk, k to end.
    Row 2: Purl. (40 sts)
    Foot
    Rep Rnds 1–2 3 more times. (43 sts)

- Right: Rnds 1–2 add one each time, so 43 is correct. Otherwise line 8 should be unchecked.
- Seen: the heel's Rows 1–2 are repeated. Line 8 "Says 43 sts but makes 37", and printing 37 is offered.
- Names are mixed up too. Below an "RS dec row:" and then a "WS dec row:", "Rep RS dec row every RS row 3 more times" repeats the WS one. Below a "Dec rnd:" and then a "Dec row:", "Rep dec rnd" repeats the row.

**5. A row that begins "Work 5," is never checked, and is said to add up.**

    Cast on 42 sts.
    Row 1: Work 5, patt 30, work 5.

- Right: "Uses 40 of 42 sts", which the page says when the row begins "Work 5 sts,".
- Seen: no query, and the letter says that every row adds up. "Work k2, rib 36, k2" and "Work 5, k2, rib 3" pass on 42 sts as well.

**6. Under "Sleeves (make 2)", the letter puts the sleeve's faults in the back.**

    Back
    Cast on 80 sts.
    Bind off.

    Sleeves (make 2)
    Cast on 42 sts.
    Row 1: *K2, p2; rep from * to end.

Accept "Cast on 44 instead of 42".
- Right: the query and the correction are under the sleeves, or under no piece. The back has been bound off.
- Seen: the query is "Back, Row 1", and the letter tells the designer of a correction to "Back, Cast-on (line 6)". The line number is right. "Left front (worked flat)" does the same.

**7. "Rows 1–7 (RS rows)" is worked seven times.**

    Cast on 60 sts.
    Rows 1–7 (RS rows): K1, ssk, k to end. (56 sts)

- Right: four of those rows are RS rows, so 56 is correct. Otherwise it should be unchecked, as "Rows 1, 3, 5 and 7" is.
- Seen: "Says 56 sts but makes 53". Printing 53, or casting on 63, is offered.

**8. A correction is lost from a line that she didn't touch.**

    Cast on 42 sts.
    Row 1: K2, p2 across.

Reword line 2 as "Row 1: \*K2, p2; rep from \* to end.", and accept "Cast on 44 instead of 42". Then reopen the rewording, which is the way to revise it.
- Right: the cast-on stays 44. It has its own entry under "Settled", and README.md says that a saved repair stays until it's reopened, even if its line has become unchecked.
- Seen: both entries go, and the corrected pattern has 42 again, with no notice. Undo brings them back.
- Edit text does it too, though its dialog says that corrections "stay with any line that you don't change". Adding "(RS)" to the row that led to a cast-on's repair drops that repair. After "Print 39 instead of 38, and correct 2 later totals", adding it to the last of the three rows drops all three totals. The notice says that one verdict was dropped, "since the text changed there".

**9. A half-written question turns up in the next designer's pattern.**

    Cast on 40 sts.
    Row 1: K2, p2 across.

Click "Ask the designer", and type "Anna, is this the cuff rib?" without adding it. Then paste a new pattern: "Cast on 90 sts." and "Row 1: K6, k2tog around."
- Right: the new pattern's query has no question begun.
- Seen: it opens with Anna's question in its box, and "Add to the letter" puts that in the new letter.
- Within one pattern, adding or removing a line above with Edit text makes the draft vanish from its row, or show on another unchecked row.

### For the owner to decide

These may be deliberate, or beyond what the text can settle. In each, the page misjudges a correct pattern, or points away from the real slip.

- **Stitches cast on at the start of a row are never worked in that row.** On 42 sts, "Cast on 2 sts, \*k2, p2; rep from \* to end" is a fault, though a knitter has 44 to rib. On 40 sts it passes. "Cast on 5 sts, k45" is offered "k40".
- **One shoulder at a time.** After "K10, bind off 20 sts, k to end" on 40 sts and the heading "Right shoulder", both sides are counted together. A correct "K1, ssk, k to end. (9 sts)" is offered 19.
- **Short words that take stitches away.** "Put thumb on hold", with no full stop, is a heading. "Continue on the back in stockinette until piece measures 20 cm" keeps the whole count. The next correct count is then a fault.
- **Two patterns in one text share the first list of sizes.** A fault in the mittens' "Child" size is reported as the hat's "size M". Under "Size: One size", a cowl's fault is queued three times, and one repair writes "Cast on 104 (102, 102) sts".
- **"Sl2, k1, psso"** loses one stitch, though many designers mean both slipped stitches by it.
- **"Yfwd" always makes a stitch.** So "k1, yfwd, sl1, yb" gains one once "yb" is taught.
- **A repair can change a decrease into something else.** On 40 sts, "K18, sl1, k2tog, psso, k18. (38 sts)" is offered "sl2", as one that makes the line add up.
- **"In all" only allows for one earlier time.** After Rows 1–2 and "Rep Rows 1–2 twice more", "Rep Rows 1–2 5 times in all" is worked 4 more times, for 7 in all.
- **A dropped digit in the cast-on is queued twice.** With 18 for 108, a k2, p2 rib is one first fault, and is offered 16 or 20. A later "K54, m1, k54" is another, and only that one is offered 108.
- **A slip in a row that still fits, and has no total, is blamed on a later row.** In a crown on 60 sts with repeats of k8, k4, k6 and k5 before each k2tog, the k4 should be k7. The k6 round is queried, and nothing points to the round above it.
- **Teaching a stitch can unmake a heading.** Once "bobble" is taught, the title "Bobble Hat" is an unchecked line, and the letter is for "Untitled pattern".

## What the owner decided

Bugs 1, 3 and 4 of the first review are fixed, and so are bugs 1 and 6 of the second, and the verdict on "Move BOR 3 sts to the left". So is the half of the second's bug 4 that's about names. The other bugs are still open. The owner accepts the other readings in both lists as limits.
