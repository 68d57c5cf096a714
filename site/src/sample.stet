// The pattern that a first visit opens with. It has four wrong numbers, and the last of them is
// hidden behind a cable that the page doesn't know.
pub const text = """
  Harbour Pullover
  Sizes: S (M, L, XL, 2X)
  Gauge: 18 sts and 24 rows = 10 cm in stockinette

  Back
  With smaller needles, cast on 82 (90, 89, 106, 114) sts.
  Row 1 (RS): K2, *p2, k2; rep from * to end.
  Row 2: P2, *k2, p2; rep from * to end.
  Rep Rows 1–2 until piece measures 6 cm.
  Inc row (RS): K6 (5, 4, 3, 2), [m1, k10] 7 (8, 9, 10, 11) times, m1, k6 (5, 4, 3, 2). (90 (99, 108, 117, 126) sts)
  Change to larger needles. Work even until piece measures 38 (38, 39, 40, 41) cm.

  Armholes
  Bind off 4 (5, 6, 7, 8) sts at beg of next 2 rows. (82 (89, 96, 103, 110) sts)
  Dec row (RS): K1, ssk, k to last 3 sts, k2tog, k1. (2 sts dec’d)
  Rep Dec row every RS row 4 (5, 6, 6, 8) more times. (72 (77, 82, 87, 92) sts)
  Work even until armhole measures 20 (21, 22, 23, 24) cm.
  Neck row (RS): K20 (22, 24, 26, 28), bind off 32 (33, 34, 35, 36) sts, k20 (22, 24, 26, 28). (40 (44, 48, 52, 56) sts)
  Bind off rem sts.

  Sleeves
  Cast on 40 (40, 44, 44, 48) sts. Join to work in the round.
  Rnds 1–12: *K2, p2; rep from * to end.
  Rnd 13: *K4, m1; rep from * to end. (50 (52, 55, 55, 60) sts)
  Rnd 14: K1, m1, k to last st, m1, k1.
  Rep Rnd 14 every 6th rnd 6 (8, 8, 10, 10) more times. (64 (68, 73, 77, 82) sts)
  Work even until sleeve measures 45 cm.
  Bind off.

  Collar
  With RS facing, pick up and knit 84 (84, 90, 96, 96) sts around neck edge.
  Rnd 1: *K4, p2; rep from * to end.
  Rnd 2: *C4F, p2; rep from * to end.
  Rep Rnds 1–2 3 more times.
  Dec rnd: *K1, k2tog, k1, p2; rep from * to end. (70 (70, 75, 80, 82) sts)
  Bind off loosely in rib.
  """
