// Patterns that the tests in several files use.

// Size M holds 34 stitches on line 6, where it has 36 between the markers.
pub const raglan = """
  Sizes: S (M)
  Cast on 80 (88) sts.
  Set-up rnd: K28 (32), pm, k12, pm, k28 (32), pm, k12.
  Inc rnd: *K1, m1, k to 1 st before m, m1, k1, sm; rep from * 3 more times. (8 sts inc'd)
  Rep Inc rnd every other rnd 9 (11) more times. (160 (184) sts)
  Next rnd: [K to m, rm, place next 32 (34) sts on holder, CO 4 sts, sm] twice. (104 (120) sts)
  """
