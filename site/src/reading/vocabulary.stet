// The words that several parts of the reader look for, as Cursor.eat takes them.
//
// Each idea has its usual list first. Any other list says how it differs, and gives a line whose
// answer depends on that. vocabulary.tests tries those lines.

pub const sts = "st|sts|stitch|stitches"

// Casting on and binding off

// Shaping such as "Cast on 3 sts at beg of next 2 rows" is only read with these, and not "pick up".
pub const cast_on: List<Str> = ["co", "cast on"]
pub const pick_up = "pick up"

// The usual verbs for putting new stitches on the needle, at the start of a count or within a row.
pub const cast_on_or_pick_up: List<Str> = cast_on + ["{pick_up} and knit|k", pick_up]

// These only start a count. "K2, start with 3 sts" isn't a row.
pub const start_with = "start|begin with"

// A line that can't be read may have its verb misspelled, so "Cast 80" and "Pick up knit 80" are
// taken for their piece's cast-on.
pub const rough_cast_on_number: List<Str> = ["co|cast on? #", "{pick_up} and? knit|k? #"]

// Prose between pieces is queued if it has one of these. "Co" alone isn't enough, as in "Wool Co".
pub const rough_cast_on: List<Str> = ["co|cast #|on", pick_up]

// Where any such verb begins. "Cast off" begins that way too, so outside a piece "Cast off, k2,
// CO 3 frob" is taken for a cast-on, and "Bind off, k2, CO 3 frob" for a row.
pub const cast_on_opening = "co|cast|pick"

pub const bind_off: List<Str> = ["bo", "bind|cast off"]

// Rows and rounds

pub const flat_word = "row|rows"
pub const round_word = "rnd|rnds|round|rounds"

// The usual words for either.
pub const row_word = "{full_row_word}|r"

// The "R" of "R2" doesn't say whether it's a row or a round, and isn't harmless in "Work 2 r even".
pub const full_row_word = "{flat_word}|{round_word}"

// The plural tells "RS rows:" from "RS row:", and the singular is for phrases like "to end of row".
pub const plural_row_word = "rows|rnds|rounds"
pub const single_round_word = "rnd|round"
pub const single_row_word = "row|{single_round_word}"

// "These 2 rnds form the rib" is a remark, but with "rounds" it's unchecked.
pub const remark_row_word = "{flat_word}|rnd|rnds"

// "The round's beginning" is only looked for in a line that's vouched for.
pub const round_or_possessive = "{round_word}|rnd's|round's"

// Lengths

const inch_mark = "\"|”"

// The usual units. "Rep Row 1 for 100 mm" is unchecked, since "mm" isn't among them.
pub const unit = "{sure_unit}|in"

// "In" is left out where it needn't follow a number, since "Work in rib to end" gives no length.
pub const sure_unit = "cm|inch|inches|{inch_mark}"

// A list of sizes may end with two more inch marks, the opening quote and the double prime.
pub const size_unit = "{unit}|“|\u{2033}"

// A number is harmless anywhere with one of these, as a needle's size is. So "Change to 4 mm
// needles" is passed over, and "Change to 16 inch needles" is unchecked.
pub const harmless_unit = "mm|cm|{inch_mark}"
