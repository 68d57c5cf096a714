// The stitches that the page knows by name.
import json { Json }
import ../rules/rows { Action }
import ./vocabulary

pub type Width = Int where 0 <= it <= 99, "must be from 0 to 99"

// An abbreviation that the editor has taught the page, in lower case.
pub data Definition { key name: Text, uses: Width, makes: Width }
pub Definition is Json

// `phrases` are as Cursor.eat takes them.
pub data KnownStitch { phrases: List<Str>, uses: Int, makes: Int }

pub const stitches: List<KnownStitch> = [
  KnownStitch {
    phrases: ["yo|yon|yfwd|yrn|yfrn|m1|m1l|m1r|m1p|m1lp|m1rp|m1pl|m1pr|lli|rli", "yarn over"],
    uses: 0,
    makes: 1,
  },
  KnownStitch { phrases: ["kfb|pfb|kf|pf & b", "kfb|pfb|k1fb|p1fb"], uses: 1, makes: 2 },
  KnownStitch { phrases: ["kfbf|kyok"], uses: 1, makes: 3 },
  KnownStitch { phrases: ["ssk|ssp|skp|skpo|spp"], uses: 2, makes: 1 },
  KnownStitch { phrases: ["sssk|sssp|sk2p|sk2po|s2kp|s2kpo|s2kp2|cdd"], uses: 3, makes: 1 },
  KnownStitch { phrases: ["psso"], uses: 0, makes: -1 },
  KnownStitch { phrases: ["p2sso"], uses: 0, makes: -2 },
]

// These take a count, as in "k3".
pub const counted_stitches: List<KnownStitch> = [
  KnownStitch { phrases: ["k|knit|p|purl|sl|slip|work|rib|patt"], uses: 1, makes: 1 },
  KnownStitch { phrases: vocabulary.bind_off, uses: 1, makes: 0 },
  KnownStitch { phrases: vocabulary.cast_on_or_pick_up, uses: 0, makes: 1 },
]

pub const place_marker: List<Str> = ["pm", "place a? marker|m"]

pub const marker_actions: List<(Action, List<Str>)> = [
  (:place, place_marker),
  (:slip, ["sm|slm", "slip|sl marker|m"]),
  (:remove, ["rm", "remove marker|m"]),
]
