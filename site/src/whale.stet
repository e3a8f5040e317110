// The singers. A voice belongs to a whale, and is the same wherever on a route that whale is.
import json { Json }

// `pitch` is the hertz of a level hum, and `resonance` is the hertz at which overtones ring
// loudest. `pace` multiplies the speed of singing. The three don't rise together, so no row of
// voices sounds like a sequence.
pub table Whale | title: Str  | color: Literal | pitch: F64 | resonance: F64 | pace: F64 {
  elder         | "The Elder" | "#e9e4d4"      | 247.0      | 620.0          | 1.0
  alba          | "Alba"      | "#ffb38a"      | 311.0      | 900.0          | 0.96
  brine         | "Brine"     | "#6fdcc0"      | 196.0      | 1100.0         | 1.04
  coral         | "Coral"     | "#ff8fa8"      | 349.0      | 560.0          | 1.02
  drift         | "Drift"     | "#8fb8ff"      | 220.0      | 480.0          | 0.94
  ember         | "Ember"     | "#ffd866"      | 277.0      | 1350.0         | 1.06
  fathom        | "Fathom"    | "#c3a1ff"      | 175.0      | 760.0          | 0.98
  gale          | "Gale"      | "#b5e87a"      | 330.0      | 1250.0         | 1.0
}

pub Whale is Json

// The Elder sings the original, and any of the others may be on a route.
pub const heirs: List<Whale> = Whale.all.filter(whale => whale != :elder)
