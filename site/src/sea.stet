// The four seas, which are the game's levels.
import json { Json }

// `listens` is how often each singer may be heard, and `elder_listens` how often the original may.
pub table Sea | title: Str       | stops: Size | phrases: Size | listens: Size | elder_listens: Size {
  lagoon      | "Lantern Lagoon" | 3           | 3             | 4             | 6
  strait      | "Kelp Strait"    | 4           | 3             | 3             | 5
  deep        | "The Open Deep"  | 5           | 4             | 3             | 5
  ice         | "The Long Ice"   | 6           | 4             | 2             | 4
}

pub Sea is Json

pub fn Sea.next(self) -> Sea? { Sea.all.get(Int(self) + 1) }
