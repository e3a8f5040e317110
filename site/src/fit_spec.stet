// README.md's rule for checking a route, in the words that fit.stet's claims use. It shares no code
// with fit.stet, even where the two look alike, so that one slip can't change both.
import ./sea { Sea }
import ./sketch { Sketches }
import ./song { Phrase }
import ./whale { Whale }

// Nothing is said of a whale unless it's sketched, and all of the Elder's moans and clicks are set.
pub spec fn is_checked(sketches: Sketches, sea: Sea, whale: Whale) -> Bool {
  sketches.is_sketched(sea, whale) and every at in 0..sea.phrases {
    sketches.own(:elder, at).moan is not none and sketches.own(:elder, at).clicks is not none
  }
}

// What the player thinks that this whale sang.
pub spec fn sketched_song(sketches: Sketches, sea: Sea, whale: Whale) -> [Phrase] {
  sketches.song(sea, whale) else []
}

// How many parts differ. Clicks are one part, however far apart they are, whereas lineage.stet's
// `distance` counts each click.
pub spec fn parts_apart(a: [Phrase], b: [Phrase]) -> Int {
  require a.size == b.size

  range_list(0, a.size).sum(at => phrase_parts_apart(a[at], b[at]))
}

pub spec fn phrase_parts_apart(a: Phrase, b: Phrase) -> Int {
  Int(a.moan != b.moan) + Int(a.clicks != b.clicks) + Int(a.is_repeated != b.is_repeated)
}

// The later song keeps all of the earlier one's changes exactly, and adds just one. That isn't in a
// phrase that the earlier sings twice, and if it's to the clicks, it's one fewer.
pub spec fn follows(original: [Phrase], earlier: [Phrase], later: [Phrase]) -> Bool {
  require earlier.size == original.size and later.size == original.size

  parts_apart(original, later) == parts_apart(original, earlier) + 1
    and every at, first in original {
      (was, now) = (earlier[at], later[at])
      (was.moan == first.moan or now.moan == was.moan)
        and (was.clicks == first.clicks or now.clicks == was.clicks)
        and (was.is_repeated == first.is_repeated or now.is_repeated == was.is_repeated)
        and (now == was or not was.is_repeated)
        and (now.clicks == was.clicks or now.clicks == was.clicks - 1)
    }
}

pub spec fn fails_at(sketches: Sketches, sea: Sea, guess: [Whale?], stop: Int) -> Bool {
  require 1 <= stop < guess.size

  (some(earlier), some(later)) = (guess[stop - 1], guess[stop]) else return false
  is_checked(sketches, sea, earlier)
    and is_checked(sketches, sea, later)
    and not follows(
      sketched_song(sketches, sea, :elder),
      sketched_song(sketches, sea, earlier),
      sketched_song(sketches, sea, later),
    )
}
