// Checks the player's route against her sketches. It's given nothing else, so it can't give the
// answer away.
import ./sea { Sea }
import ./sketch { Sketches }
import ./song { Phrase, Song }
import ./whale { Whale }

// Two whales at neighboring stops, of which the later can't have learned from the earlier.
pub data Misfit { earlier: Whale, key later: Whale }

// The Elder's song and this whale's, or none unless hers is complete and this one is sketched.
fn songs(sketches: Sketches, sea: Sea, whale: Whale) -> (Song, Song)? {
  original = try sketches.song(sea, :elder)
  if not sketches.is_sketched(sea, whale) { return none }
  (original, try sketches.song(sea, whale))
}

fn parts_that_differ(a: Phrase, b: Phrase) -> Int {
  Int(a.moan != b.moan) + Int(a.clicks != b.clicks) + Int(a.is_repeated != b.is_repeated)
}

fn count_changes(original: [Phrase], song: [Phrase]) -> Int {
  require song.size == original.size

  var count = 0
  for at, phrase in song { count += parts_that_differ(original[at], phrase) }
  count
}

// How many parts of a whale's sketch differ from the Elder's, or none if no count is to be shown.
pub fn changes(sketches: Sketches, sea: Sea, whale: Whale) -> Int? {
  if whale == :elder { return none }
  (original, song) = try songs(sketches, sea, whale)
  count_changes(original, song)
}

// Whether the later phrase keeps the earlier one's changes, and adds only what a singer could.
fn carries_on(original: Phrase, earlier: Phrase, later: Phrase) -> Bool {
  if earlier.is_repeated { return later == earlier }
  (later.moan == earlier.moan or earlier.moan == original.moan)
    and (later.clicks == earlier.clicks or later.clicks + 1 == earlier.clicks == original.clicks)
}

fn can_follow(original: [Phrase], earlier: [Phrase], later: [Phrase]) -> Bool {
  require earlier.size == original.size and later.size == original.size

  for at, phrase in later {
    if not carries_on(original[at], earlier[at], phrase) { return false }
  }

  count_changes(earlier, later) == 1
}

fn misfit_at(sketches: Sketches, sea: Sea, guess: [Whale?], stop: Int) -> Misfit? {
  require 1 <= stop < guess.size

  (earlier, later) = (try guess[stop - 1], try guess[stop])
  (original, learned) = try songs(sketches, sea, earlier)
  (_, sung) = try songs(sketches, sea, later)
  if can_follow(original, learned, sung) { none } else { Misfit { earlier, later } }
}

// `guess` has the whale at each stop, with the Elder at stop 0.
pub fn misfits(sketches: Sketches, sea: Sea, guess: [Whale?]) -> List<Misfit> {
  var found = List<Misfit>()
  for stop in 1..guess.size {
    if misfit_at(sketches, sea, guess, stop) is some(misfit) { found.push(misfit) }
  }

  found
}

pub fn fits(sketches: Sketches, sea: Sea, guess: [Whale?]) -> Bool {
  guess.all(placed => placed is some(whale) and songs(sketches, sea, whale) is not none)
    and misfits(sketches, sea, guess).is_empty()
}
