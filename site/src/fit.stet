// Checks the player's route against her sketches. It's given nothing else, so it can't give the
// answer away. fit_spec.stet defines what its claims say, and fit_proofs.stet builds on them.
import ./fit_spec { fails_at, follows, is_checked, parts_apart, sketched_song }
import ./sea { Sea }
import ./sketch { Sketches }
import ./song { Phrase, Song }
import ./whale { Whale }

// Two whales at neighboring stops, of which the later can't have learned from the earlier.
pub data Misfit { earlier: Whale, key later: Whale }

// The Elder's song and this whale's, both as they're sketched. It's none unless hers is complete
// and this one is sketched.
fn songs_to_compare(sketches: Sketches, sea: Sea, whale: Whale) -> (Song, Song)? {
  claim (result is not none) == is_checked(sketches, sea, whale)
  claim if result is some((original, song)) {
    sketches.song(sea, :elder) == original and sketches.song(sea, whale) == song
  }

  original = try sketches.song(sea, :elder)
  if not sketches.is_sketched(sea, whale) { return none }
  (original, try sketches.song(sea, whale))
}

fn differing_parts_in_phrase(a: Phrase, b: Phrase) -> Int {
  Int(a.moan != b.moan) + Int(a.clicks != b.clicks) + Int(a.is_repeated != b.is_repeated)
}

fn differing_parts_in_song(original: [Phrase], song: [Phrase]) -> Int {
  require song.size == original.size
  claim result == parts_apart(original, song)

  var count = 0
  for at, phrase in song { count += differing_parts_in_phrase(original[at], phrase) }
  count
}

// The count of changes on a whale's card, which is how many parts of her sketch differ from the
// Elder's. It's none if the card is to show no count.
pub fn count_to_show(sketches: Sketches, sea: Sea, whale: Whale) -> Int? {
  claim (result is not none) == (whale != :elder and is_checked(sketches, sea, whale))
  claim if result is some(count) {
    count == parts_apart(sketched_song(sketches, sea, :elder), sketched_song(sketches, sea, whale))
  }

  if whale == :elder { return none }
  (original, song) = try songs_to_compare(sketches, sea, whale)
  differing_parts_in_song(original, song)
}

// Whether the later phrase keeps the earlier one's changes, and adds only what a singer could.
fn carries_on(original: Phrase, earlier: Phrase, later: Phrase) -> Bool {
  if earlier.is_repeated { return later == earlier }
  (later.moan == earlier.moan or earlier.moan == original.moan)
    and (later.clicks == earlier.clicks or later.clicks + 1 == earlier.clicks == original.clicks)
}

fn can_follow(original: [Phrase], earlier: [Phrase], later: [Phrase]) -> Bool {
  require earlier.size == original.size and later.size == original.size
  require every phrase in original { not phrase.is_repeated }
  claim result == follows(original, earlier, later)

  for at, phrase in later {
    if not carries_on(original[at], earlier[at], phrase) { return false }
  }

  differing_parts_in_song(original, later) == differing_parts_in_song(original, earlier) + 1
}

fn misfit_at(sketches: Sketches, sea: Sea, guess: [Whale?], stop: Int) -> Misfit? {
  require 1 <= stop < guess.size
  claim (result is not none) == fails_at(sketches, sea, guess, stop)
  claim if result is some(pair) {
    guess[stop - 1] == pair.earlier and guess[stop] == pair.later
  }

  (earlier, later) = (try guess[stop - 1], try guess[stop])
  (original, learned) = try songs_to_compare(sketches, sea, earlier)
  (_, sung) = try songs_to_compare(sketches, sea, later)
  if can_follow(original, learned, sung) { none } else { Misfit { earlier, later } }
}

// `guess` has the whale at each stop, with the Elder at stop 0.
pub fn misfits(sketches: Sketches, sea: Sea, guess: [Whale?]) -> List<Misfit> {
  // Each pair that fails is here once, in route order.
  claim result
    == range_list(1, guess.size).filter_map(stop => misfit_at(sketches, sea, guess, stop))
  claim result.is_empty()
    == every stop in 1..guess.size { not fails_at(sketches, sea, guess, stop) }

  var found = List<Misfit>()
  for stop in 1..guess.size {
    if misfit_at(sketches, sea, guess, stop) is some(misfit) { found.push(misfit) }
  }

  found
}

pub fn fits(sketches: Sketches, sea: Sea, guess: [Whale?]) -> Bool {
  claim result
    == (every placed in guess { placed is some(whale) and is_checked(sketches, sea, whale) }
      and every stop in 1..guess.size { not fails_at(sketches, sea, guess, stop) })

  guess.all(placed => placed is some(whale) and songs_to_compare(sketches, sea, whale) is not none)
    and misfits(sketches, sea, guess).is_empty()
}
