// Checks the player's route against her sketches. Its code is given nothing else, so it can't give
// the answer away. Only the proofs at the end know the true songs.
import ./crossing { Crossing }
import ./lineage { Lineage }
import ./sea { Sea }
import ./sketch { Sketches }
import ./song { Phrase, Song }
import ./whale { Whale }

// Two whales at neighboring stops, of which the later can't have learned from the earlier.
pub data Misfit { earlier: Whale, key later: Whale }

// The Elder's song and this whale's, both as they're sketched. It's none unless hers is complete
// and this one is sketched.
fn songs_to_compare(sketches: Sketches, sea: Sea, whale: Whale) -> (Song, Song)? {
  claim (result is not none) == is_checked(sketches, sea, whale)
  claim if result is some((original, song)) {
    sketches.song(sea, :elder) == original and sketches.song(sea, whale) == song
  }

  original = try sketches.song(sea, :elder)
  if not sketches.is_sketched(sea, whale) { return none }
  (original, try sketches.song(sea, whale))
}

fn differing_parts_in_phrase(a: Phrase, b: Phrase) -> Int {
  Int(a.moan != b.moan) + Int(a.clicks != b.clicks) + Int(a.is_repeated != b.is_repeated)
}

fn differing_parts_in_song(original: [Phrase], song: [Phrase]) -> Int {
  require song.size == original.size
  claim result == parts_apart(original, song)

  var count = 0
  for at, phrase in song { count += differing_parts_in_phrase(original[at], phrase) }
  count
}

// The count of changes on a whale's card, which is how many parts of her sketch differ from the
// Elder's. It's none if the card is to show no count.
pub fn count_to_show(sketches: Sketches, sea: Sea, whale: Whale) -> Int? {
  claim (result is not none) == (whale != :elder and is_checked(sketches, sea, whale))
  claim if result is some(count) {
    count == parts_apart(sketched_song(sketches, sea, :elder), sketched_song(sketches, sea, whale))
  }

  if whale == :elder { return none }
  (original, song) = try songs_to_compare(sketches, sea, whale)
  differing_parts_in_song(original, song)
}

// Whether the later phrase keeps the earlier one's changes, and adds only what a singer could.
fn carries_on(original: Phrase, earlier: Phrase, later: Phrase) -> Bool {
  if earlier.is_repeated { return later == earlier }
  (later.moan == earlier.moan or earlier.moan == original.moan)
    and (later.clicks == earlier.clicks or later.clicks + 1 == earlier.clicks == original.clicks)
}

fn can_follow(original: [Phrase], earlier: [Phrase], later: [Phrase]) -> Bool {
  require earlier.size == original.size and later.size == original.size
  require every phrase in original { not phrase.is_repeated }
  claim result == follows(original, earlier, later)

  for at, phrase in later {
    if not carries_on(original[at], earlier[at], phrase) { return false }
  }

  differing_parts_in_song(original, later) == differing_parts_in_song(original, earlier) + 1
}

fn misfit_at(sketches: Sketches, sea: Sea, guess: [Whale?], stop: Int) -> Misfit? {
  require 1 <= stop < guess.size
  claim (result is not none) == fails_at(sketches, sea, guess, stop)
  claim if result is some(pair) {
    guess[stop - 1] == pair.earlier and guess[stop] == pair.later
  }

  (earlier, later) = (try guess[stop - 1], try guess[stop])
  (original, learned) = try songs_to_compare(sketches, sea, earlier)
  (_, sung) = try songs_to_compare(sketches, sea, later)
  if can_follow(original, learned, sung) { none } else { Misfit { earlier, later } }
}

// `guess` has the whale at each stop, with the Elder at stop 0.
pub fn misfits(sketches: Sketches, sea: Sea, guess: [Whale?]) -> List<Misfit> {
  // Each pair that fails is here once, in route order.
  claim result
    == range_list(1, guess.size).filter_map(stop => misfit_at(sketches, sea, guess, stop))
  claim result.is_empty()
    == every stop in 1..guess.size { not fails_at(sketches, sea, guess, stop) }

  var found = List<Misfit>()
  for stop in 1..guess.size {
    if misfit_at(sketches, sea, guess, stop) is some(misfit) { found.push(misfit) }
  }

  found
}

pub fn fits(sketches: Sketches, sea: Sea, guess: [Whale?]) -> Bool {
  claim result
    == (every placed in guess { placed is some(whale) and is_checked(sketches, sea, whale) }
      and every stop in 1..guess.size { not fails_at(sketches, sea, guess, stop) })

  guess.all(placed => placed is some(whale) and songs_to_compare(sketches, sea, whale) is not none)
    and misfits(sketches, sea, guess).is_empty()
}

// Nothing is said of a whale unless it's sketched, and all of the Elder's moans and clicks are set.
spec fn is_checked(sketches: Sketches, sea: Sea, whale: Whale) -> Bool {
  sketches.is_sketched(sea, whale) and every at in 0..sea.phrases {
    sketches.own(:elder, at).moan is not none and sketches.own(:elder, at).clicks is not none
  }
}

// What the player thinks that this whale sang.
spec fn sketched_song(sketches: Sketches, sea: Sea, whale: Whale) -> [Phrase] {
  sketches.song(sea, whale) else []
}

// How many parts differ. Clicks are one part, however far apart they are, whereas lineage.stet's
// `distance` counts each click.
spec fn parts_apart(a: [Phrase], b: [Phrase]) -> Int {
  require a.size == b.size

  range_list(0, a.size).sum(at => phrase_parts_apart(a[at], b[at]))
}

spec fn phrase_parts_apart(a: Phrase, b: Phrase) -> Int {
  Int(a.moan != b.moan) + Int(a.clicks != b.clicks) + Int(a.is_repeated != b.is_repeated)
}

// The later song keeps all of the earlier one's changes exactly, and adds just one. That isn't in a
// phrase that the earlier sings twice, and if it's to the clicks, it's one fewer.
spec fn follows(original: [Phrase], earlier: [Phrase], later: [Phrase]) -> Bool {
  require earlier.size == original.size and later.size == original.size

  parts_apart(original, later) == parts_apart(original, earlier) + 1
    and every at, first in original {
      (was, now) = (earlier[at], later[at])
      (was.moan == first.moan or now.moan == was.moan)
        and (was.clicks == first.clicks or now.clicks == was.clicks)
        and (was.is_repeated == first.is_repeated or now.is_repeated == was.is_repeated)
        and (now == was or not was.is_repeated)
        and (now.clicks == was.clicks or now.clicks == was.clicks - 1)
    }
}

spec fn fails_at(sketches: Sketches, sea: Sea, guess: [Whale?], stop: Int) -> Bool {
  require 1 <= stop < guess.size

  (some(earlier), some(later)) = (guess[stop - 1], guess[stop]) else return false
  is_checked(sketches, sea, earlier)
    and is_checked(sketches, sea, later)
    and not follows(
      sketched_song(sketches, sea, :elder),
      sketched_song(sketches, sea, earlier),
      sketched_song(sketches, sea, later),
    )
}

spec fn are_right(sketches: Sketches, truth: Crossing) -> Bool {
  every stop, whale in truth.route {
    sketches.song(truth.sea, whale) == some(truth.lineage.versions[stop])
  }
}

// If all the sketches are right, each whale's count is its stop,
pub proof fn right_sketches_count_the_stops(sketches: Sketches, truth: Crossing, stop: Int) {
  require are_right(sketches, truth) and 1 <= stop < truth.route.size
  claim count_to_show(sketches, truth.sea, truth.route[stop]) == some(stop)

  each_version_follows(truth.lineage, stop)
}

// and the true route fits, and no other.
pub proof fn only_the_true_route_fits(sketches: Sketches, truth: Crossing, guess: [Whale?]) {
  require are_right(sketches, truth)

  // Every Round's guess is like this.
  require guess.size == truth.route.size and guess[0] == some(:elder)
  require every placed in guess {
    if placed is some(whale) { truth.route.has(whale) }
  }

  claim fits(sketches, truth.sea, guess)
    == every stop, whale in truth.route { guess[stop] == some(whale) }

  (sea, versions) = (truth.sea, truth.lineage.versions)
  prove every stop, whale in truth.route {
    is_checked(sketches, sea, whale)
      and parts_apart(versions[0], sketched_song(sketches, sea, whale)) == stop
  } by {
    a_right_sketch_is_checked(sketches, truth, stop)
  }

  if fits(sketches, sea, guess) {
    // Each whale has one more change than the last, and only one whale has that many.
    prove every stop in 0..guess.size { guess[stop] == some(truth.route[stop]) }
  } else if every stop, whale in truth.route { guess[stop] == some(whale) } {
    prove every stop in 1..guess.size { not fails_at(sketches, sea, guess, stop) } by {
      each_version_follows(truth.lineage, stop)
    }
  }
}

proof fn a_right_sketch_is_checked(sketches: Sketches, truth: Crossing, stop: Int) {
  require are_right(sketches, truth) and 0 <= stop < truth.route.size
  claim is_checked(sketches, truth.sea, truth.route[stop])
  claim parts_apart(truth.lineage.versions[0], truth.lineage.versions[stop]) == stop

  each_version_follows(truth.lineage, stop)
}

proof fn each_version_follows(lineage: Lineage, stop: Int) {
  require 0 <= stop < lineage.versions.size
  claim parts_apart(lineage.versions[0], lineage.versions[stop]) == stop
  claim stop == 0
    or follows(lineage.versions[0], lineage.versions[stop - 1], lineage.versions[stop])

  if stop == 0 { return }
  each_version_follows(lineage, stop - 1)
  (original, before, after) =
    (lineage.versions[0], lineage.versions[stop - 1], lineage.versions[stop])
  sum_differs_at(
    range_list(0, original.size),
    lineage.edits[stop - 1].phrase,
    at => phrase_parts_apart(original[at], before[at]),
    at => phrase_parts_apart(original[at], after[at]),
  )
}
