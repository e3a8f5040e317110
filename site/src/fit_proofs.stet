// Proves that right sketches lead to the true route. That takes the true songs, which fit.stet
// mustn't know, so it's kept apart. None of this runs.
import ./crossing { Crossing }
import ./fit { count_to_show, fits }
import ./fit_spec { fails_at, follows, is_checked, parts_apart, phrase_parts_apart, sketched_song }
import ./lineage { Lineage }
import ./sketch { Sketches }
import ./whale { Whale }

spec fn are_right(sketches: Sketches, truth: Crossing) -> Bool {
  every stop, whale in truth.route {
    sketches.song(truth.sea, whale) == some(truth.lineage.versions[stop])
  }
}

// If all the sketches are right, each whale's count is its stop,
pub proof fn right_sketches_count_the_stops(sketches: Sketches, truth: Crossing, stop: Int) {
  require are_right(sketches, truth) and 1 <= stop < truth.route.size
  claim count_to_show(sketches, truth.sea, truth.route[stop]) == some(stop)

  each_version_follows(truth.lineage, stop)
}

// and the true route fits, and no other.
pub proof fn only_the_true_route_fits(sketches: Sketches, truth: Crossing, guess: [Whale?]) {
  require are_right(sketches, truth)

  // Every Round's guess is like this.
  require guess.size == truth.route.size and guess[0] == some(:elder)
  require every placed in guess {
    if placed is some(whale) { truth.route.has(whale) }
  }

  claim fits(sketches, truth.sea, guess)
    == every stop, whale in truth.route { guess[stop] == some(whale) }

  (sea, versions) = (truth.sea, truth.lineage.versions)
  prove every stop, whale in truth.route {
    is_checked(sketches, sea, whale)
      and parts_apart(versions[0], sketched_song(sketches, sea, whale)) == stop
  } by {
    a_right_sketch_is_checked(sketches, truth, stop)
  }

  if fits(sketches, sea, guess) {
    // Each whale has one more change than the last, and only one whale has that many.
    prove every stop in 0..guess.size { guess[stop] == some(truth.route[stop]) }
  } else if every stop, whale in truth.route { guess[stop] == some(whale) } {
    prove every stop in 1..guess.size { not fails_at(sketches, sea, guess, stop) } by {
      each_version_follows(truth.lineage, stop)
    }
  }
}

proof fn a_right_sketch_is_checked(sketches: Sketches, truth: Crossing, stop: Int) {
  require are_right(sketches, truth) and 0 <= stop < truth.route.size
  claim is_checked(sketches, truth.sea, truth.route[stop])
  claim parts_apart(truth.lineage.versions[0], truth.lineage.versions[stop]) == stop

  each_version_follows(truth.lineage, stop)
}

proof fn each_version_follows(lineage: Lineage, stop: Int) {
  require 0 <= stop < lineage.versions.size
  claim parts_apart(lineage.versions[0], lineage.versions[stop]) == stop
  claim stop == 0
    or follows(lineage.versions[0], lineage.versions[stop - 1], lineage.versions[stop])

  if stop == 0 { return }
  each_version_follows(lineage, stop - 1)
  (original, before, after) =
    (lineage.versions[0], lineage.versions[stop - 1], lineage.versions[stop])
  sum_differs_at(
    range_list(0, original.size),
    lineage.edits[stop - 1].phrase,
    at => phrase_parts_apart(original[at], before[at]),
    at => phrase_parts_apart(original[at], after[at]),
  )
}
