// Compares the player's sketches with what was sung. It needs the answer, so it has to wait for the
// reveal.
import ./crossing { Crossing }
import ./sketch { Sketches }
import ./song { Phrase }

// The phrase that has this index, as the player sketched it and as it was.
pub data Mishearing { key phrase: Int, heard: Phrase, sung: Phrase }

// The phrases that the player got wrong, of the whale at this stop.
pub fn mishearings(sketches: Sketches, answer: Crossing, stop: Int) -> List<Mishearing> {
  require 0 <= stop < answer.route.size

  // Just the complete phrases that are wrong are listed, each once and in order.
  claim every at in 0..answer.lineage.versions[stop].size {
    result.any(slip => slip.phrase == at) == is_wrong(sketches, answer, stop, at)
  }

  claim every later in 1..result.size { result[later - 1].phrase < result[later].phrase }
  claim every slip in result {
    0 <= slip.phrase < answer.lineage.versions[stop].size
      and slip.sung == answer.lineage.versions[stop][slip.phrase]
      and sketches.shown(answer.route[stop], slip.phrase).complete() == slip.heard
  }

  whale = answer.route[stop]
  if not sketches.is_sketched(answer.sea, whale) { return [] }
  var found = List<Mishearing>()
  for phrase, sung in answer.lineage.versions[stop] {
    invariant every slip in found {
      0 <= slip.phrase < phrase and is_wrong(sketches, answer, stop, slip.phrase)
    }

    if sketches.shown(whale, phrase).complete() is some(heard) and heard != sung {
      found.push(Mishearing { phrase, heard, sung })
    }
  }

  found
}

pub fn is_heard_right(sketches: Sketches, answer: Crossing, stop: Int) -> Bool {
  require 0 <= stop < answer.route.size

  // It's never said beside a correction, or of a sketch with a blank. A save from a build with
  // other seas may have a song of another length, which no sketch can have right.
  claim result
    == (sketches.is_sketched(answer.sea, answer.route[stop])
      and answer.lineage.versions[stop].size == answer.sea.phrases
      and every at in 0..answer.sea.phrases {
        sketches.shown(answer.route[stop], at).complete() is not none
          and not is_wrong(sketches, answer, stop, at)
      })

  whale = answer.route[stop]
  sketches.is_sketched(answer.sea, whale)
    and sketches.song(answer.sea, whale) == some(answer.lineage.versions[stop])
}

spec fn is_wrong(sketches: Sketches, answer: Crossing, stop: Int, at: Int) -> Bool {
  require 0 <= stop < answer.route.size and 0 <= at < answer.lineage.versions[stop].size

  (heard, sung) = (sketches.shown(answer.route[stop], at), answer.lineage.versions[stop][at])
  sketches.is_sketched(answer.sea, answer.route[stop])
    and heard.moan is some(moan)
    and heard.clicks is some(clicks)
    and (moan != sung.moan or clicks != sung.clicks or heard.is_repeated != sung.is_repeated)
}
