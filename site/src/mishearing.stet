// Compares the player's sketches with what was sung. It needs the answer, so it has to wait for the
// reveal.
import ./crossing { Crossing }
import ./sketch { Sketches }
import ./song { Phrase }

// The phrase that has this index, as the player sketched it and as it was.
pub data Mishearing { key phrase: Int, heard: Phrase, sung: Phrase }

// The phrases that the player got wrong, of the whale at this stop.
pub fn mishearings(sketches: Sketches, answer: Crossing, stop: Int) -> List<Mishearing> {
  require 0 <= stop < answer.route.size

  whale = answer.route[stop]
  if not sketches.is_sketched(answer.sea, whale) { return [] }
  var found = List<Mishearing>()
  for phrase, sung in answer.lineage.versions[stop] {
    if sketches.shown(whale, phrase).complete() is some(heard) and heard != sung {
      found.push(Mishearing { phrase, heard, sung })
    }
  }

  found
}

pub fn is_heard_right(sketches: Sketches, answer: Crossing, stop: Int) -> Bool {
  require 0 <= stop < answer.route.size

  whale = answer.route[stop]
  sketches.is_sketched(answer.sea, whale)
    and sketches.song(answer.sea, whale) == some(answer.lineage.versions[stop])
}
