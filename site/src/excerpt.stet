// The pieces of a crossing that can be played.
import ./crossing { Crossing }
import ./song { Phrase, Song }
import ./whale { Whale }
import ./wording { describe_change, describe_phrase, describe_singing }

// One phrase of one ribbon.
pub data Cell { stop: Int, phrase: Int }

// `drawn_at` is where its first phrase is in the ribbons. Before the reveal it's nowhere.
// `is_paid_for` says that one of the player's listens was spent on it.
pub data Excerpt {
  voice: Whale,
  phrases: Song,
  caption: Text,
  drawn_at: Cell? = none,
  is_paid_for: Bool = false,
}

// One sound of a ribbon, by its index in its phrase.
pub data Playhead { cell: Cell, sound: Int }

// Where each of its sounds is drawn, in the order they're sung.
pub fn Excerpt.playheads(self) -> List<Playhead> {
  first = @drawn_at else return []
  var found = List<Playhead>()
  for offset, phrase in @phrases {
    cell = Cell { ..first, phrase: first.phrase + offset }
    for sound in 0..phrase.sounds().size { found.push(Playhead { cell, sound }) }
  }

  found
}

pub fn unseen_song(voice: Whale, take phrases: Song) -> Excerpt {
  claim result.voice == voice and result.phrases == phrases and result.is_paid_for

  // Only the sound depends on the song.
  claim result.caption == "{voice.title} is singing…" and result.playheads().is_empty()

  Excerpt { voice, phrases, caption: describe_singing(voice), is_paid_for: true }
}

pub fn whole_song(answer: Crossing, stop: Int) -> Excerpt {
  claim result.voice == answer.route[stop] and result.phrases == answer.lineage.versions[stop]
  claim result.drawn_at == some(Cell { stop, phrase: 0 }) and not result.is_paid_for

  (voice, phrases) = (answer.route[stop], answer.lineage.versions[stop])
  Excerpt { voice, phrases, caption: describe_singing(voice), drawn_at: Cell { stop, phrase: 0 } }
}

pub fn one_phrase(answer: Crossing, cell: Cell) -> Excerpt {
  claim result.voice == answer.route[cell.stop] and result.drawn_at == some(cell)
  claim result.phrases == [answer.lineage.versions[cell.stop][cell.phrase]]

  voice = answer.route[cell.stop]
  phrase = answer.lineage.versions[cell.stop][cell.phrase]
  caption = "{voice.title}'s {describe_phrase(phrase)}"
  Excerpt { voice, phrases: [phrase], caption, drawn_at: cell }
}

// Whether these are the phrase that was changed at this stop, as its singer learned it and as she
// passed it on, both in her voice.
spec fn play_the_change(answer: Crossing, stop: Int, before: Excerpt, after: Excerpt) -> Bool {
  require 1 <= stop < answer.route.size

  phrase = answer.lineage.edits[stop - 1].phrase
  before.phrases == [answer.lineage.versions[stop - 1][phrase]]
    and after.phrases == [answer.lineage.versions[stop][phrase]]
    and before.voice == answer.route[stop]
    and after.voice == answer.route[stop]
}

// The phrase that was changed at this stop, as it arrived and then as it left.
pub fn one_change(answer: Crossing, stop: Int) -> List<Excerpt> {
  require 1 <= stop < answer.route.size

  // The change is heard on its own: one phrase, twice in one voice, with nothing else different.
  claim result.size == 2 and result[0].voice == result[1].voice
  claim result[0].phrases.size == 1 and result[1].phrases.size == 1
  claim result[0].phrases[0].changed(answer.lineage.edits[stop - 1].change)
    == some(result[1].phrases[0])
  claim play_the_change(answer, stop, result[0], result[1])

  phrase = answer.lineage.edits[stop - 1].phrase
  before = one_phrase(answer, Cell { stop: stop - 1, phrase })
  after = one_phrase(answer, Cell { stop, phrase })
  [
    Excerpt {
      ..before,
      voice: after.voice,
      caption: "Before: the phrase as {after.voice.title} learned it.",
    },
    Excerpt { ..after, caption: "After: {describe_change(answer, stop)}" },
  ]
}

// A phrase as the player sketched it, and then as it was sung. Only the true one is in the ribbons.
pub fn heard_and_sung(answer: Crossing, cell: Cell, heard: Phrase) -> List<Excerpt> {
  claim result.size == 2 and result[0].phrases == [heard]
  claim result[1].phrases == [answer.lineage.versions[cell.stop][cell.phrase]]
  claim every excerpt in result { excerpt.voice == answer.route[cell.stop] }

  sung = one_phrase(answer, cell)
  [
    Excerpt { voice: sung.voice, phrases: [heard], caption: "You heard {describe_phrase(heard)}." },
    Excerpt { ..sung, caption: "It was {describe_phrase(sung.phrases[0])}." },
  ]
}

pub fn every_change(answer: Crossing) -> List<Excerpt> {
  // No change is left out or played twice, and they come in the order that they were made.
  claim result.size == 2 * answer.lineage.edits.size
  claim every stop in 1..answer.route.size {
    play_the_change(answer, stop, result[2 * stop - 2], result[2 * stop - 1])
  }

  List.filled_by(answer.sea.stops, step => one_change(answer, step + 1)).flatten()
}
