// What the player thinks that each whale sang. Nothing here knows the true songs.
import json { Json }
import ./sea { Sea }
import ./song { Clicks, Moan, Phrase, Song }
import ./whale { Whale }

// One phrase of a sketch. A part that isn't set is none, or false.
pub data Parts { moan: Moan? = none, clicks: Clicks? = none, is_repeated: Bool = false }

// Sets one part, or clears it.
pub type Setting = moan(Moan?) | clicks(Clicks?) | twice(Bool)

// Only what the player has set is kept, by whale and phrase, so the rest follows the Elder's sketch
// however that changes.
pub type Sketches { parts: Map<(Whale, Int), Parts> = Map() }
  // The Elder never sings a phrase twice.
  claim every (whale, _), own in @parts { whale != :elder or not own.is_repeated }

pub Parts is Json
pub Sketches is Json

pub fn Sketches.new() -> Sketches {
  claim every whale: Whale, phrase: Int { result.own(whale, phrase) == Parts {} }

  Sketches {}
}

// Returns none if the moan or the clicks are blank.
pub fn Parts.complete(self) -> Phrase? {
  claim (result is none) == (@moan is none or @clicks is none)
  claim if result is some(phrase) {
    phrase.moan == @moan and phrase.clicks == @clicks and phrase.is_repeated == @is_repeated
  }

  Phrase { moan: try @moan, clicks: try @clicks, is_repeated: @is_repeated }
}

// The parts that were set for this whale itself.
pub fn Sketches.own(self, whale: Whale, phrase: Int) -> Parts {
  @parts.get((whale, phrase)) else Parts {}
}

// The whale's own parts, with the Elder's for the rest.
pub fn Sketches.shown(self, whale: Whale, phrase: Int) -> Parts {
  spec mine = @own(whale, phrase)
  spec hers = @own(:elder, phrase)
  claim result.moan == if mine.moan is none { hers.moan } else { mine.moan }
  claim result.clicks == if mine.clicks is none { hers.clicks } else { mine.clicks }
  claim result.is_repeated == (mine.is_repeated or hers.is_repeated)
  claim if whale == :elder { not result.is_repeated }

  (own, elder) = (@own(whale, phrase), @own(:elder, phrase))
  Parts { ..own, moan: own.moan else elder.moan, clicks: own.clicks else elder.clicks }
}

pub fn Sketches.is_sketched(self, sea: Sea, whale: Whale) -> Bool {
  claim result == any phrase in 0..sea.phrases { @own(whale, phrase) != Parts {} }

  for phrase in 0..sea.phrases {
    if @own(whale, phrase) != Parts {} { return true }
  }

  false
}

// The whole song that's shown for a whale. Returns none if any of it is blank.
pub fn Sketches.song(self, sea: Sea, whale: Whale) -> Song? {
  claim (result is none)
    == any phrase in 0..sea.phrases { @shown(whale, phrase).complete() is none }
  claim if result is some(song) {
    song.size == sea.phrases and every at, phrase in song { @shown(whale, at).complete() == phrase }
  }

  var song = List<Phrase>()
  for phrase in 0..sea.phrases { song.push(try @shown(whale, phrase).complete()) }
  song
}

pub fn Sketches.set(edit self, whale: Whale, phrase: Int, setting: Setting) {
  // Just that one part changes.
  spec was = old @own(whale, phrase)
  claim @own(whale, phrase) == match setting {
    :moan(moan) => Parts { ..was, moan }
    :clicks(clicks) => Parts { ..was, clicks }
    :twice(is_on) => Parts { ..was, is_repeated: is_on and whale != :elder }
  }

  claim every other: Whale, at: Int {
    (other, at) == (whale, phrase) or @own(other, at) == old @own(other, at)
  }

  var own = @own(whale, phrase)
  match setting {
    :moan(moan) => own.moan = moan
    :clicks(clicks) => own.clicks = clicks
    :twice(is_on) => own.is_repeated = is_on and whale != :elder
  }

  @parts[(whale, phrase)] = own
}
