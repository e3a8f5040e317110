// What a song is made of, and the three ways in which a singer can change one.
import json { Json }

// A moan is known by its shape and not by its pitch, so it's the same moan in any voice.
pub table Moan | description: Str {
  rise         | "rising whoop"
  fall         | "falling cry"
  arch         | "arching wail"
  dip          | "dipping call"
  hum          | "level hum"
  trill        | "high trill"
  growl        | "low growl"
}

// Three clicks can be heard at a glance, and more would have to be counted.
pub const most_clicks = 3

pub type Clicks = Int where 0 <= it <= most_clicks

// A phrase is a moan and the clicks that follow it, sung once or twice.
pub data Phrase { moan: Moan, clicks: Clicks, is_repeated: Bool = false }

pub type Song = List<Phrase>
pub type Change = alter_moan(Moan) | repeat_phrase | drop_click

// A change to the phrase that has this index.
pub data Edit { phrase: Size, change: Change }

pub type Sound = moan(Moan) | click

pub Moan is Json
pub Phrase is Json
pub Change is Json
pub Edit is Json

// Returns none if the change wouldn't be heard as exactly one edit. So a phrase that's repeated
// can't be changed at all, since both of its copies would change.
pub fn Phrase.changed(self, change: Change) -> Phrase? {
  claim if result is some(after) {
    Int(after.moan != @moan)
        + (after.clicks - @clicks).abs()
        + Int(after.is_repeated != @is_repeated)
      == 1
  }

  claim if result is some(after) { after.clicks <= @clicks and not @is_repeated }

  // It's the change that was asked for, and it's made whenever it could be heard.
  claim if result is some(after) {
    match change {
      :alter_moan(moan) => after.moan == moan and @moan != moan
      :repeat_phrase => after.is_repeated
      :drop_click => after.clicks == @clicks - 1
    }
  }

  claim (result is none)
    == (@is_repeated or change == :alter_moan(@moan) or (change == :drop_click and @clicks == 0))

  if @is_repeated { return none }
  match change {
    :alter_moan(moan) if moan != @moan => Phrase { ..self, moan }
    :drop_click if @clicks > 0 => Phrase { ..self, clicks: @clicks - 1 }
    :repeat_phrase => Phrase { ..self, is_repeated: true }
    else => none
  }
}

// Whether two phrases are alike in the part that this change is about.
pub fn Change.finds_alike(self, a: Phrase, b: Phrase) -> Bool {
  match self {
    :alter_moan(_) => a.moan == b.moan
    :repeat_phrase => a.is_repeated == b.is_repeated
    :drop_click => a.clicks == b.clicks
  }
}

// Whether this edit is all that's different between the two songs.
pub fn Edit.turns(self, before: [Phrase], after: [Phrase]) -> Bool {
  before.size == after.size
    and @phrase < before.size
    and before[@phrase].changed(@change) == some(after[@phrase])
    and before[..@phrase] == after[..@phrase]
    and before[@phrase + 1..] == after[@phrase + 1..]
}

// What a listener hears of the phrase, in order.
pub fn Phrase.sounds(self) -> List<Sound> {
  claim result.size == (1 + @clicks) * if @is_repeated { 2 } else { 1 }
  claim every at, sound in result {
    sound == if at == 0 or at == 1 + @clicks { Sound.moan(@moan) } else { Sound.click }
  }

  var once: List<Sound> = [:moan(@moan)]
  once.grow_by(@clicks, :click)
  if @is_repeated { once + once } else { once }
}

pub fn sounds(song: [Phrase]) -> List<Sound> { song.flat_map(phrase => phrase.sounds()) }
