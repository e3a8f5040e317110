// Lines up the versions of a song, so that a sound is at the same place in every ribbon that has
// it. Each phrase has a column, which has room for a repeat if any singer makes one.
import ./lineage { Lineage }
import ./rhythm
import ./song { Change, Phrase, Sound }

pub data Mark {
  sound: Sound,
  // These are in seconds from the start of the column.
  start: F64,
  end: F64,
  // The mark's index in its phrase's sounds. It's none for the gap that a dropped click has left.
  index: Int?,
  // The stop of the singer whose change this is. It's none if it has come down from the original.
  changed_at: Int?,
}

pub fn column_width(lineage: Lineage, phrase: Int) -> F64 {
  is_ever_repeated = lineage.versions.any(version => version[phrase].is_repeated)
  original_width(lineage, phrase) * if is_ever_repeated { 2.0 } else { 1.0 }
}

// What to draw in one column of the ribbon for this stop.
pub fn marks(lineage: Lineage, stop: Int, phrase: Int) -> List<Mark> {
  sung = lineage.versions[stop][phrase]
  with_every_click = Phrase { moan: sung.moan, clicks: lineage.versions[0][phrase].clicks }
  var found = List<Mark>()
  for index, cue in rhythm.cues(with_every_click.sounds()) {
    is_dropped = index > sung.clicks
    found.push(Mark {
      sound: cue.sound,
      start: cue.start,
      end: cue.end,
      index: if is_dropped { none } else { index },
      changed_at: match cue.sound {
        :moan(moan) => made_at(lineage, stop, phrase, :alter_moan(moan))
        :click => if is_dropped { made_at(lineage, stop, phrase, :drop_click) } else { none }
      },
    })
  }

  if sung.is_repeated { found + repeat_marks(lineage, stop, phrase) } else { found }
}

fn repeat_marks(lineage: Lineage, stop: Int, phrase: Int) -> List<Mark> {
  once = Phrase { ..lineage.versions[stop][phrase], is_repeated: false }.sounds()
  offset = original_width(lineage, phrase)
  var found = List<Mark>()
  for index, cue in rhythm.cues(once) {
    found.push(Mark {
      sound: cue.sound,
      start: offset + cue.start,
      end: offset + cue.end,
      index: once.size + index,
      changed_at: made_at(lineage, stop, phrase, :repeat_phrase),
    })
  }

  found
}

// The stop, up to and including this one, at which the phrase was given this change.
fn made_at(lineage: Lineage, stop: Int, phrase: Int, change: Change) -> Int? {
  step =
    try lineage.edits[..stop].find_where(made => made.phrase == phrase and made.change == change)
  step + 1
}

fn original_width(lineage: Lineage, phrase: Int) -> F64 {
  rhythm.seconds(lineage.versions[0][phrase].sounds())
}
