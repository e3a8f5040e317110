// Where a song that's paused breaks off. It's always in the breath before a moan, so a moan is
// never split or parted from its clicks, and nothing has to be sung again.
import ./song { Sound }
import ./synth
import ./whale { Whale }

// A moan that's due this soon may have begun by the time that the speaker is told.
const notice = 50ms

// The song stops about halfway through the breath, in case the speaker's clock is a little out.
const lead = 190ms

// The speaker stops `at` this far into the song, and `rest` is what's left to sing.
pub data Break { at: Duration, rest: List<Sound> }

// Where to break off once this much of the song has been played. It's none in the last phrase.
pub fn next_break(sounds: [Sound], whale: Whale, played: Duration) -> Break? {
  spec starts = synth.starting_times(sounds, whale)

  // What's left is the song's whole ending, from a moan on, and the speaker stops just before that.
  claim if result is some(found) {
    sung = sounds.size - found.rest.size
    0 <= sung < sounds.size
      and found.rest == sounds[sung..]
      and sounds[sung] is :moan(_)
      and found.at == starts[sung] - 190ms
  }

  // None of it has begun, so a pause never lets the player hear anything twice.
  claim if result is some(found) {
    every at in sounds.size - found.rest.size..sounds.size { starts[at] > played }
  }

  // It's the first such moan: any that comes before the break is due, or is followed by what's due.
  claim every at in 0..sounds.size - (result?.rest.size else 0) {
    sounds[at] is :click or any due in at..sounds.size { starts[due] <= played + 50ms }
  }

  times = synth.starting_times(sounds, whale)
  last_due = times.find_last_where(time => time <= played + notice) else -1
  for next in last_due + 1..sounds.size {
    if sounds[next] is :moan(_) {
      return Break { at: times[next] - lead, rest: sounds[next..] }
    }
  }

  none
}
