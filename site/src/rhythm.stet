// When each sound of a song is sung, and how a moan's pitch moves. The synthesizer and the ribbons
// both go by this, so what's drawn is what was heard.
import math { pi, tau }
import ./song { Moan, Sound }

// Times are in seconds, for a whale whose pace is 1.
pub data Cue { sound: Sound, start: F64, end: F64 }

// The long breath before a moan is what sets one phrase apart from the next.
table rest_before(sound: Sound) -> F64 {
  :moan(_) => 0.4
  :click   => 0.17
}

table length(sound: Sound) -> F64 {
  :moan(_) => 0.9
  :click   => 0.05
}

pub fn cues(sounds: [Sound]) -> List<Cue> {
  claim result.map(cue => cue.sound) == sounds

  var timed = List<Cue>(), now = 0.0
  for sound in sounds {
    start = now + rest_before(sound)
    now = start + length(sound)
    timed.push(Cue { sound, start, end: now })
  }

  timed
}

pub fn seconds(sounds: [Sound]) -> F64 { cues(sounds).last()?.end else 0.0 }

// How far a moan is above the singer's own pitch, as `progress` goes from 0 to 1.
pub fn semitones(moan: Moan, progress: F64) -> F64 {
  match moan {
    :rise => -6.0 + 18.0 * progress.pow(1.6)
    :fall => 12.0 - 17.0 * ease(progress)
    :arch => -3.0 + 12.0 * (pi * progress).sin()
    :dip => 9.0 - 13.0 * (pi * progress).sin()
    :hum => 0.0
    :trill => 10.0 + 2.0 * (6.0 * tau * progress).sin()
    :growl => -9.0
  }
}

// From 0 to 1. Every moan swells and fades, and a growl also rattles.
pub fn loudness(moan: Moan, progress: F64) -> F64 {
  swell = ease(progress / 0.1) * ease((1.0 - progress) / 0.14)
  if moan == :growl { swell * (0.65 + 0.35 * (20.0 * tau * progress).cos()) } else { swell }
}

// Goes smoothly from 0 to 1, and stays there.
fn ease(progress: F64) -> F64 {
  x = progress.clamp(0.0, 1.0)
  x * x * (3.0 - 2.0 * x)
}
