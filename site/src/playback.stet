// What's being sung right now. Only one thing plays at a time.
import ./song { Song, sounds }
import ./speaker { Speaker }
import ./synth
import ./whale { Whale }

// Some phrases, and the whale in whose voice they're sung.
pub data Excerpt { voice: Whale, phrases: Song }

// The wait after each excerpt, while its echo fades.
const pause = 500ms

pub var singer: Whale? = none
pub var is_sound_missing = false

pub live is_playing = play.running

// Returns whether this browser will make a sound.
pub fn wake() -> Bool {
  is_ready = await Speaker.wake() is :ready
  @is_sound_missing = not is_ready
  is_ready
}

pub action play(excerpts: List<Excerpt>) {
  restart if running

  fall_silent()
  if not await wake() { return }
  for excerpt in excerpts { await sing(excerpt) }
  @singer = none
}

pub fn stop() {
  play.stop()
  fall_silent()
}

fn sing(excerpt: Excerpt) {
  heard = sounds(excerpt.phrases)
  Speaker.play(heard, excerpt.voice)
  @singer = excerpt.voice
  await sleep(synth.time_to_sing(heard, excerpt.voice) + pause)
}

fn fall_silent() {
  Speaker.hush()
  @singer = none
}
