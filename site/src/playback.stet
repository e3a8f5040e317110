// What's being sung right now. Only one thing plays at a time.
import ./excerpt { Excerpt, Playhead }
import ./song { sounds }
import ./speaker { Speaker }
import ./synth

// The wait after each excerpt, while its echo fades.
const pause = 500ms

var current: Excerpt? = none
pub var playhead: Playhead? = none
pub var is_sound_missing = false

pub live is_playing = play.running
pub live singer = @current?.voice
pub live caption = @current?.caption
pub live is_paid_for = @current?.is_paid_for == true

// Returns whether this browser will make a sound.
pub fn wake() -> Bool {
  is_ready = await Speaker.wake() is :ready
  @is_sound_missing = not is_ready
  is_ready
}

pub action play(excerpts: List<Excerpt>) {
  restart if running

  fall_silent()

  // The speaker was woken before the listen was spent, and it's too late now to take no for an
  // answer.
  was_woken = excerpts.any(excerpt => excerpt.is_paid_for)
  if not was_woken and not await wake() { return }
  for excerpt in excerpts { await sing(excerpt) }
  fall_silent()
}

pub fn stop() {
  play.stop()
  fall_silent()
}

fn sing(excerpt: Excerpt) {
  heard = sounds(excerpt.phrases)
  Speaker.play(heard, excerpt.voice)
  @current = excerpt
  began = Clock.monotonic()

  // Each wait is measured from the start, so that late timers don't add up.
  starts = synth.starting_times(heard, excerpt.voice)
  for index, place in excerpt.playheads() {
    await sleep(starts[index] - (Clock.monotonic() - began))
    @playhead = place
  }

  await sleep(synth.time_to_sing(heard, excerpt.voice) + pause - (Clock.monotonic() - began))

  // The sound falls behind if its device is slow to start or is interrupted, and a song that was
  // cut short would seem to have dropped a click.
  while Speaker.is_sounding() { await sleep(100ms) }
  @playhead = none
}

fn fall_silent() {
  Speaker.hush()
  @current = none
  @playhead = none
}
