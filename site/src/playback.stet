// What's being sung right now. Only one thing plays at a time.
import ./breath { next_break }
import ./excerpt { Excerpt, Playhead }
import ./song { Sound, sounds }
import ./speaker { Speaker }
import ./synth

// The wait after each excerpt, while its echo fades.
const echo_time = 500ms

var current: Excerpt? = none
pub var playhead: Playhead? = none
pub var is_sound_missing = false

// What the speaker was last given, and what a pause has held back from that until Go on.
var given: List<Sound> = []
var held_back: List<Sound>? = none

// The last press of Go on failed, since the browser wouldn't make a sound.
pub var is_stuck = false

// A listen is still playing while its whale waits.
pub live is_playing = play.running or @is_paid_for
pub live is_waiting = @held_back is not none and not go_on.running
pub live singer = @current?.voice

pub live caption =
  @current.map(it => if @is_waiting { "{it.voice.title} is waiting…" } else { it.caption })

pub live is_paid_for = @current?.is_paid_for == true

// Returns whether this browser will make a sound.
pub fn wake() -> Bool {
  is_ready = await Speaker.wake() is :ready
  @is_sound_missing = not is_ready
  is_ready
}

pub action play(excerpts: List<Excerpt>) {
  restart if running

  go_on.stop()
  fall_silent()

  // The speaker was woken before the listen was spent, and it's too late now to take no for an
  // answer.
  was_woken = excerpts.any(excerpt => excerpt.is_paid_for)
  if not was_woken and not await wake() { return }
  for excerpt in excerpts { await sing(excerpt, sounds(excerpt.phrases)) }
  fall_silent()
}

pub fn stop() {
  play.stop()
  go_on.stop()
  fall_silent()
}

// The singer finishes the phrase that she's in, and then waits, even if that was her last.
pub fn pause() {
  voice = @singer else return
  play.stop()
  go_on.stop()

  // Go on may have been pressed before she had finished that phrase.
  if @held_back is not none { return }
  found = next_break(@given, voice, Speaker.time_played())
  if found is some(next) { Speaker.stop_at(next.at) }
  @held_back = found?.rest else []
}

pub action go_on() {
  skip if running

  // The device may have gone to sleep during a long pause. If it won't wake, she goes on waiting.
  @is_stuck = false
  if await Speaker.wake() is not :ready {
    @is_stuck = true
    return
  }

  await let_speaker_finish()
  (some(excerpt), some(rest)) = (@current, @held_back.take()) else return
  if not rest.is_empty() { await sing(excerpt, rest) }
  fall_silent()
}

// `heard` is all of the excerpt's sounds, or those that were left at a pause.
fn sing(excerpt: Excerpt, heard: [Sound]) {
  Speaker.play(heard, excerpt.voice)
  @given = heard
  @current = excerpt
  began = Clock.monotonic()

  // Each wait is measured from the start, so that late timers don't add up.
  starts = synth.starting_times(heard, excerpt.voice)
  for index, place in excerpt.playheads() {
    await sleep(starts[index] - (Clock.monotonic() - began))
    @playhead = place
  }

  await sleep(synth.time_to_sing(heard, excerpt.voice) + echo_time - (Clock.monotonic() - began))
  await let_speaker_finish()
  @playhead = none
}

// The sound falls behind if its device is slow to start or is interrupted, and a song that was cut
// short would seem to have dropped a click.
fn let_speaker_finish() {
  while Speaker.is_sounding() { await sleep(100ms) }
}

fn fall_silent() {
  Speaker.hush()
  @current = none
  @held_back = none
  @is_stuck = false
  @playhead = none
}
