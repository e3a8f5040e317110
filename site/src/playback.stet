// What's being sung right now. Only one thing plays at a time.
import ./breath { next_break }
import ./excerpt { Excerpt, Playhead }
import ./song { Sound, sounds }
import ./speaker { Speaker }
import ./synth
import ./whale { Whale }

// The wait after each excerpt, while its echo fades.
const echo_time = 500ms

// How far a whale has got. Only a listen can be paused, so all else is only ever `singing`.
// `rest` is what a pause has held back. It's empty if the pause came in her last phrase.
type Stage =
  // The speaker has been given these sounds.
  | singing(given: List<Sound>)
  // Pause was pressed. She finishes the phrase that she's in, and then she's silent.
  | waiting(rest: List<Sound>)
  // Go on was pressed. She'll sing once the speaker is awake and that phrase is over.
  | going_on(rest: List<Sound>)
  // Go on was pressed, but the browser wouldn't make a sound, so she's still waiting.
  | stuck(rest: List<Sound>)

data Performance { excerpt: Excerpt, stage: Stage }

// What the browser wouldn't make a sound for.
pub type Refusal = to_begin | to_go_on

var current: Performance? = none
var did_wake_fail = false
pub var playhead: Playhead? = none

// Whether there's anything for Hush to end, even if it hasn't begun or is paused.
pub live is_busy = play.running or @is_in_a_listen

// The whale whose voice it is, in a listen or in anything else.
pub live singer = @current?.excerpt.voice

// The whale on whom a listen was spent, until that listen ends. She may be waiting.
pub live listened_to = if @current?.excerpt.is_paid_for == true { @singer } else { none }
pub live is_in_a_listen = @listened_to is not none

pub live is_waiting = @current?.stage is some(:waiting(_) | :stuck(_))

pub live caption = @current.map(it => if @is_waiting {
  "{it.excerpt.voice.title} is waiting…"
} else {
  it.excerpt.caption
})

pub live refusal: Refusal? = if @did_wake_fail {
  :to_begin
} else if @current?.stage is some(:stuck(_)) {
  :to_go_on
} else {
  none
}

// Readies the speaker for something new, and returns whether this browser will make a sound. If it
// won't, the refusal stands until a later call succeeds.
pub fn wake() -> Bool {
  is_ready = await Speaker.wake() is :ready
  @did_wake_fail = not is_ready
  is_ready
}

pub action play(excerpts: List<Excerpt>) {
  restart if running

  go_on.stop()
  fall_silent()

  // The speaker was woken before the listen was spent, and it's too late now to take no for an
  // answer.
  was_woken = excerpts.any(excerpt => excerpt.is_paid_for)
  if not was_woken and not await wake() { return }
  for excerpt in excerpts { await sing(excerpt, sounds(excerpt.phrases)) }
  fall_silent()
}

pub fn stop() {
  play.stop()
  go_on.stop()
  fall_silent()
}

pub fn pause() {
  Performance { excerpt, stage } = @current else return
  rest = match stage {
    :singing(given) => break_off(given, excerpt.voice)
    :going_on(held_back) => held_back
    :waiting(_) | :stuck(_) => return
  }

  play.stop()
  go_on.stop()
  @current = Performance { excerpt, stage: :waiting(rest) }
}

pub action go_on() {
  skip if running

  Performance { excerpt, stage } = @current else return
  :waiting(rest) | :stuck(rest) = stage else return
  @current = Performance { excerpt, stage: :going_on(rest) }

  // The device may have gone to sleep during a long pause. This isn't a job for `wake`, whose
  // refusal tells the player that no listen was spent, and would outlast this one.
  if await Speaker.wake() is not :ready {
    @current = Performance { excerpt, stage: :stuck(rest) }
    return
  }

  await let_speaker_finish()
  if not rest.is_empty() { await sing(excerpt, rest) }
  fall_silent()
}

// Has the speaker stop before the next moan, and returns the sounds that it then won't play.
fn break_off(given: [Sound], voice: Whale) -> List<Sound> {
  next = next_break(given, voice, Speaker.time_played()) else return []
  Speaker.stop_at(next.at)
  next.rest
}

// `heard` is all of the excerpt's sounds, or those that were left at a pause.
fn sing(excerpt: Excerpt, heard: [Sound]) {
  Speaker.play(heard, excerpt.voice)
  @current = Performance { excerpt, stage: :singing(heard) }
  began = Clock.monotonic()

  // Each wait is measured from the start, so that late timers don't add up.
  starts = synth.starting_times(heard, excerpt.voice)
  for index, place in excerpt.playheads() {
    await sleep(starts[index] - (Clock.monotonic() - began))
    @playhead = place
  }

  await sleep(synth.time_to_sing(heard, excerpt.voice) + echo_time - (Clock.monotonic() - began))
  await let_speaker_finish()
  @playhead = none
}

// The sound falls behind if its device is slow to start or is interrupted, and a song that was cut
// short would seem to have dropped a click.
fn let_speaker_finish() {
  while Speaker.is_sounding() { await sleep(100ms) }
}

fn fall_silent() {
  Speaker.hush()
  @current = none
  @playhead = none
}
