// The page's one way of making a sound. It's a port, so that a test can hear what's played.
import browser
import random
import ./song { Sound }
import ./synth
import ./whale { Whale }

pub port Speaker {
  // A browser allows sound only after a click or a key press, so call this from a handler.
  wake() within 3s -> ready | unavailable
  play(sounds: [Sound], whale: Whale)

  // Whether any of what was last played is still to come.
  is_sounding() -> Bool

  // How far it has got with that, and where it's to stop short. Both go by the sound's own clock.
  time_played() -> Duration
  stop_at(time: Duration)
  hush()
}

pub data WebAudio {}

// Whatever is connected to `water` is heard with its echo.
data Ocean { context: AudioContext, water: GainNode }

// The times are in seconds, by the context's own clock.
data Playing { source: AudioBufferSourceNode, volume: GainNode, began_at: F64, ends_at: F64 }

var ocean: Ocean? = none
var playing: Playing? = none

pub WebAudio is Speaker {
  fn wake(self) -> Speaker.wake {
    if speaker.ocean is none and window.supports("AudioContext") { speaker.ocean = open_ocean() }
    context = speaker.ocean?.context else return :unavailable
    if context.state != :running {
      await context.resume() catch _ { return :unavailable }
    }

    :ready
  }

  fn play(self, sounds: [Sound], whale: Whale) {
    // What the browser then does with the samples is checked by test/sound.mjs.
    claim before synth.sing(sung, voice) { sung == sounds and voice == whale }

    Ocean { context, water } = speaker.ocean else return
    samples = synth.sing(sounds, whale)
    buffer = context.create_buffer(1, samples.size, synth.sample_rate)
    buffer.copy_to_channel(Float32Array(samples), 0)
    source = AudioBufferSourceNode(context, buffer: buffer)
    volume = GainNode(context)
    source.connect(volume).connect(water)
    source.start()
    began_at = context.current_time
    speaker.playing = Playing { source, volume, began_at, ends_at: began_at + buffer.duration }
  }

  fn is_sounding(self) -> Bool {
    speaker.playing is some(song) and song.source.context.current_time < song.ends_at
  }

  fn time_played(self) -> Duration {
    Playing { source, began_at, .. } = speaker.playing else return 0s
    Duration.from_float_seconds(source.context.current_time - began_at)
      else panic("the context's clock is a number of seconds")
  }

  fn stop_at(self, time: Duration) {
    edit current = speaker.playing else return
    current.ends_at = current.began_at + time.float_seconds()
    current.source.stop(current.ends_at)
  }

  // A song that was cut off at once would end with a pop, which could be taken for a click.
  fn hush(self) {
    Playing { source, volume, .. } = speaker.playing.take() else return
    now = source.context.current_time
    volume.gain.set_target_at_time(0, now, 0.03)
    source.stop(now + 0.2)
  }
}

fn open_ocean() -> Ocean {
  context = AudioContext()
  water = GainNode(context, gain: 0.9)
  water.connect(context.destination)

  // Only the low sounds echo. That gives moans their distance, and leaves clicks easy to count.
  water
    .connect(BiquadFilterNode(context, type: :lowpass, frequency: 900))
    .connect(ConvolverNode(context, buffer: echo(context)))
    .connect(GainNode(context, gain: 0.85))
    .connect(context.destination)
  Ocean { context, water }
}

// How the deep answers a single pulse: with noise that dies away, and is different for each ear.
fn echo(context: AudioContext) -> AudioBuffer {
  length = (2.4 * context.sample_rate).to_int_clamped()
  buffer = context.create_buffer(2, length, context.sample_rate)
  for channel in 0..2 {
    var rng = random.new(channel)
    noise =
      List.filled_by(length, at => F32((rng.float() - 0.5) * (-7.0 * F64(at) / F64(length)).exp()))
    buffer.copy_to_channel(Float32Array(noise), channel)
  }

  buffer
}
