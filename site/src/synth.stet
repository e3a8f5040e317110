// Makes the samples of a whale's singing. It's given only the sounds and the whale, so it can't
// know where on the route that whale is.
import math { tau }
import ./rhythm
import ./song { Moan, Sound }
import ./whale { Whale }

pub const sample_rate = 24_000

// A small speaker can't play a low moan's fundamental, but the ear infers it from these.
const harmonics = 10

// A moan's pitch and tone are worked out once for this many samples, which is under a millisecond.
const block = 16

// Every moan has the same power, so that no voice or shape is harder to hear than another.
const moan_level = 0.27
const click_level = 0.42

pub fn time_to_sing(sounds: [Sound], whale: Whale) -> Duration {
  at_pace(rhythm.seconds(sounds), whale)
}

pub fn starting_times(sounds: [Sound], whale: Whale) -> List<Duration> {
  rhythm.cues(sounds).map(cue => at_pace(cue.start, whale))
}

fn at_pace(seconds: F64, whale: Whale) -> Duration {
  Duration.from_ms((1000.0 * seconds / whale.pace).to_int_clamped())
}

pub fn sing(sounds: [Sound], whale: Whale) -> List<F32> {
  var samples = List.filled(sample_at(rhythm.seconds(sounds), whale), F32(0.0))
  for cue in rhythm.cues(sounds) {
    edit part = samples[sample_at(cue.start, whale)..sample_at(cue.end, whale)]
    match cue.sound {
      :moan(moan) => write_moan(edit part, moan, whale)
      :click => write_click(edit part, whale)
    }
  }

  samples
}

fn sample_at(seconds: F64, whale: Whale) -> Int {
  (seconds / whale.pace * F64(sample_rate)).to_int_clamped()
}

fn write_moan(edit samples: [F32], moan: Moan, whale: Whale) {
  var phase = 0.0
  for first in 0..samples.size by block {
    hertz = pitch(moan, whale, F64(first) / F64(samples.size))
    strengths = harmonic_strengths(hertz, whale.resonance)
    for at in first..min(first + block, samples.size) {
      phase += tau * hertz / F64(sample_rate)
      if phase > tau { phase -= tau }
      level = moan_level * rhythm.loudness(moan, F64(at) / F64(samples.size))
      samples[at] = F32(level * wave(phase, strengths))
    }
  }
}

// A slight waver, of a tenth of a semitone, keeps a moan from sounding like a machine.
fn pitch(moan: Moan, whale: Whale, progress: F64) -> F64 {
  waver = 0.1 * (4.5 * tau * progress).sin()
  whale.pitch * ((rhythm.semitones(moan, progress) + waver) / 12.0).exp2()
}

// Harmonics fade as they go up, except near the whale's resonance. So as a moan glides, they ring
// out one after another, as they do in a real throat.
fn harmonic_strengths(hertz: F64, resonance: F64) -> List<F64> {
  strengths = List.filled_by(harmonics, index => {
    number = F64(index + 1)
    octaves_off = (number * hertz / resonance).log2()
    (1.0 + 3.5 * (-4.0 * octaves_off * octaves_off).exp()) / number.pow(1.6)
  })

  power = strengths.sum(strength => strength * strength).sqrt()
  strengths.map(strength => strength / power)
}

// Each harmonic's sine follows from the two below it, which saves calling `sin` for every one.
fn wave(phase: F64, strengths: [F64]) -> F64 {
  twice_cosine = 2.0 * phase.cos()
  var below = 0.0, sine = phase.sin(), total = 0.0
  for strength in strengths {
    total += strength * sine
    (below, sine) = (sine, twice_cosine * sine - below)
  }

  total
}

// A click is a bright tick over a short, hollow knock.
fn write_click(edit samples: [F32], whale: Whale) {
  for at in 0..samples.size {
    time = F64(at) / F64(sample_rate)
    tick = (tau * (1800.0 + whale.resonance) * time).sin() * (-time / 0.004).exp()
    knock = (tau * 3.0 * whale.pitch * time).sin() * (-time / 0.009).exp()
    samples[at] = F32(click_level * (tick + knock))
  }
}
