// These tests listen to the samples, with no help from the code that made them.

// Splits the samples wherever they're quiet for a twentieth of a second.
fn bursts(samples: [F32]) -> List<List<F32>> {
  var found = List<List<F32>>(), start: Int? = none, last_loud = 0
  for at, sample in samples {
    if sample.abs() < 0.02 { continue }
    if start is some(from) and at - last_loud > 1200 {
      found.push(samples[from..last_loud].list())
      start = none
    }

    start = start else at
    last_loud = at
  }

  if start is some(from) { found.push(samples[from..last_loud].list()) }
  found
}

// The pitch at a point of a burst, in semitones above the whale's own. A period is the shortest lag
// at which the wave nearly matches itself.
fn pitch_at(burst: [F32], percent: Int, whale: Whale) -> F64 {
  from = burst.size * percent / 100
  likenesses = List.filled_by(270, lag => likeness(burst[from..from + 200], burst[from + lag..]))
  for lag in 20..269 {
    is_peak = likenesses[lag] >= max(likenesses[lag - 1], likenesses[lag + 1])
    if is_peak and likenesses[lag] > 0.9 { return 12.0 * (24000.0 / F64(lag) / whale.pitch).log2() }
  }

  panic("this has no pitch")
}

fn likeness(a: [F32], b: [F32]) -> F64 {
  var product = 0.0, a_power = 0.0, b_power = 0.0
  for at, sample in a {
    product += F64(sample * b[at])
    a_power += F64(sample * sample)
    b_power += F64(b[at] * b[at])
  }

  product / (a_power * b_power).sqrt()
}

fn recognize(burst: [F32], whale: Whale) -> Sound {
  if burst.size < 2400 { return :click }
  early = pitch_at(burst, 12, whale)
  middle = pitch_at(burst, 50, whale)
  late = pitch_at(burst, 85, whale)
  if min(early, min(middle, late)) > 7.0 { return :moan(:trill) }
  if max(early, max(middle, late)) < -7.0 { return :moan(:growl) }
  if early + 3.0 < middle < late - 3.0 { return :moan(:rise) }
  if early - 3.0 > middle > late + 3.0 { return :moan(:fall) }
  if middle > max(early, late) + 4.0 { return :moan(:arch) }
  if middle < min(early, late) - 4.0 { return :moan(:dip) }
  if max(early.abs(), max(middle.abs(), late.abs())) < 0.5 { return :moan(:hum) }
  panic("this is no moan: {early}, {middle}, {late}")
}

fn every_sound() -> List<Sound> {
  Moan.all.flat_map(moan => [Sound.moan(moan)] + List.filled(Int(moan) % 4, Sound.click))
}

test "every moan and click can be recognized in every voice" {
  set_time_limit(120s)
  for whale in Whale.all {
    expect bursts(sing(every_sound(), whale)).map(burst => recognize(burst, whale)) == every_sound()
  }
}

test "no voice clips, and each takes as long as it says" {
  set_time_limit(120s)
  for whale in Whale.all {
    samples = sing(every_sound(), whale)
    expect samples.all(sample => sample.abs() < 0.9)
    expect (samples.size / 24 - time_to_sing(every_sound(), whale).ms()).abs() <= 1
  }
}

expect sing([], :elder).is_empty()
