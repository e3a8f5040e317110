// These tests listen to the samples, with no help from the code that made them.

// Splits the samples wherever they're quiet for a twentieth of a second.
fn bursts(samples: [F32]) -> List<List<F32>> {
  var found = List<List<F32>>(), start: Int? = none, last_loud = 0
  for at, sample in samples {
    if sample.abs() < 0.02 { continue }
    if start is some(from) and at - last_loud > 1200 {
      found.push(samples[from..last_loud].list())
      start = none
    }

    start = start else at
    last_loud = at
  }

  if start is some(from) { found.push(samples[from..last_loud].list()) }
  found
}

// The pitch at a point of a burst, in semitones above the whale's own.
fn pitch_at(burst: [F32], percent: Int, whale: Whale) -> F64 {
  12.0 * (hertz_at(burst, percent) / whale.pitch).log2()
}

// A period is the shortest lag at which the wave nearly matches itself.
fn hertz_at(burst: [F32], percent: Int) -> F64 {
  from = burst.size * percent / 100
  likenesses = List.filled_by(270, lag => likeness(burst[from..from + 200], burst[from + lag..]))
  for lag in 20..269 {
    is_peak = likenesses[lag] >= max(likenesses[lag - 1], likenesses[lag + 1])
    if is_peak and likenesses[lag] > 0.9 { return 24000.0 / F64(lag) }
  }

  panic("this has no pitch")
}

fn likeness(a: [F32], b: [F32]) -> F64 {
  var product = 0.0, a_power = 0.0, b_power = 0.0
  for at, sample in a {
    product += F64(sample * b[at])
    a_power += F64(sample * sample)
    b_power += F64(b[at] * b[at])
  }

  product / (a_power * b_power).sqrt()
}

fn recognize(burst: [F32], whale: Whale) -> Sound {
  if burst.size < 2400 { return :click }
  early = pitch_at(burst, 12, whale)
  middle = pitch_at(burst, 50, whale)
  late = pitch_at(burst, 85, whale)
  if min(early, min(middle, late)) > 7.0 { return :moan(:trill) }
  if max(early, max(middle, late)) < -7.0 { return :moan(:growl) }
  if early + 3.0 < middle < late - 3.0 { return :moan(:rise) }
  if early - 3.0 > middle > late + 3.0 { return :moan(:fall) }
  if middle > max(early, late) + 4.0 { return :moan(:arch) }
  if middle < min(early, late) - 4.0 { return :moan(:dip) }
  if max(early.abs(), max(middle.abs(), late.abs())) < 0.5 { return :moan(:hum) }
  panic("this is no moan: {early}, {middle}, {late}")
}

// A player isn't told a whale's pitch, and one whale's growl is higher than another's hum. So this
// goes only by how a moan's pitch and loudness move, and wants each difference to be a wide one.
fn recognize_by_shape(burst: [F32]) -> Sound {
  if burst.size < 2400 { return :click }
  start = hertz_at(burst, 12)
  pitches = List.filled_by(38, step => 12.0 * (hertz_at(burst, 12 + 2 * step) / start).log2())
  (middle, end) = (pitches[19], pitches[37])
  match (swings(pitches, 2.0), swings(decibels(burst), 5.0)) {
    (0, 0) if swings(pitches, 0.7) == 0 => :moan(:hum)
    (0, 15..=100) if swings(pitches, 0.7) == 0 => :moan(:growl)
    (6..=100, 0) => :moan(:trill)
    (1, 0) if 3.0 < middle < end - 3.0 => :moan(:rise)
    (1, 0) if -3.0 > middle > end + 3.0 => :moan(:fall)
    (2, 0) if middle > max(0.0, end) + 4.0 => :moan(:arch)
    (2, 0) if middle < min(0.0, end) - 4.0 => :moan(:dip)
    else => panic("this has no moan's shape: {pitches.map(it => it.to_fixed(1)).join(" ")}")
  }
}

// How loud each hundredth of a second is, between a moan's swell and its fade.
fn decibels(burst: [F32]) -> List<F64> {
  steady = burst[burst.size * 15 / 100..burst.size * 80 / 100]
  List.filled_by(steady.size / 240, at => {
    10.0 * steady[240 * at..240 * at + 240].sum(sample => F64(sample * sample)).log10()
  })
}

// How many strokes up and down it takes to draw these values, leaving out any smaller than `least`.
fn swings(values: [F64], least: F64) -> Int {
  var count = 0, is_rising: Bool? = none, low = values[0], high = values[0]
  for value in values {
    (low, high) = (min(low, value), max(high, value))
    has_risen = value > low + least and is_rising != true
    has_fallen = value < high - least and is_rising != false
    if has_risen or has_fallen {
      count += 1
      is_rising = has_risen
      (low, high) = (value, value)
    }
  }

  count
}

expect swings([0.0, 0.5, -0.4], 1.0) == 0
expect swings([0.0, 2.0, 4.0, 3.5, 6.0, 1.0, 3.0], 1.0) == 3

fn every_sound() -> List<Sound> {
  Moan.all.flat_map(moan => [Sound.moan(moan)] + List.filled(Int(moan) % 4, Sound.click))
}

test "every moan and click can be recognized in every voice" {
  set_time_limit(120s)
  for whale in Whale.all {
    expect bursts(sing(every_sound(), whale)).map(burst => recognize(burst, whale)) == every_sound()
  }
}

test "every moan and click can be recognized without knowing whose voice it is" {
  set_time_limit(120s)
  for whale in Whale.all {
    expect bursts(sing(every_sound(), whale)).map(recognize_by_shape) == every_sound()
  }
}

test "no voice clips, and each takes as long as it says" {
  set_time_limit(120s)
  for whale in Whale.all {
    samples = sing(every_sound(), whale)
    expect samples.all(sample => sample.abs() < 0.9)
    expect (samples.size / 24 - time_to_sing(every_sound(), whale).ms()).abs() <= 1
  }
}

expect sing([], :elder).is_empty()
