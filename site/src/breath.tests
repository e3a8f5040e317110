import ./song { Moan, Phrase, most_clicks }

// The Elder's song 13, whose moans begin at 0.4, 1.92 and 3.66 seconds.
const song_13 = song.sounds([
  Phrase { moan: :fall, clicks: 1 },
  Phrase { moan: :trill, clicks: 2 },
  Phrase { moan: :growl, clicks: 2 },
])

fn sounds_left(played: Duration) -> Int? { next_break(song_13, :elder, played)?.rest.size }

test sounds_left {
  0s     => 8
  340ms  => 8
  360ms  => 6
  1400ms => 6
  1700ms => 6
  1860ms => 6
  1880ms => 3
  3450ms => 3
  3700ms => none
  1m     => none
}

expect next_break([], :elder, 0s) is none

// It has the longest phrase and the shortest, and one that's sung twice.
const hardest = song.sounds([
  Phrase { moan: :arch, clicks: most_clicks, is_repeated: true },
  Phrase { moan: :hum, clicks: 0 },
  Phrase { moan: :growl, clicks: most_clicks },
])

fn is_silent(samples: [F32], from: Duration, to: Duration) -> Bool {
  samples[24 * from.ms()..24 * to.ms()].all(sample => sample == 0.0)
}

test "in every voice, a pause at any moment stops within two seconds, in a silence, and loses nothing" {
  set_time_limit(120s)
  whale = Whale.all[each(0..Whale.all.size)]
  samples = synth.sing(hardest, whale)
  length = synth.time_to_sing(hardest, whale)
  for ms in 0..length.ms() by 10 {
    played = Duration.from_ms(ms)
    found = next_break(hardest, whale, played) else {
      expect length - played < 1750ms
      continue
    }

    stop = max(played, found.at)
    sung = hardest[..hardest.size - found.rest.size]
    expect stop - played < 2s
    expect synth.time_to_sing(sung, whale) + 150ms < stop
    expect is_silent(samples, stop - 150ms, stop + 40ms)
  }
}
