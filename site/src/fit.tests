import ./crossing { Crossing, Seed }
import ./sketch { Setting }
import ./song { Moan }

// Sets all of the Elder's parts, and just what each other whale changed.
fn right_sketches(crossing: Crossing) -> Sketches {
  var sketches = Sketches()
  for stop, whale in crossing.route {
    for at, sung in crossing.lineage.versions[stop] {
      original = crossing.lineage.versions[0][at]
      if stop == 0 or sung.moan != original.moan { sketches.set(whale, at, :moan(sung.moan)) }
      if stop == 0 or sung.clicks != original.clicks {
        sketches.set(whale, at, :clicks(sung.clicks))
      }

      sketches.set(whale, at, :twice(sung.is_repeated))
    }
  }

  sketches
}

test "right sketches count each whale's stop and fit the true route, but not with a swap" (
  sea: Sea,
  seed: Seed,
) {
  crossing = Crossing(sea, seed)
  (sketches, route) = (right_sketches(crossing), crossing.route.map(whale => some(whale)))
  expect fits(sketches, sea, route)
  for stop in 1..=sea.stops {
    expect count_to_show(sketches, sea, crossing.route[stop]) == stop
    for other in 1..stop {
      var guess = copy route
      guess.swap(stop, other)
      expect not fits(sketches, sea, guess) and not misfits(sketches, sea, guess).is_empty()
    }
  }
}

// The model goes by README.md's rule for checking a route, and shares no code with fit.stet. A
// change is a part that differs, with its new value.
fn listed_changes(original: [Phrase], song: [Phrase]) -> List<(Int, Setting)> {
  var listed = List<(Int, Setting)>()
  for at, phrase in song {
    if phrase.moan != original[at].moan { listed.push((at, :moan(phrase.moan))) }
    if phrase.clicks != original[at].clicks { listed.push((at, :clicks(phrase.clicks))) }
    if phrase.is_repeated { listed.push((at, :twice(true))) }
  }

  listed
}

fn model_can_follow(original: [Phrase], earlier: [Phrase], later: [Phrase]) -> Bool {
  (before, after) = (listed_changes(original, earlier), listed_changes(original, later))
  if not before.all(change => after.has(change)) { return false }
  [(at, added)] = after.filter(change => not before.has(change)) else return false
  if earlier[at].is_repeated { return false }
  if added is :clicks(clicks) { clicks == earlier[at].clicks - 1 } else { true }
}

// The Elder's first phrase is a hum, and her second is a rise, so these may also share a moan.
fn two_phrase_songs() -> List<Song> {
  var songs = List<Song>()
  for moan in [Moan.hum, Moan.rise, Moan.fall] {
    for clicks in 0..=3 {
      for is_repeated in [false, true] {
        for second in [rise, Phrase { ..rise, clicks: 0 }, Phrase { ..rise, is_repeated: true }] {
          songs.push([Phrase { moan, clicks, is_repeated }, second])
        }
      }
    }
  }

  songs
}

const rise = Phrase { moan: :rise, clicks: 1 }

test "every pair of small sketches is counted and judged as the model does" {
  original = [Phrase { moan: :hum, clicks: each(0, 1, 2, 3) }, rise]
  all = two_phrase_songs()
  for earlier in all {
    expect differing_parts_in_song(original, earlier) == listed_changes(original, earlier).size
    for later in all {
      expect can_follow(original, earlier, later) == model_can_follow(original, earlier, later)
    }
  }
}

test "nothing is counted or checked while one of the Elder's parts is blank" {
  var sketches = right_sketches(Crossing(:lagoon, 13))
  sketches.set(:elder, each(0..3), each(Setting.moan(none), Setting.clicks(none)))
  expect Whale.all.all(whale => count_to_show(sketches, :lagoon, whale) is none)
  expect misfits(sketches, :lagoon, [:elder, :coral, :alba, :ember]).is_empty()
  expect not fits(sketches, :lagoon, [:elder, :ember, :alba, :coral])
}

test "an empty stop or an unsketched whale breaks the chain, and the pairs beyond it are checked" {
  sketches = right_sketches(Crossing(:lagoon, 13))
  gap = each(none, some(Whale.gale))
  expect misfits(sketches, :lagoon, [:elder, gap, :coral, :alba])
    == [Misfit { earlier: :coral, later: :alba }]
  expect misfits(sketches, :lagoon, [:elder, :ember, gap, :coral]).is_empty()
  expect not fits(sketches, :lagoon, [:elder, :ember, :alba, gap])
}
