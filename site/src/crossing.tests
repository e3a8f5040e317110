test "every crossing has its sea's size, and all three kinds of change" (sea: Sea, seed: Seed) {
  crossing = Crossing(sea, seed)
  changes = crossing.lineage.edits.map(made => made.change)
  expect crossing.singers().size == sea.stops
  expect crossing.lineage.versions.all(version => version.size == sea.phrases)
  expect changes.has(:drop_click) and changes.has(:repeat_phrase)
  expect changes.any(change => change is :alter_moan(_))
}

test "the singers' songs, as they're listed, fit the route and no other order" (
  sea: Sea,
  seed: Seed,
) {
  crossing = Crossing(sea, seed)
  singers = crossing.singers()
  heard = singers.map(whale => sounds(crossing.song_of(whale) else panic("a singer has a song")))
  orders = ear.orders_that_fit(sounds(crossing.lineage.versions[0]), heard)
  expect orders.map(order => order.map(index => singers[index])) == [crossing.route[1..].list()]
}

// No Lineage can hold the bad ones, so this is the only place where the check is seen to say no.
test "the check by ear refuses songs that fit two orders, another order or none" {
  songs = [Moan.rise, Moan.hum, Moan.growl].map(moan => [Phrase { moan, clicks: 2 }].list())
  [rise, hum, growl] = songs else panic("three songs")
  short_hum: Song = [Phrase { moan: :hum, clicks: 1 }]
  expect is_solvable_by_ear([rise, hum, short_hum])
  expect not is_solvable_by_ear([rise, hum, growl])
  expect not is_solvable_by_ear([rise, short_hum, hum])
  expect not is_solvable_by_ear([rise, short_hum])
  expect not is_solvable_by_ear([rise, hum, hum])
}

test "a seed always gives the same crossing, and the next seed gives another" {
  expect Crossing(:deep, 7) == Crossing(:deep, 7)
  expect Crossing(:deep, 7).lineage != Crossing(:deep, 8).lineage
}

// Each count should be near 200, with a standard deviation of 13.
test "every voice is heard about as often at every stop" {
  set_time_limit(120s)
  sea = each(Sea.lagoon, Sea.strait, Sea.deep, Sea.ice)
  var times = Map<(Whale, Int), Int>()
  for seed in 0..1400 {
    for stop, whale in Crossing(sea, u32(seed)).route { times.get_or_insert((whale, stop), 0) += 1 }
  }

  for whale in heirs {
    for stop in 1..=sea.stops { expect 155 <= (times.get((whale, stop)) else 0) <= 245 }
  }
}

test "a whale that isn't on the route has no song" {
  crossing = Crossing(:lagoon, 1)
  expect heirs.count(whale => crossing.song_of(whale) is none) == 4
}
