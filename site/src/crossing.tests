test "every crossing has its sea's size, and all three kinds of change" (sea: Sea, seed: Seed) {
  crossing = Crossing(sea, seed)
  changes = crossing.lineage.edits.map(made => made.change)
  expect crossing.singers().size == sea.stops
  expect crossing.lineage.versions.all(version => version.size == sea.phrases)
  expect changes.has(:drop_click) and changes.has(:repeat_phrase)
  expect changes.any(change => change is :alter_moan(_))
}

test "the singers' songs, as they're listed, fit the route and no other order" (
  sea: Sea,
  seed: Seed,
) {
  crossing = Crossing(sea, seed)
  singers = crossing.singers()
  heard = singers.map(whale => sounds(crossing.song_of(whale) else panic("a singer has a song")))
  orders = ear.orders_that_fit(sounds(crossing.lineage.versions[0]), heard)
  expect orders.map(order => order.map(index => singers[index])) == [crossing.route[1..].list()]
}

// No Lineage can hold the bad ones, so this is the only place where the check is seen to say no.
test "the check by ear refuses songs that fit two orders, another order or none" {
  songs = [Moan.rise, Moan.hum, Moan.growl].map(moan => [Phrase { moan, clicks: 2 }].list())
  [rise, hum, growl] = songs else panic("three songs")
  short_hum: Song = [Phrase { moan: :hum, clicks: 1 }]
  expect is_solvable_by_ear([rise, hum, short_hum])
  expect not is_solvable_by_ear([rise, hum, growl])
  expect not is_solvable_by_ear([rise, short_hum, hum])
  expect not is_solvable_by_ear([rise, short_hum])
  expect not is_solvable_by_ear([rise, hum, hum])
}

test "a seed always gives the same crossing, and the next seed gives another" {
  expect Crossing(:deep, 7) == Crossing(:deep, 7)
  expect Crossing(:deep, 7).lineage != Crossing(:deep, 8).lineage
}

// Each count should be near 200, with a standard deviation of 13.
test "every voice is heard about as often at every stop" {
  set_time_limit(120s)
  sea = each(Sea.lagoon, Sea.strait, Sea.deep, Sea.ice)
  var times = Map<(Whale, Int), Int>()
  for seed in 0..1400 {
    for stop, whale in Crossing(sea, u32(seed)).route { times.get_or_insert((whale, stop), 0) += 1 }
  }

  for whale in heirs {
    for stop in 1..=sea.stops { expect 155 <= (times.get((whale, stop)) else 0) <= 245 }
  }
}

// Expects `kinds` different outcomes, each about as common as the rest. For fair draws, the sum
// below is near `kinds - 1`, and is very seldom five standard deviations above that.
fn expect_even(outcomes: [Text], kinds: Int) {
  var times = Map<Text, Int>()
  for outcome in outcomes { times.get_or_insert(outcome, 0) += 1 }
  expect times.size == kinds

  mean = F64(outcomes.size) / F64(kinds)
  chi_square = times.values().sum(count => (F64(count) - mean).pow(2.0) / mean)
  expect chi_square < F64(kinds - 1) + 5.0 * (2.0 * F64(kinds - 1)).sqrt()
}

fn many_crossings(sea: Sea) -> List<Crossing> {
  List.filled_by(4200, seed => Crossing(sea, u32(seed)))
}

// Voices that always came round in one cycle would still be at each stop equally often.
test "the voices at two stops say nothing of the voice at the next" {
  set_time_limit(120s)
  for sea in Sea.all {
    routes = many_crossings(sea).map(crossing => crossing.route.map(whale => whale.title))
    for stop in 3..=sea.stops {
      expect_even(routes.map(route => route[stop - 2..=stop].join(" ")), 7 * 6 * 5)
    }
  }
}

test "a voice says nothing of the original song, or of the change that it makes" {
  set_time_limit(120s)
  for sea in Sea.all {
    crossings = many_crossings(sea)
    for stop in 1..=sea.stops {
      expect_even(
        crossings.map(it => "{it.route[stop].title} {it.lineage.versions[0][0].moan.name}"),
        7 * 7,
      )
      expect_even(
        crossings.map(it => "{it.route[stop].title} {kind_of(it.lineage.edits[stop - 1].change)}"),
        7 * 3,
      )
    }
  }
}

table kind_of(change: Change) -> Str {
  :alter_moan(_) => "alters"
  :repeat_phrase => "repeats"
  :drop_click    => "drops"
}

// A first visit gives all four seas the same seed.
test "one sea's route says nothing of the next sea's" {
  set_time_limit(120s)
  firsts = Sea.all.map(sea => many_crossings(sea).map(crossing => crossing.route[1].title))
  for later, whales in firsts {
    for earlier in firsts[..later] {
      expect_even(List.filled_by(whales.size, seed => "{earlier[seed]} {whales[seed]}"), 7 * 7)
    }
  }
}

test "a whale that isn't on the route has no song" {
  crossing = Crossing(:lagoon, 1)
  expect heirs.count(whale => crossing.song_of(whale) is none) == 4
}
