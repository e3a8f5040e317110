import ./whale { heirs }

// A round in the lagoon, and the whales at its three stops.
fn lagoon() -> (Round, Whale, Whale, Whale) {
  round = Round(:lagoon, 1)
  route = round.crossing.route
  (round, route[1], route[2], route[3])
}

test "nobody can be heard before the Elder" {
  var (round, first, _, _) = lagoon()
  expect round.listen(first) is none
  expect round.listen(:elder) == round.crossing.lineage.versions[0]
  expect round.listen(first) == round.crossing.lineage.versions[1]
}

test "in the lagoon the Elder sings six times and each of the others four" {
  var (round, first, second, _) = lagoon()
  for _ in 0..6 { expect round.listen(:elder) is not none }
  for _ in 0..4 { expect round.listen(first) is not none }
  expect round.listen(:elder) is none and round.listen(first) is none
  expect round.listens_left(first) == 0 and round.listens_left(second) == 4
}

test "each sea has the singers, phrases and listens that README.md gives it" {
  (sea, singers, phrases, listens, elder_listens) = each(
    (Sea.lagoon, 3, 3, 4, 6),
    (Sea.strait, 4, 3, 3, 5),
    (Sea.deep, 5, 4, 3, 5),
    (Sea.ice, 6, 4, 2, 4),
  )
  var round = Round(sea, 1)
  expect round.singers().size == singers
  for whale in [Whale.elder] + round.singers() {
    for _ in 0..(if whale == :elder { elder_listens } else { listens }) {
      expect round.listen(whale)?.size == phrases
    }

    expect round.listen(whale) is none
  }
}

test "two whales on the route change places, and a newcomer sends one off it" {
  var (round, first, second, third) = lagoon()
  round.place(first, 1)
  round.place(second, 3)
  round.place(first, 3)
  expect round.guess == [:elder, second, none, first]
  round.place(third, 1)
  expect round.guess == [:elder, third, none, first]
  round.take_off_route(first)
  expect round.guess == [:elder, third, none, none]
}

test "the Elder stays put, and a stranger can't be placed" {
  var (round, first, _, _) = lagoon()
  stranger = heirs.first_where(whale => not round.singers().has(whale)) else panic("four are left")
  round.place(:elder, 1)
  round.take_off_route(:elder)
  round.place(first, 0)
  round.place(first, 4)
  round.place(stranger, 1)
  expect round.guess == [:elder, none, none, none]
}

test "the answer comes only when every stop is filled, and then nothing moves" {
  var (round, first, second, third) = lagoon()
  round.place(second, 1)
  round.place(first, 2)
  expect not round.finish()
  round.place(third, 3)
  expect round.answer() is none and round.score() is none
  expect round.finish()
  round.place(first, 1)
  round.take_off_route(third)
  expect round.score() == 1 and round.answer() is not none
  expect not round.finish()
}

test "a round reads back from its saved form, unless that breaks a rule" {
  var (round, _, _, _) = lagoon()
  _ = round.listen(:elder)
  saved = json.encode(round)
  expect json.try_decode<Round>(saved) == round
  expect json.try_decode<Round>(saved.replace(`"is_revealed":false`, `"is_revealed":true`)) is none
  expect json.try_decode<Round>(saved.replace(`"heard":["elder"]`, `"heard":["alba"]`)) is none
}
