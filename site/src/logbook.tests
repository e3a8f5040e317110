import ./crossing { Crossing }

fn place_all(edit logbook: Logbook, whales: [Whale]) {
  for index, whale in whales { logbook.place(whale, index + 1) }
}

test "each sea keeps its own listens and notes" {
  var logbook = Logbook(1)
  _ = logbook.listen(:elder)
  logbook.write_note(:elder, "whoop, hum, cry")
  logbook.sail_to(:ice)
  expect logbook.voyage(:ice).round.heard.is_empty() and logbook.voyage(:ice).notes.size == 0
  logbook.begin(2)
  expect logbook.voyage(:lagoon).round.heard == [:elder]
  expect logbook.voyage(:lagoon).notes.get(:elder) == "whoop, hum, cry"
}

test "the record counts each round once, and only a perfect one as solved" {
  var logbook = Logbook(1)
  expect not logbook.finish()
  place_all(edit logbook, Crossing(:lagoon, 1).route[1..])
  expect logbook.finish() and not logbook.finish()
  logbook.begin(2)
  place_all(edit logbook, Crossing(:lagoon, 2).route[1..].reversed())
  expect logbook.finish()
  expect (logbook.voyage(:lagoon).solved, logbook.voyage(:lagoon).finished) == (1, 2)
  expect logbook.voyage(:strait).finished == 0
}

test "a new round begins with no notes" {
  var logbook = Logbook(1)
  logbook.write_note(:elder, "whoop, hum, cry")
  logbook.abandon(1, 2)
  expect logbook.voyage(:lagoon).notes.size == 0 and logbook.voyage(:lagoon).round.seed() == 2
}
