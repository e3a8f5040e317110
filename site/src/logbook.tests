import ./crossing { Crossing }

fn place_all(edit logbook: Logbook, whales: [Whale]) {
  for index, whale in whales { logbook.place(whale, index + 1) }
}

test "each sea keeps its own listens and notes" {
  var logbook = Logbook(1)
  _ = logbook.listen(:elder)
  logbook.write_note(:elder, "whoop, hum, cry")
  logbook.sail_to(:ice)
  expect logbook.voyage(:ice).round.heard.is_empty() and logbook.voyage(:ice).notes.size == 0
  logbook.begin(2)
  expect logbook.voyage(:lagoon).round.heard == [:elder]
  expect logbook.voyage(:lagoon).notes.get(:elder) == "whoop, hum, cry"
}

test "the record counts each round once, and only a perfect one as solved" {
  var logbook = Logbook(1)
  expect not logbook.finish()
  place_all(edit logbook, Crossing(:lagoon, 1).route[1..])
  expect logbook.finish() and not logbook.finish()
  logbook.begin(2)
  place_all(edit logbook, Crossing(:lagoon, 2).route[1..].reversed())
  expect logbook.finish()
  expect (logbook.voyage(:lagoon).solved, logbook.voyage(:lagoon).finished) == (1, 2)
  expect logbook.voyage(:strait).finished == 0
}

test "a new round begins with no notes" {
  var logbook = Logbook(1)
  logbook.write_note(:elder, "whoop, hum, cry")
  logbook.abandon(1, 2)
  expect logbook.voyage(:lagoon).notes.size == 0 and logbook.voyage(:lagoon).round.seed() == 2
}

test "a sketch keeps its round from being replaced, until it's cleared or given up" {
  var logbook = Logbook(13)
  logbook.sketch(:alba, 2, :twice(true))
  logbook.begin(1)
  expect logbook.voyage(:lagoon).round.seed() == 13
  if each(true, false) { logbook.sketch(:alba, 2, :twice(false)) } else { logbook.abandon(13, 2) }
  logbook.begin(1)
  expect logbook.voyage(:lagoon).round.seed() == 1
  expect logbook.voyage(:lagoon).sketches == Sketches()
}

test "a stranger, a phrase that the sea doesn't have and a revealed round can't be sketched" {
  var logbook = Logbook(13)
  logbook.sketch(:gale, 0, :twice(true))
  logbook.sketch(:alba, -1, :twice(true))
  logbook.sketch(:alba, 3, :twice(true))
  place_all(edit logbook, [:ember, :alba, :coral])
  expect logbook.finish()
  for whale in Whale.all { logbook.sketch(whale, 0, :clicks(1)) }
  expect logbook.voyage(:lagoon).sketches == Sketches()
}

// There are few songs and seas, so that the steps often come back to a puzzle.
type FewSeeds = u32 where it < 3

type Step =
  | change_sea
  | begin(FewSeeds)
  | give_up_for(FewSeeds)
  | hear_the_elder
  | hear_everyone
  | write_note
  | sketch(Setting)
  | reveal_guess(is_right: Bool)
  | reload

// All that the player has ever done with one puzzle. `verdicts` has one for each reveal.
data History { heard: List<Whale> = [], verdicts: List<Bool> = [], is_spoiled: Bool = false }

// Returns whether the step revealed a right guess or a wrong one, and adds its listens to `heard`.
fn take_step(edit logbook: Logbook, step: Step, edit heard: List<Whale>) -> Bool? {
  (sea, seed) = (logbook.sea, logbook.voyage(logbook.sea).round.seed())
  route = Crossing(sea, seed).route
  match step {
    :change_sea => logbook.sail_to(if sea == :ice { :lagoon } else { :ice })
    :begin(next) => logbook.begin(next)
    :give_up_for(next) => logbook.abandon(seed, next)
    :hear_the_elder => if logbook.listen(:elder) is not none { heard.push(:elder) }
    :hear_everyone => for whale in route {
      if logbook.listen(whale) is not none { heard.push(whale) }
    }
    :write_note => logbook.write_note(:elder, "fall 1")
    :sketch(setting) => logbook.sketch(route[1], 0, setting)
    :reveal_guess(is_right) => {
      place_all(edit logbook, if is_right { route[1..].list() } else { route[1..].reversed() })
      if logbook.finish() { return is_right }
    }
    :reload => logbook = json.try_decode<Logbook>(json.encode(logbook)) else panic("it reads back")
  }

  none
}

test "a record has each puzzle's first reveal, unless it was heard and given up" (
  steps: List<Step>,
) {
  var logbook = Logbook(0), histories = Map<(Sea, Seed), History>()
  for step in steps {
    (sea, seed) = (logbook.sea, logbook.voyage(logbook.sea).round.seed())
    edit history = histories.get_or_insert((sea, seed), History {})
    if take_step(edit logbook, step, edit history.heard) is some(verdict) {
      counts = history.verdicts.is_empty() and not history.is_spoiled
      history.verdicts.push(verdict)

      // However often it was begun, a puzzle that counts has had just one set of listens.
      for whale in Whale.all {
        allowed = if whale == :elder { sea.elder_listens } else { sea.listens }
        expect not counts or history.heard.count(it => it == whale) <= allowed
      }
    }

    is_given_up = logbook.voyage(sea).round.seed() != seed and history.verdicts.is_empty()
    if is_given_up and not history.heard.is_empty() { history.is_spoiled = true }

    for each_sea in Sea.all {
      var counted = List<Bool>()
      for puzzle, past in histories {
        if puzzle.0 == each_sea and not past.is_spoiled and past.verdicts.first() is some(first) {
          counted.push(first)
        }
      }

      voyage = logbook.voyage(each_sea)
      expect (voyage.solved, voyage.finished) == (counted.count(it => it), counted.size)
    }
  }
}

test "a sea still remembers its first puzzle after a thousand others" {
  var logbook = Logbook(0)
  for seed in 1..=1000 {
    _ = logbook.listen(:elder)
    logbook.abandon(u32(seed - 1), u32(seed))
    expect not logbook.voyage(:lagoon).is_practice()
  }

  logbook.begin(0)
  expect logbook.voyage(:lagoon).is_practice()
}
