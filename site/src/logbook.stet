// All that the page saves: the sea that's showing, and a round and a record for each sea.
import json { Json }
import ./crossing { Seed }
import ./round { Round }
import ./sea { Sea }
import ./sketch { Setting, Sketches }
import ./song { Song }
import ./whale { Whale }

// `finished` counts the rounds that were revealed, apart from practice, and `solved` those of them
// with every whale in its place.
pub type Voyage {
  pub round: Round,
  pub notes: Map<Whale, Text> = Map(),
  pub sketches: Sketches = Sketches(),
  pub finished: Int = 0,
  pub solved: Int = 0,
  // The puzzles that were heard or revealed here. Each is added only as it's replaced, so that a
  // round is practice from start to end or not at all.
  played: Set<Seed> = Set(),
}

// Each sea keeps its own round, so leaving one and coming back doesn't bring more listens.
pub type Logbook { pub readonly sea: Sea, voyages: List<Voyage> }
  claim @voyages.size == Sea.all.size
  claim every index, voyage in @voyages { Int(voyage.round.sea()) == index }
  claim every voyage in @voyages { 0 <= voyage.solved <= voyage.finished }
  // What's done in one sea leaves the others alone.
  claim every method {
    every sea: Sea { sea == old @sea or identical(@voyage(sea), old @voyage(sea)) }
  }
  // For as long as a sea has the same puzzle, no listen comes back and no reveal is undone.
  claim every method {
    every sea: Sea {
      (round, was) = (@voyage(sea).round, old @voyage(sea).round)
      if round.seed() == was.seed() {
        round.heard.starts_with(was.heard) and (round.is_revealed or not was.is_revealed)
      }
    }
  }
  // No move changes the puzzle.
  claim every method except [begin, abandon] {
    every sea: Sea { @voyage(sea).round.seed() == old @voyage(sea).round.seed() }
  }
  // A round that the player has put anything into stays until she reveals it or abandons it.
  claim every method except [abandon] {
    every sea: Sea {
      was = old @voyage(sea)
      if holds_work(was) { @voyage(sea).round.seed() == was.round.seed() }
    }
  }
  // A sketch stays as it was left until its puzzle is replaced, and a new round starts with none.
  claim every method except [sketch] {
    every sea: Sea {
      (voyage, was) = (@voyage(sea), old @voyage(sea))
      is_replaced = voyage.round.seed() != was.round.seed()
      identical(voyage.sketches, if is_replaced { Sketches() } else { was.sketches })
    }
  }
  // Only `finish` gives out an answer or changes a record.
  claim every method except [finish] {
    every sea: Sea {
      (voyage, was) = (@voyage(sea), old @voyage(sea))
      (was.round.is_revealed or not voyage.round.is_revealed)
        and voyage.finished == was.finished
        and voyage.solved == was.solved
    }
  }
  // A sea remembers just the puzzles that were replaced after a listen or a reveal, for ever.
  claim every method {
    every sea: Sea {
      (voyage, was) = (@voyage(sea), old @voyage(sea))
      is_replaced = voyage.round.seed() != was.round.seed()
      is_played = was.round.is_revealed or was.round.heard.size > 0
      every seed: Seed {
        voyage.played.has(seed)
          == (was.played.has(seed) or (seed == was.round.seed() and is_replaced and is_played))
      }
    }
  }
  // No puzzle adds to a record twice. One that changes it could count before, and can't after,
  claim every method {
    every sea: Sea {
      (voyage, was) = (@voyage(sea), old @voyage(sea))
      if voyage.finished != was.finished or voyage.solved != was.solved {
        can_count(was, was.round.seed()) and not can_count(voyage, was.round.seed())
      }
    }
  }
  // and one that can't count never can again. One that can has had no listen given back, however
  // often it was given up and begun.
  claim every method {
    every sea: Sea {
      (voyage, was) = (@voyage(sea), old @voyage(sea))
      every seed: Seed {
        if can_count(voyage, seed) {
          can_count(was, seed) and heard_in(voyage, seed).starts_with(heard_in(was, seed))
        }
      }
    }
  }

spec fn can_count(voyage: Voyage, seed: Seed) -> Bool {
  not voyage.played.has(seed) and not (voyage.round.seed() == seed and voyage.round.is_revealed)
}

// The listens that are held against a puzzle, whether or not the sea is on it.
spec fn heard_in(voyage: Voyage, seed: Seed) -> [Whale] {
  if voyage.round.seed() == seed { voyage.round.heard } else { [] }
}

pub Voyage is Json
pub Logbook is Json

pub fn Voyage.is_practice(self) -> Bool {
  claim @round.is_revealed or result == not can_count(self, @round.seed())

  @played.has(@round.seed())
}

// Whether the player has put anything into a round that isn't over: a listen, a guess, a note or
// a sketch.
pub fn Voyage.is_under_way(self) -> Bool {
  claim result == holds_work(self)

  has_guess = @round.guess[1..].any(placed => placed is not none)
  has_note = @notes.any((_, note) => not note.is_empty())
  has_sketch = Whale.all.any(whale => @sketches.is_sketched(@round.sea(), whale))
  not @round.is_revealed and (not @round.heard.is_empty() or has_guess or has_note or has_sketch)
}

spec fn holds_work(voyage: Voyage) -> Bool {
  not voyage.round.is_revealed
    and (voyage.round.heard.size > 0
      or any stop in 1..voyage.round.guess.size { voyage.round.guess[stop] is not none }
      or any _, note in voyage.notes { note != "" }
      or any whale: Whale { voyage.sketches.is_sketched(voyage.round.sea(), whale) })
}

pub fn Logbook.new(seed: Seed) -> Logbook {
  claim every sea: Sea {
    result.voyage(sea).played.size == 0 and result.voyage(sea).finished == 0
  }

  Logbook { sea: :lagoon, voyages: Sea.all.map(sea => Voyage { round: Round(sea, seed) }) }
}

pub fn Logbook.voyage(self, sea: Sea) -> read Voyage { @voyages[Int(sea)] }

pub fn Logbook.sail_to(edit self, sea: Sea) {
  claim identical(self, Logbook { ..old self, sea })

  @sea = sea
}

// Starts a new round in the sea that's showing, unless the one there is under way.
pub fn Logbook.begin(edit self, seed: Seed) {
  claim holds_work(old @voyage(@sea)) or @voyage(@sea).round.seed() == seed
  claim identical(self, old self) or is_fresh(@voyage(@sea), seed)

  voyage = @voyage(@sea)
  if not voyage.is_under_way() { @abandon(voyage.round.seed(), seed) }
}

// Gives up one puzzle for another, in the sea that's showing. The player may have taken a while to
// agree, so this does nothing if the first has gone.
pub fn Logbook.abandon(edit self, given_up: Seed, seed: Seed) {
  claim if old @voyage(@sea).round.seed() == given_up and seed != given_up {
    is_fresh(@voyage(@sea), seed)
  } else {
    identical(self, old self)
  }

  if @voyage(@sea).round.seed() != given_up or seed == given_up { return }
  edit voyage = @voyages[Int(@sea)]
  if voyage.round.is_revealed or not voyage.round.heard.is_empty() { voyage.played.add(given_up) }
  voyage.round = Round(@sea, seed)
  voyage.notes = Map()
  voyage.sketches = Sketches()
}

spec fn is_fresh(voyage: Voyage, seed: Seed) -> Bool {
  voyage.round.seed() == seed and not voyage.round.is_revealed and not holds_work(voyage)
}

pub fn Logbook.listen(edit self, whale: Whale) -> Song? {
  // Each song that's given out is paid for in the logbook itself, which is what's saved.
  spec was = old @voyage(@sea).round
  claim (result is not none) == was.can_listen(whale)
  claim @voyage(@sea).round.heard == if result is none { was.heard } else { was.heard + [whale] }
  claim result is none or result == was.song_of(whale)
  claim @voyage(@sea).round.guess == was.guess and keeps_notes(old self, self)

  @voyages[Int(@sea)].round.listen(whale)
}

pub fn Logbook.place(edit self, whale: Whale, stop: Int) {
  claim identical(@voyage(@sea).round, placed(old @voyage(@sea).round, whale, stop))
  claim keeps_notes(old self, self)

  @voyages[Int(@sea)].round.place(whale, stop)
}

pub fn Logbook.take_off_route(edit self, whale: Whale) {
  claim identical(@voyage(@sea).round, taken_off(old @voyage(@sea).round, whale))
  claim keeps_notes(old self, self)

  @voyages[Int(@sea)].round.take_off_route(whale)
}

// A note can't be changed after the reveal, even from a tab that still shows the cards.
pub fn Logbook.write_note(edit self, whale: Whale, note: Str) {
  spec was = old @voyage(@sea)
  claim identical(@voyage(@sea).round, was.round)
  claim every other: Whale {
    is_written = other == whale and not was.round.is_revealed
    @voyage(@sea).notes.get(other) == if is_written { some(note) } else { was.notes.get(other) }
  }

  if @voyage(@sea).round.is_revealed { return }
  @voyages[Int(@sea)].notes[whale] = note
}

// Sets or clears one part of a whale's sketch. Like a note, it can't be changed after the reveal.
pub fn Logbook.sketch(edit self, whale: Whale, phrase: Int, setting: Setting) {
  spec was = old @voyage(@sea)
  spec is_here = whale == :elder or was.round.singers().has(whale)
  claim if is_here and 0 <= phrase < @sea.phrases and not was.round.is_revealed {
    identical(@voyage(@sea).sketches, sketched(was.sketches, whale, phrase, setting))
  } else {
    identical(self, old self)
  }

  // It costs no listen, moves no whale, and doesn't make the song practice.
  claim identical(@voyage(@sea), Voyage { ..was, sketches: @voyage(@sea).sketches })

  edit voyage = @voyages[Int(@sea)]
  if voyage.round.is_revealed or not (0 <= phrase < voyage.round.sea().phrases) { return }
  if whale == :elder or voyage.round.can_move(whale) { voyage.sketches.set(whale, phrase, setting) }
}

// Reveals the round, and adds it to the record unless it's practice. Returns false if it wasn't
// ready, or was over.
pub fn Logbook.finish(edit self) -> Bool {
  // A round that isn't practice is counted when it's revealed, and never again.
  spec was = old @voyage(@sea)
  claim result == (@voyage(@sea).round.is_revealed and not was.round.is_revealed)
  claim @voyage(@sea).finished == was.finished + Int(result and not was.is_practice())

  // Any round with a whale at every stop can be revealed, and only a perfect one counts as solved.
  claim result == (not was.round.is_revealed and not was.round.guess.has(none))
  claim @voyage(@sea).solved
    == was.solved
      + Int(result and not was.is_practice() and @voyage(@sea).round.score() == some(@sea.stops))

  claim @voyage(@sea).round.guess == was.round.guess and keeps_notes(old self, self)

  edit voyage = @voyages[Int(@sea)]
  if not voyage.round.finish() { return false }
  if voyage.is_practice() { return true }
  voyage.finished += 1
  if voyage.round.score() == @sea.stops { voyage.solved += 1 }
  true
}

spec fn keeps_notes(before: Logbook, after: Logbook) -> Bool {
  every sea: Sea { identical(after.voyage(sea).notes, before.voyage(sea).notes) }
}

spec fn placed(before: Round, whale: Whale, stop: Int) -> Round {
  var round = before
  round.place(whale, stop)
  round
}

spec fn taken_off(before: Round, whale: Whale) -> Round {
  var round = before
  round.take_off_route(whale)
  round
}

spec fn sketched(before: Sketches, whale: Whale, phrase: Int, setting: Setting) -> Sketches {
  var sketches = before
  sketches.set(whale, phrase, setting)
  sketches
}
