// The player's attempt at one crossing: what she has heard, and where she has put each whale.
import json { Json }
import ./crossing { Crossing, Seed, the_list_hides_the_route }
import ./sea { Sea }
import ./song { Song }
import ./whale { Whale }

// The crossing is private. A round gives out a song only for a listen, and the route only after the
// reveal.
pub type Round {
  crossing: Crossing,
  // A whale is in here once for each time that it has been heard.
  pub readonly heard: List<Whale>,
  // The whale that the player has put at each stop, with the Elder at stop 0.
  pub readonly guess: List<Whale?>,
  pub readonly is_revealed: Bool,
}
  // Replays are limited, and the original is heard first.
  // allow(slow-guard): there are only eight whales.
  claim every whale in Whale.all {
    @heard.count(it => it == whale) <= listens_allowed(@crossing.sea, whale)
  }
  claim @heard.is_empty() or @heard[0] == :elder
  claim @guess.size == @crossing.route.size and @guess[0] == some(:elder)
  // allow(slow-guard): a route has at most seven stops.
  claim every placed in @guess {
    if placed is some(whale) { @crossing.route.has(whale) }
  }
  // No whale is at two stops.
  // allow(slow-guard): a route has at most seven stops.
  claim every later, placed in @guess {
    every earlier in 0..later { placed is none or @guess[earlier] != placed }
  }
  claim if @is_revealed { not @guess.has(none) }
  // No move changes the puzzle or gives a listen back, and none is made once the answer is out.
  claim every method {
    identical(@crossing, old @crossing)
      and @heard.starts_with(old @heard)
      and if old @is_revealed { identical(self, old self) }
  }

pub Round is Json

pub fn listens_allowed(sea: Sea, whale: Whale) -> Int {
  if whale == :elder { sea.elder_listens } else { sea.listens }
}

pub fn Round.new(sea: Sea, seed: Seed) -> Round {
  claim result.sea() == sea and result.seed() == seed
  claim result.heard.is_empty() and not result.is_revealed
  claim every placed in result.guess[1..] { placed is none }

  guess = List.filled_by(sea.stops + 1, stop => if stop == 0 { some(Whale.elder) } else { none })
  Round { crossing: Crossing(sea, seed), heard: [], guess, is_revealed: false }
}

pub fn Round.sea(self) -> Sea { @crossing.sea }
pub fn Round.seed(self) -> Seed { @crossing.seed }
pub fn Round.singers(self) -> List<Whale> { @crossing.singers() }

pub fn Round.stop_of(self, whale: Whale) -> Int? {
  claim (result is none) == not @guess.has(some(whale))
  claim every stop, placed in @guess { (result == some(stop)) == (placed == some(whale)) }

  @guess.find(some(whale))
}

pub fn Round.empty_stops(self) -> Int {
  // The Reveal button goes by this, so it's on just when `finish` would agree.
  claim (result > 0) == @guess.has(none)

  @guess.count(placed => placed is none)
}

pub fn Round.listens_left(self, whale: Whale) -> Int {
  claim result >= 0
  claim result + @heard.count(it => it == whale)
    == if whale == :elder { @crossing.sea.elder_listens } else { @crossing.sea.listens }

  listens_allowed(@sea(), whale) - @heard.count(it => it == whale)
}

pub fn Round.can_listen(self, whale: Whale) -> Bool {
  claim if result {
    not @is_revealed and @crossing.route.has(whale) and @listens_left(whale) > 0
  }

  // A player is never refused a listen that she has left, once she has heard the original.
  claim if not @is_revealed and @crossing.route.has(whale) and @listens_left(whale) > 0 {
    result == (whale == :elder or @heard.has(:elder))
  }

  not @is_revealed
    and @crossing.route.has(whale)
    and @listens_left(whale) > 0
    and (whale == :elder or not @heard.is_empty())
}

// This is for claims alone, so no code can get a song by it.
pub spec fn Round.song_of(self, whale: Whale) -> Song? { @crossing.song_of(whale) }

// Spends a listen, and returns the whale's own version of the song.
pub fn Round.listen(edit self, whale: Whale) -> Song? {
  claim result == if (old self).can_listen(whale) { @crossing.song_of(whale) } else { none }
  claim if result is none {
    identical(self, old self)
  } else {
    identical(self, Round { ..old self, heard: old @heard + [whale] })
  }

  if not @can_listen(whale) { return none }
  @heard.push(whale)
  @crossing.song_of(whale)
}

pub fn Round.can_move(self, whale: Whale) -> Bool {
  claim result == (not @is_revealed and @crossing.route[1..].has(whale))

  not @is_revealed and whale != :elder and @crossing.route.has(whale)
}

// Puts a whale at a stop. Any whale that's there changes places with it, which may be off the
// route.
pub fn Round.place(edit self, whale: Whale, stop: Int) {
  spec is_allowed = (old self).can_move(whale) and 1 <= stop < old @guess.size
  claim if is_allowed { @guess[stop] == some(whale) } else { identical(self, old self) }
  claim every other, placed in old @guess {
    other == stop or placed == some(whale) or @guess[other] == placed
  }

  claim every from, placed in old @guess {
    if is_allowed and placed == some(whale) { @guess[from] == (old @guess)[stop] }
  }

  claim identical(self, Round { ..old self, guess: @guess })

  if not @can_move(whale) or not (1 <= stop < @guess.size) { return }
  match @stop_of(whale) {
    some(from) => @guess.swap(from, stop)
    none => @guess[stop] = whale
  }
}

pub fn Round.take_off_route(edit self, whale: Whale) {
  claim if (old self).can_move(whale) { @stop_of(whale) is none } else { identical(self, old self) }
  claim every stop, placed in old @guess { placed == some(whale) or @guess[stop] == placed }
  claim identical(self, Round { ..old self, guess: @guess })

  if @can_move(whale) and @stop_of(whale) is some(stop) { @guess[stop] = none }
}

// Returns false if a stop is still empty, or if the round is already over.
pub fn Round.finish(edit self) -> Bool {
  claim result == (not old @is_revealed and not (old @guess).has(none))
  claim identical(self, Round { ..old self, is_revealed: result or old @is_revealed })

  if @is_revealed or @guess.has(none) { return false }
  @is_revealed = true
  true
}

pub fn Round.answer(self) -> Crossing? {
  claim result == if @is_revealed { some(@crossing) } else { none }

  if @is_revealed { @crossing } else { none }
}

// How many singers were put at their true stops. It's none until the reveal.
pub fn Round.score(self) -> Int? {
  claim (result is none) == not @is_revealed
  claim if result is some(score) {
    (score == @sea().stops) == every stop, whale in @crossing.route { @guess[stop] == some(whale) }
  }

  claim if result is some(score) { score == right_before(self, @guess.size) }

  answer = try @answer()
  var score = 0
  for stop in 1..answer.route.size {
    invariant score == right_before(self, stop)
    invariant (score == stop - 1)
      == every done in 1..stop { @guess[done] == some(answer.route[done]) }

    if @guess[stop] == some(answer.route[stop]) { score += 1 }
  }

  score
}

// How many of the singers before this stop are where the player put them.
spec fn right_before(round: Round, end: Int) -> Int {
  require 1 <= end <= round.guess.size

  range_list(1, end).count(stop => round.guess[stop] == some(round.crossing.route[stop]))
}

// Until the reveal, two rounds with the same whales and the same moves answer every question alike,
// whatever their songs and routes. Only `listen` and `seed` tell them apart.
pub proof fn a_round_hides_its_answer(a: Round, b: Round, whale: Whale) {
  require not a.is_revealed and not b.is_revealed
  require a.sea() == b.sea() and is_permutation(a.crossing.route, b.crossing.route)
  require a.heard == b.heard and a.guess == b.guess
  claim a.answer() is none and a.score() is none
  claim a.singers() == b.singers()
  claim a.stop_of(whale) == b.stop_of(whale) and a.empty_stops() == b.empty_stops()
  claim a.listens_left(whale) == b.listens_left(whale)
  claim a.can_listen(whale) == b.can_listen(whale) and a.can_move(whale) == b.can_move(whale)

  the_list_hides_the_route(a.crossing, b.crossing)
}
