// The saved game, and what the player can do to it. The rules are in logbook.stet and round.stet.
import storage
import widgets/toasts
import ./crossing { Seed }
import ./excerpt
import ./logbook { Logbook }
import ./playback
import ./sea { Sea }
import ./sketch { Setting }
import ./whale { Whale }

var first_logbook = Logbook(new_seed())

// Every move is saved at once, so neither a reload nor a second tab brings more listens.
live saved = storage.slot("logbook", @first_logbook)

pub live logbook = @saved.value
pub live voyage = @logbook.voyage(@logbook.sea)
pub live round = @voyage.round
pub live answer = @round.answer()

// Six digits are plenty, and are short enough to read out.
fn new_seed() -> Seed { u32(Random.below(1_000_000)) }

// Only a page that opens on a damaged save loses the game. One that's already open keeps its own
// copy, and saves that at the next move.
task report_damaged_save {
  if not @saved.is_unreadable { return }
  toasts.show(
    "Your saved game couldn't be read, so this is a new one.",
    kind: :warning,
    duration: 0s,
  )
}

// A song mustn't play on over another crossing, even one that was chosen in another tab.
task hush_between_crossings {
  restart on @round.sea(), @round.seed()

  listen.stop()
  playback.stop()
}

// A reveal in another tab lets a song finish, but it ends a listen that's paused.
task stop_waiting_at_the_reveal {
  run while @round.is_revealed and playback.is_waiting

  playback.stop()
}

// Makes a move in the crossing that this tab shows. Another tab may have left that sea, or replaced
// its puzzle, before this one has heard. Returns none if the puzzle has gone.
fn make_move<R: Owned>(move: pure fn(edit Logbook) -> R) -> R? {
  (sea, seed) = (@round.sea(), @round.seed())
  @saved.change(it => {
    it.sail_to(sea)
    if it.voyage(sea).round.seed() == seed { some(move(edit it)) } else { none }
  })
}

// A listen is spent only if it can be heard, and never cuts another one short.
pub action listen(whale: Whale) {
  skip if running

  if playback.is_busy or not await playback.wake() { return }
  some(some(phrases)) = make_move(it => it.listen(whale)) else return
  playback.play([excerpt.unseen_song(whale, phrases)])
}

pub fn place(whale: Whale, stop: Int) { _ = make_move(it => it.place(whale, stop)) }
pub fn take_off_route(whale: Whale) { _ = make_move(it => it.take_off_route(whale)) }
pub fn write_note(whale: Whale, note: Str) { _ = make_move(it => it.write_note(whale, note)) }

pub fn sketch(whale: Whale, phrase: Int, setting: Setting) {
  _ = make_move(it => it.sketch(whale, phrase, setting))
}

pub fn finish() {
  if make_move(it => it.finish()) != true { return }
  Window.focus("verdict")
  play_every_change()
}

pub fn play_every_change() { playback.play(excerpt.every_change(@answer else return)) }

pub fn sail_to(sea: Sea) { @saved.change(it => it.sail_to(sea)) }

pub fn begin(sea: Sea, seed: Seed) {
  @saved.change(it => {
    it.sail_to(sea)
    it.begin(seed)
  })
}

pub fn abandon(sea: Sea, given_up: Seed, seed: Seed) {
  @saved.change(it => {
    it.sail_to(sea)
    it.abandon(given_up, seed)
  })
}

pub fn begin_another() { begin(@round.sea(), new_seed()) }
