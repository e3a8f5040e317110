// The saved game, and what the player can do to it. The rules are in logbook.stet and below.
import storage
import ./crossing { Seed }
import ./logbook { Logbook }
import ./playback { Excerpt }
import ./whale { Whale }

var first_logbook = Logbook(new_seed())

// Every move is saved at once, so neither a reload nor a second tab brings more listens.
live saved = storage.slot("logbook", @first_logbook)

pub live logbook = @saved.value
pub live round = @logbook.voyage(@logbook.sea).round
pub live answer = @round.answer()

// Six digits are plenty, and are short enough to read out.
fn new_seed() -> Seed { u32(Random.below(1_000_000)) }

// A listen is spent only if it can be heard, and never cuts another one short.
pub action listen(whale: Whale) {
  skip if running

  if playback.is_playing or not await playback.wake() { return }
  phrases = @saved.change(it => it.listen(whale)) else return
  playback.play([Excerpt { voice: whale, phrases }])
}

pub fn place(whale: Whale, stop: Int) { @saved.change(it => it.place(whale, stop)) }
pub fn take_off_route(whale: Whale) { @saved.change(it => it.take_off_route(whale)) }

pub fn finish() {
  playback.stop()
  if @saved.change(it => it.finish()) { Window.focus("verdict") }
}

pub fn begin_another() {
  playback.stop()
  seed = new_seed()
  @saved.change(it => it.begin(seed))
}
