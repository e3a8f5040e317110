// All that the page saves: the sea that's showing, and a round and a record for each sea.
import json { Json }
import ./crossing { Seed }
import ./round { Round }
import ./sea { Sea }
import ./song { Song }
import ./whale { Whale }

// `finished` counts the rounds that were revealed, and `solved` those with every whale in its
// place.
pub data Voyage {
  round: Round,
  notes: Map<Whale, Text> = Map(),
  finished: Int = 0,
  solved: Int = 0,
}

// Each sea keeps its own round, so leaving one and coming back doesn't bring more listens.
pub type Logbook { pub readonly sea: Sea, voyages: List<Voyage> }
  claim @voyages.size == Sea.all.size
  claim every index, voyage in @voyages { Int(voyage.round.sea()) == index }
  claim every voyage in @voyages { 0 <= voyage.solved <= voyage.finished }

pub Voyage is Json
pub Logbook is Json

pub fn Logbook.new(seed: Seed) -> Logbook {
  Logbook { sea: :lagoon, voyages: Sea.all.map(sea => Voyage { round: Round(sea, seed) }) }
}

pub fn Logbook.voyage(self, sea: Sea) -> read Voyage { @voyages[Int(sea)] }

pub fn Logbook.sail_to(edit self, sea: Sea) { @sea = sea }

// Starts a new round in the sea that's showing.
pub fn Logbook.begin(edit self, seed: Seed) {
  edit voyage = @voyages[Int(@sea)]
  voyage.round = Round(@sea, seed)
  voyage.notes = Map()
}

pub fn Logbook.listen(edit self, whale: Whale) -> Song? { @voyages[Int(@sea)].round.listen(whale) }

pub fn Logbook.place(edit self, whale: Whale, stop: Int) {
  @voyages[Int(@sea)].round.place(whale, stop)
}

pub fn Logbook.take_off_route(edit self, whale: Whale) {
  @voyages[Int(@sea)].round.take_off_route(whale)
}

pub fn Logbook.write_note(edit self, whale: Whale, note: Str) {
  @voyages[Int(@sea)].notes[whale] = note
}

// Reveals the round and adds it to the record. Returns false if it wasn't ready, or was over.
pub fn Logbook.finish(edit self) -> Bool {
  // A round is counted when it's revealed, and never again.
  claim result == (@voyage(@sea).round.is_revealed and not old @voyage(@sea).round.is_revealed)
  claim @voyage(@sea).finished == old @voyage(@sea).finished + Int(result)

  edit voyage = @voyages[Int(@sea)]
  if not voyage.round.finish() { return false }
  voyage.finished += 1
  if voyage.round.score() == @sea.stops { voyage.solved += 1 }
  true
}
