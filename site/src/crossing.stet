// One puzzle: a song's lineage, and the whale that sang each version of it.
import json { Json }
import random { Rng }
import ./ear
import ./lineage { Lineage, has_distinct_moans }
import ./sea { Sea }
import ./song { Change, Edit, Moan, Phrase, Song, most_clicks, sounds }
import ./whale { Whale, heirs }

pub type Seed = u32

// `route[stop]` sings `lineage.versions[stop]`. The song sets out from the Elder, at stop 0.
pub type Crossing {
  pub readonly sea: Sea,
  pub readonly seed: Seed,
  pub readonly lineage: Lineage,
  pub readonly route: List<Whale>,
}
  claim @route.size == @sea.stops + 1 and @lineage.versions.size == @route.size
  claim @route[0] == :elder
  // allow(slow-guard): a route has at most seven whales.
  claim every later in 0..@route.size {
    every earlier in 0..later { @route[earlier] != @route[later] }
  }

pub Crossing is Json

// The same sea and seed always give the same crossing.
pub fn Crossing.new(sea: Sea, seed: Seed) -> Crossing {
  claim result.sea == sea and result.seed == seed
  claim every version in result.lineage.versions { version.size == sea.phrases }

  // This holds because it's checked below, for every sea and seed.
  claim is_solvable_by_ear(result.lineage.versions)

  // The whales and the songs are drawn from separate streams, so neither says anything of the
  // other.
  var songs = random.stream(seed, 2 * Int(sea)), whales = random.stream(seed, 2 * Int(sea) + 1)
  lineage = invent_lineage(edit songs, sea)
  if not is_solvable_by_ear(lineage.versions) {
    panic("a crossing has to have exactly one solution")
  }

  Crossing { sea, seed, lineage, route: [Whale.elder] + whales.sample(heirs, sea.stops) }
}

// The whales after the Elder, as the player meets them. They're listed by name, which says nothing
// about a route that was drawn at random.
pub fn Crossing.singers(self) -> List<Whale> {
  claim every whale: Whale { result.has(whale) == (whale != :elder and @route.has(whale)) }

  heirs.filter(whale => @route.has(whale))
}

pub proof fn the_list_hides_the_route(a: Crossing, b: Crossing) {
  require is_permutation(a.route, b.route)
  claim a.singers() == b.singers()

  filter_same(heirs, whale => a.route.has(whale), whale => b.route.has(whale))
}

pub fn Crossing.song_of(self, whale: Whale) -> Song? {
  claim (result is none) == not @route.has(whale)
  claim every stop, singer in @route {
    if singer == whale { result == some(@lineage.versions[stop]) }
  }

  @lineage.versions[try @route.find(whale)]
}

// Whether the order that these are in is the only one that fits their sounds.
fn is_solvable_by_ear(versions: [Song]) -> Bool {
  heard = versions.map(version => sounds(version))
  ear.orders_that_fit(heard[0], heard[1..]) == [List.filled_by(heard.size - 1, step => step)]
}

fn invent_lineage(edit rng: Rng, sea: Sea) -> Lineage {
  claim result.edits.size == sea.stops and result.versions[0].size == sea.phrases

  var lineage = Lineage(invent_song(edit rng, sea.phrases))
  for choices in plan_changes(edit rng, sea.stops) {
    next =
      rng.choice(allowed_edits(lineage, choices)) else panic("every sea has room for its edits")
    if not lineage.pass_on(next) { panic("this edit was allowed") }
  }

  lineage
}

fn invent_song(edit rng: Rng, phrases: Size) -> Song {
  claim has_distinct_moans(result) and result.size == min(phrases, Moan.all.size)

  rng.sample(Moan.all, phrases).map(moan => Phrase { moan, clicks: 1 + rng.below(most_clicks) })
}

// Gives each singer the changes of one kind to choose from. Every crossing has all three kinds, and
// none has more than two of a kind.
fn plan_changes(edit rng: Rng, singers: Size) -> List<List<Change>> {
  kinds: List<List<Change>> = [
    Moan.all.map(moan => Change.alter_moan(moan)),
    [:repeat_phrase],
    [:drop_click],
  ]
  var plan = kinds + rng.sample(kinds, singers - kinds.size)
  rng.shuffle(edit plan)
  plan
}

fn allowed_edits(lineage: Lineage, changes: [Change]) -> List<Edit> {
  var allowed = List<Edit>()
  for phrase in 0..lineage.versions[0].size {
    for change in changes {
      next = Edit { phrase, change }
      if lineage.next_version(next) is not none { allowed.push(next) }
    }
  }

  allowed
}
