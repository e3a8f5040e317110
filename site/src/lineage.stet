// A song's history: the original, and the version that each singer made from the one before.
import json { Json }
import ./song { Edit, Phrase, Song }

// `edits[i]` turns `versions[i]` into `versions[i + 1]`.
pub type Lineage { pub readonly versions: List<Song>, pub readonly edits: List<Edit> }
  claim @versions.size - 1 == @edits.size
  claim every version in @versions { version.size == @versions[0].size }
  // Neighboring versions differ by exactly one edit.
  claim every step, made in @edits { made.turns(@versions[step], @versions[step + 1]) }
  // No later edit undoes or hides an earlier one. Whatever a singer changed is as she left it in
  // every later version, and was as she found it in every earlier one.
  // allow(slow-guard): a song has only a handful of versions.
  claim every step, made in @edits {
    every stop, version in @versions {
      made.change.finds_alike(
        version[made.phrase],
        @versions[if stop > step { step + 1 } else { step }][made.phrase],
      )
    }
  }
  // No two phrases of a version share a moan, so only a repeat can sound like one.
  claim every version in @versions { has_distinct_moans(version) }

pub Lineage is Json

pub fn has_distinct_moans(version: [Phrase]) -> Bool {
  claim result == every later in 0..version.size {
    every earlier in 0..later { version[earlier].moan != version[later].moan }
  }

  for later, phrase in version {
    if version[..later].any(earlier => earlier.moan == phrase.moan) { return false }
  }

  true
}

pub fn Lineage.new(take original: Song) -> Lineage {
  require has_distinct_moans(original)

  Lineage { versions: [original], edits: [] }
}

// Returns the version that this edit would make next, or none if it would break a rule.
pub fn Lineage.next_version(self, next: Edit) -> Song? {
  var version = copy @versions[@edits.size]
  changed = try (try version.get(next.phrase)).changed(next.change)
  if not @versions.all(
    earlier => next.change.finds_alike(earlier[next.phrase], version[next.phrase])
  ) {
    return none
  }

  // A moan that came back, even in another phrase, could be taken for an edit that was undone.
  if next.change is :alter_moan(moan)
      and @versions.any(it => it.any(phrase => phrase.moan == moan)) {
    return none
  }

  version[next.phrase] = changed
  version
}

// A repeated phrase is left alone. Any other may be repeated, lose one click, or have its moan
// altered once, to one that has never been sung.
spec fn is_allowed(lineage: Lineage, next: Edit) -> Bool {
  original = lineage.versions[0]
  next.phrase < original.size
    and not lineage.versions[lineage.edits.size][next.phrase].is_repeated
    and match next.change {
      :alter_moan(moan) => every version in lineage.versions {
        version[next.phrase].moan == original[next.phrase].moan
          and every phrase in version { phrase.moan != moan }
      }
      :repeat_phrase => true
      :drop_click => every version in lineage.versions {
        version[next.phrase].clicks == original[next.phrase].clicks > 0
      }
    }
}

// Passes the song to one more singer. Returns false, and adds nothing, if her edit isn't allowed.
pub fn Lineage.pass_on(edit self, next: Edit) -> Bool {
  claim result == is_allowed(old self, next)
  claim if result { @edits == old @edits + [next] } else { identical(self, old self) }
  claim @versions.starts_with(old @versions)

  proof if next.phrase < @versions[0].size { a_repeat_stays(self, next.phrase, @edits.size) }
  version = @next_version(next) else return false
  @versions.push(version)
  @edits.push(next)
  true
}

proof fn a_repeat_stays(lineage: Lineage, phrase: Int, stop: Int) {
  require 0 <= phrase < lineage.versions[0].size and 0 <= stop < lineage.versions.size
  claim every earlier in 0..=stop {
    if lineage.versions[earlier][phrase].is_repeated { lineage.versions[stop][phrase].is_repeated }
  }

  if stop > 0 { a_repeat_stays(lineage, phrase, stop - 1) }
}

// Either song may be the one that was edited, so this allows more than the game does.
spec fn are_neighbors(a: [Phrase], b: [Phrase]) -> Bool {
  any made: Edit { made.turns(a, b) or made.turns(b, a) }
}

// Versions that weren't sung one after the other are more than one edit apart.
proof fn has_no_shortcut(lineage: Lineage, earlier: Int, later: Int) {
  require 0 <= earlier, earlier + 1 < later < lineage.versions.size
  claim not are_neighbors(lineage.versions[earlier], lineage.versions[later])
}

// The true order is the only one that fits. Any way of lining the versions up behind the original,
// with each one edit from the last, is the order in which they were sung.
pub proof fn only_one_order_fits(lineage: Lineage, order: [Int]) {
  require order.size == lineage.versions.size and order[0] == 0
  require every stop in order { 0 <= stop < order.size }
  require every i in 0..order.size {
    every j in 0..i { order[i] != order[j] }
  }

  require every i in 1..order.size {
    are_neighbors(lineage.versions[order[i - 1]], lineage.versions[order[i]])
  }

  claim every i, stop in order { stop == i }

  prove every i in 1..order.size { (order[i] - order[i - 1]).abs() <= 1 } by {
    if order[i - 1] + 1 < order[i] { has_no_shortcut(lineage, order[i - 1], order[i]) }
    if order[i] + 1 < order[i - 1] { has_no_shortcut(lineage, order[i], order[i - 1]) }
  }

  // Each step goes to a neighbor, and the one behind has been used, so it goes to the one ahead.
  prove every i in 0..order.size {
    every j in 0..=i { order[j] == j }
  }
}

// How many edits a listener would count between two versions.
spec fn distance(a: [Phrase], b: [Phrase]) -> Int {
  require a.size == b.size

  range_list(0, a.size).sum(at => phrase_distance(a[at], b[at]))
}

spec fn phrase_distance(a: Phrase, b: Phrase) -> Int {
  Int(a.moan != b.moan) + (a.clicks - b.clicks).abs() + Int(a.is_repeated != b.is_repeated)
}

// The page tells the player that a song with two changes belongs at stop 2. That's never wrong.
pub proof fn changes_add_up(lineage: Lineage, stop: Int) {
  require 0 <= stop < lineage.versions.size
  claim distance(lineage.versions[0], lineage.versions[stop]) == stop

  if stop == 0 { return }
  changes_add_up(lineage, stop - 1)
  (original, before, after) =
    (lineage.versions[0], lineage.versions[stop - 1], lineage.versions[stop])
  sum_differs_at(
    range_list(0, original.size),
    lineage.edits[stop - 1].phrase,
    at => phrase_distance(original[at], before[at]),
    at => phrase_distance(original[at], after[at]),
  )
}

// No later edit undoes or hides an earlier one. This says so of the phrases themselves, since the
// claim on Lineage would share a mistake in `finds_alike`.
pub proof fn every_change_can_still_be_heard(lineage: Lineage, step: Int, stop: Int) {
  require 0 <= step < stop < lineage.versions.size

  spec made = lineage.edits[step]
  spec original = lineage.versions[0][made.phrase]
  spec sung = lineage.versions[stop][made.phrase]
  claim match made.change {
    :alter_moan(moan) => sung.moan == moan and original.moan != moan
    :repeat_phrase => sung.is_repeated and not original.is_repeated
    :drop_click => sung.clicks == original.clicks - 1
  }
}
