import json
import test_tabs { BrowserTab, css }
import ./helpers/moves { place_and_reveal }
import ./helpers/puzzles { lagoon_13, open_crossing }
import ./helpers/sketches { sketch_the_elder }
import ./helpers/speakers { FakeSpeaker }
import ./lineage { Lineage }
import ./song { Change, Edit, Phrase }
import ./speaker { Speaker }

with test_tabs, Speaker = FakeSpeaker {}

// Reveals a round that was saved by a build whose lagoon had songs of this many phrases. All three
// changes are to the last one.
fn reveal_saved_song(phrases: Size, sketch: [(Str, Str)] = []) -> BrowserTab {
  var lineage = Lineage(Moan.all[..phrases].map(moan => Phrase { moan, clicks: 2 }))
  for change in [Change.drop_click, Change.alter_moan(:growl), Change.repeat_phrase] {
    expect lineage.pass_on(Edit { phrase: phrases - 1, change })
  }

  tab = open_crossing()
  saved = tab.stored(:local, "logbook") else panic("a crossing is opened from a save")
  todays = json.encode(Crossing(:lagoon, 13).lineage)
  tab.store(:local, "logbook", saved.replace(todays, json.encode(lineage)))
  tab.reload()
  sketch_the_elder(tab, sketch)
  place_and_reveal(tab, lagoon_13.route)
  tab
}

test "a saved song that's shorter than its sea's songs are now can still be revealed" {
  expect reveal_saved_song(2).count(css(".version:first-child .moan")) == 2
}

test "a sketch of a saved song of another length is corrected where the two overlap" {
  sketch: List<(Str, Str)> = [
    ("rising whoop", "1 click"), ("falling cry", "2 clicks"), ("arching wail", "2 clicks"),
  ]
  expect reveal_saved_song(each(2, 4), sketch: sketch).texts(css(".hearing p"))
    == ["Phrase 1: you heard rising whoop and 1 click. It was rising whoop and 2 clicks."]
}

test "the ribbons draw every phrase and change of a song, however long it is" {
  phrases = each(1..=6)
  tab = reveal_saved_song(phrases)
  expect tab.count(css(".moan")) == 4 * phrases + 1
  expect tab.count(css(".band.new")) == 3
}
