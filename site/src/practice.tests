// A song that has been played before is practice.
import test_tabs { BrowserTab, css, open_blank_tab, open_tab }
import ./helpers/moves { listen, place_all, place_and_reveal }
import ./helpers/puzzles { lagoon_1, lagoon_13 }
import ./helpers/screen { listens, on_chart, records }
import ./helpers/speakers { FakeSpeaker }
import ./speaker { Speaker }

with test_tabs, Speaker = FakeSpeaker {}

const all_listens: List<Text> = ["6 left", "4 left", "4 left", "4 left"]

fn is_practice(tab: BrowserTab) -> Bool {
  tab.is_visible("Practice: you've played this song before, so it won't count.")
}

test "a song that has been revealed doesn't count again" {
  tab = open_tab(lagoon_13.link)
  place_and_reveal(tab, ["Alba", "Ember", "Coral"])
  expect records(tab) == ["0 of 1 solved"] and not is_practice(tab)

  tab.click("New song")
  tab.reload()
  tab.visit(lagoon_13.link)
  expect listens(tab) == all_listens and is_practice(tab)
  place_and_reveal(tab, lagoon_13.route)
  expect tab.texts(css("#verdict")) == ["You followed the song all the way"]
  expect records(tab) == ["0 of 1 solved"] and is_practice(tab)

  tab.visit(lagoon_1.link)
  expect not is_practice(tab)
  place_and_reveal(tab, lagoon_1.route)
  expect records(tab) == ["1 of 2 solved"] and not is_practice(tab)
}

test "a song that was given up after a listen gets its listens back, but doesn't count" {
  tab = open_tab(lagoon_13.link)
  listen(tab, "The Elder")
  tab.visit(lagoon_1.link)
  tab.click("Open it")
  tab.visit(lagoon_13.link)
  expect listens(tab) == all_listens and is_practice(tab)
  place_and_reveal(tab, lagoon_13.route)
  expect records(tab).is_empty()

  tab.visit(lagoon_1.link)
  place_and_reveal(tab, lagoon_1.route)
  expect records(tab) == ["1 of 1 solved"]
}

test "a song that was given up unheard still counts, and so does its number in another sea" {
  tab = open_tab(lagoon_13.link)
  tab.type("Notes on Ember", "first?")
  tab.click("Put Ember at stop 1")
  tab.visit(lagoon_1.link)
  tab.click("Open it")
  tab.visit(lagoon_13.link)
  expect not is_practice(tab)
  place_and_reveal(tab, lagoon_13.route)
  expect records(tab) == ["1 of 1 solved"] and not is_practice(tab)

  tab.click("New song")
  tab.visit("/?sea=strait&song=13")
  expect tab.count(css(".singer")) == 5 and not is_practice(tab)
}

test "a practice round starts afresh, and its own link then changes nothing" {
  tab = open_tab(lagoon_13.link)
  listen(tab, "The Elder")
  tab.type("Notes on Ember", "first?")
  place_and_reveal(tab, lagoon_13.route)
  saved = tab.stored(:local, "logbook")
  tab.visit(lagoon_13.link)
  expect tab.stored(:local, "logbook") == saved and not is_practice(tab)

  tab.click("New song")
  tab.visit(lagoon_13.link)
  expect on_chart(tab) == ["The Elder at Cradle Bay"] and tab.value("Notes on Ember") == ""
  listen(tab, "The Elder")
  tab.visit(lagoon_13.link)
  expect listens(tab)[0] == "5 left" and is_practice(tab)
}

test "a tab that hasn't yet heard that its song was revealed can't count it again" {
  (behind, other) = (open_tab(lagoon_13.link), open_tab(lagoon_13.link, browser: "other"))
  place_all(behind, lagoon_13.route)
  place_and_reveal(other, lagoon_13.route)
  other.click("New song")
  other.visit(lagoon_13.link)
  place_all(other, lagoon_13.route)
  behind.store(:local, "logbook", other.stored(:local, "logbook"), is_heard: false)
  behind.click("Reveal")
  expect records(behind) == ["1 of 1 solved"] and is_practice(behind)
}

// The page wrote this before it had practice. Every sea is on song 13, which is solved in the
// lagoon, has had a listen and a note in the strait, and has only a note in the deep.
const old_save: [u8] = embed "golden/save_before_practice.json"

fn open_old_save() -> BrowserTab {
  tab = open_blank_tab()
  tab.store(:local, "logbook", old_save.utf8())
  tab.visit("/")
  tab
}

test "a game from before practice opens on its reveal, and remembers that song" {
  tab = open_old_save()
  expect tab.texts(css("#verdict")) == ["You followed the song all the way"]
  expect records(tab) == ["1 of 1 solved"] and not is_practice(tab)
  tab.click("New song")
  tab.visit(lagoon_13.link)
  expect is_practice(tab)
  place_and_reveal(tab, lagoon_13.route)
  expect records(tab) == ["1 of 1 solved"]
}

test "a game from before practice keeps its rounds, and remembers one that was heard" {
  (sea, note, left, is_remembered) =
    each(("strait", "dip, arch, hum", "4 left", true), ("deep", "not heard yet", "5 left", false))
  tab = open_old_save()
  tab.visit("/?sea={sea}&song=13")
  expect tab.value("Notes on The Elder") == note and listens(tab)[0] == left
  expect not is_practice(tab)
  tab.visit("/?sea={sea}&song=1")
  tab.click("Open it")
  tab.visit("/?sea={sea}&song=13")
  expect is_practice(tab) == is_remembered
}
