// A song that has been played before is practice.
import test_tabs { BrowserTab, css, open_tab }
import ./helpers { FakeSpeaker, listen, place_all }
import ./speaker { Speaker }

with test_tabs, Speaker = FakeSpeaker {}

const song_13 = "/?sea=lagoon&song=13"
const song_1 = "/?sea=lagoon&song=1"
const route_13: List<Str> = ["Ember", "Alba", "Coral"]
const route_1: List<Str> = ["Brine", "Fathom", "Gale"]
const all_listens: List<Text> = ["6 left", "4 left", "4 left", "4 left"]

fn is_practice(tab: BrowserTab) -> Bool {
  tab.is_visible("Practice: you've played this song before, so it won't count.")
}

fn records(tab: BrowserTab) -> List<Text> { tab.texts(css(".record")) }

fn guess(tab: BrowserTab, route: [Str]) {
  place_all(tab, route)
  tab.click("Reveal")
}

test "a song that has been revealed doesn't count again" {
  tab = open_tab(song_13)
  guess(tab, ["Alba", "Ember", "Coral"])
  expect records(tab) == ["0 of 1 solved"] and not is_practice(tab)

  tab.click("New song")
  tab.reload()
  tab.visit(song_13)
  expect tab.texts(css(".listens")) == all_listens
  was_practice = is_practice(tab)
  guess(tab, route_13)
  expect tab.texts(css("#verdict")) == ["You followed the song all the way"]
  expect records(tab) == ["0 of 1 solved"]
  expect was_practice and is_practice(tab)

  tab.visit(song_1)
  expect not is_practice(tab)
  guess(tab, route_1)
  expect records(tab) == ["1 of 2 solved"] and not is_practice(tab)
}

test "a song that was given up after a listen gets its listens back, but doesn't count" {
  tab = open_tab(song_13)
  listen(tab, "The Elder")
  tab.visit(song_1)
  tab.click("Open it")
  tab.visit(song_13)
  expect tab.texts(css(".listens")) == all_listens
  was_practice = is_practice(tab)
  guess(tab, route_13)
  expect records(tab).is_empty()
  expect was_practice

  tab.visit(song_1)
  guess(tab, route_1)
  expect records(tab) == ["1 of 1 solved"]
}

test "a song that was given up unheard still counts, and so does its number in another sea" {
  tab = open_tab(song_13)
  tab.type("Notes on Ember", "first?")
  tab.click("Put Ember at stop 1")
  tab.visit(song_1)
  tab.click("Open it")
  tab.visit(song_13)
  expect not is_practice(tab)
  guess(tab, route_13)
  expect records(tab) == ["1 of 1 solved"] and not is_practice(tab)

  tab.click("New song")
  tab.visit("/?sea=strait&song=13")
  expect tab.count(css(".singer")) == 5 and not is_practice(tab)
}
