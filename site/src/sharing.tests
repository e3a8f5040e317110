import test_tabs { css, open_tab }
import ./helpers/moves { listen, place_and_reveal, sail_to }
import ./helpers/puzzles { lagoon_13, open_crossing }
import ./helpers/screen { listens, singers }
import ./helpers/speakers { FakeSpeaker, played }
import ./speaker { Speaker }

with test_tabs, Speaker = FakeSpeaker {}

test "a copied link gives a friend the same songs, with the answer hidden" {
  tab = open_crossing()
  place_and_reveal(tab, lagoon_13.route)
  tab.click("Hush")
  tab.click("Challenge a friend")
  copied = tab.copied() else ""
  expect copied.starts_with("http") and copied.ends_with(lagoon_13.link)

  friend = open_tab(lagoon_13.link, browser: "friend")
  expect singers(friend) == ["The Elder", "Alba", "Coral", "Ember"]
  listen(friend, "The Elder")
  expect played().last() == "The Elder: fall . trill . . growl . ."
  expect friend.count(css(".mark")) == 0
}

test "opening a link again brings no more listens" {
  tab = open_tab(lagoon_13.link)
  listen(tab, "The Elder")
  sail_to(tab, "Kelp Strait")
  tab.visit(lagoon_13.link)
  expect listens(tab) == ["5 left", "4 left", "4 left", "4 left"]
}

test "a reload doesn't go back to a linked song" {
  tab = open_tab(lagoon_13.link)
  place_and_reveal(tab, lagoon_13.route)
  tab.click("New song")
  saved = tab.stored(:local, "logbook")
  tab.reload()
  expect tab.stored(:local, "logbook") == saved
}

test "a link asks before it replaces a round that's under way" {
  (answer, expected) =
    each(("Keep mine", ["Brine", "Fathom", "Gale"]), ("Open it", ["Alba", "Coral", "Ember"]))
  tab = open_crossing(seed: 1)
  listen(tab, "The Elder")
  tab.visit(lagoon_13.link)
  tab.click(answer)
  expect singers(tab)[1..].join(" ") == expected.join(" ")
}

test "a link asks before it replaces notes or a route, even if nothing has been heard" {
  tab = open_crossing(seed: 1)
  if each(true, false) {
    tab.type("Notes on Gale", "last?")
  } else {
    tab.click("Put Gale at stop 3")
  }

  saved = tab.stored(:local, "logbook")
  tab.visit(lagoon_13.link)
  expect tab.stored(:local, "logbook") == saved
  tab.click("Open it")
  expect singers(tab) == ["The Elder", "Alba", "Coral", "Ember"]
}

test "a link asks again if another round has been begun since it asked" {
  listen(open_crossing(seed: 1), "The Elder")
  (forgotten, tab) = (open_tab(lagoon_13.link), open_tab("/?sea=lagoon&song=2"))
  tab.click("Open it")
  listen(tab, "The Elder")
  forgotten.click("Open it")
  expect singers(tab) == ["The Elder", "Brine", "Drift", "Fathom"]
  forgotten.click("Open it")
  expect singers(tab) == ["The Elder", "Alba", "Coral", "Ember"]
}

test "a link that's accepted in two tabs begins its round only once" {
  listen(open_crossing(seed: 1), "The Elder")
  (forgotten, tab) = (open_tab(lagoon_13.link), open_tab(lagoon_13.link))
  tab.click("Open it")
  listen(tab, "The Elder")
  tab.type("Notes on The Elder", "down 1, wobble 2")
  forgotten.click("Open it")
  expect listens(tab) == ["5 left", "4 left", "4 left", "4 left"]
  expect tab.value("Notes on The Elder") == "down 1, wobble 2"
}

test "a broken link says so, and leaves the game as it was" {
  tab = open_crossing()
  tab.visit(
    each("/?sea=puddle&song=1", "/?song=1", "/?sea=ice&song=-1", "/?sea=ice&song=99999999999")
  )
  expect tab.has_text(css(".toast"), "That link doesn't lead to a song")
  expect singers(tab) == ["The Elder", "Alba", "Coral", "Ember"]
}

const largest_song = "/?sea=lagoon&song=4294967295"

test "the largest song number opens, and is copied whole" {
  tab = open_tab(largest_song)
  place_and_reveal(tab, ["Ember", "Coral", "Drift"])
  expect tab.texts(css("#verdict")) == ["You followed the song all the way"]
  tab.click("Challenge a friend")
  expect (tab.copied() else "").ends_with(largest_song)
}

test "the number after the largest leads to no song" {
  tab = open_tab(largest_song)
  expect tab.count(css(".toast")) == 0
  tab.visit("/?sea=lagoon&song=4294967296")
  expect tab.has_text(css(".toast"), "That link doesn't lead to a song, so here's one of your own.")
  expect singers(tab) == ["The Elder", "Coral", "Drift", "Ember"]
}
