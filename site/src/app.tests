import test_tabs { css, open_tab, wait }
import ./helpers/moves { listen, open_guide, place_and_reveal }
import ./helpers/puzzles { lagoon_13, open_crossing }
import ./helpers/screen { advice, listens, singers }
import ./helpers/speakers { FakeSpeaker, played }
import ./sea { Sea }

with test_tabs

test "a first visit offers a crossing of the lagoon" {
  tab = open_tab("/")
  expect listens(tab) == ["6 left", "4 left", "4 left", "4 left"]
  expect advice(tab) == "Turn your sound on, and listen to the Elder, who sings the original."
}

test "README.md's round goes as it's shown, from link to verdict" with Speaker = FakeSpeaker {} {
  tab = open_tab(lagoon_13.link)
  for name in singers(tab) { listen(tab, name) }
  expect played() == [
    "The Elder: fall . trill . . growl . .",
    "Alba: fall . trill . trill . growl . .",
    "Coral: fall . trill . trill . rise . .",
    "Ember: fall . trill . growl . .",
  ]
  place_and_reveal(tab, ["Ember", "Alba", "Coral"])
  expect tab.texts(css("#verdict")) == ["You followed the song all the way"]
}

test "the browser's own audio plays a song, and stops it" {
  tab = open_crossing()
  tab.click("Listen to The Elder")
  wait(1s)
  expect advice(tab) == "The Elder is singing…"
  tab.click("Hush")
  tab.click("Listen to Alba")
  wait(1s)
  expect advice(tab) == "Alba is singing…"
}

test "listens are still counted when they can't be saved" with Speaker = FakeSpeaker {} {
  tab = open_crossing()
  tab.set_storage_full(true)
  for _ in 0..2 {
    tab.click("Listen to The Elder")
    wait(10s)
  }

  expect listens(tab)[0] == "4 left"
}

test "every screen fits, from a small phone to a desk" with Speaker = FakeSpeaker {} {
  set_time_limit(120s)
  sea = each(Sea.lagoon, Sea.ice)
  tab = open_crossing(sea)
  tab.resize(each(340, 760, 1280), 800)
  expect not tab.overflows_horizontally(css("html"))
  for index, name in singers(tab) {
    expect not tab.overflows_horizontally(css(".singer:nth-child({index + 1})"))
    if index > 0 { tab.click("Put {name} at stop {index}") }
  }

  tab.click("Reveal")
  expect not tab.overflows_horizontally(css(".reveal"))
  open_guide(tab)
  expect not tab.overflows_horizontally(css(".guide"))
}

test "nothing that a person might press breaks the page" with Speaker = FakeSpeaker {} {
  set_time_limit(120s)
  open_crossing(each(Sea.lagoon, Sea.deep, Sea.ice)).run_random_steps(60)
}

test "nothing that a person might press after the reveal breaks it" with Speaker = FakeSpeaker {} {
  set_time_limit(120s)
  tab = open_crossing()
  place_and_reveal(tab, ["Alba", "Ember", "Coral"])
  tab.run_random_steps(60)
}
