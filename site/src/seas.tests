import test_tabs { css, open_tab, wait }
import ./ear { orders_that_fit }
import ./helpers/moves { listen, place_and_reveal, sail_to }
import ./helpers/puzzles { lagoon_13, open_crossing }
import ./helpers/screen { listens, records, singers }
import ./helpers/speakers { FakeSpeaker, played }
import ./speaker { Speaker }

with test_tabs, Speaker = FakeSpeaker {}

test "a perfect ear solves every sea from one listen to each whale" {
  sea = each(Sea.lagoon, Sea.strait, Sea.deep, Sea.ice)
  tab = open_tab("/")
  sail_to(tab, sea.title)
  names = singers(tab)
  expect names.size == sea.stops + 1
  for name in names { listen(tab, name) }

  heard = Speaker.play.calls.map(call => call.args.sounds.list())
  [order] = orders_that_fit(heard[0], heard[1..]) else panic("one order fits")
  for index, singer in order { tab.click("Put {names[singer + 1]} at stop {index + 1}") }
  tab.click("Reveal")
  expect tab.texts(css("#verdict")) == ["You followed the song all the way"]
}

test "each sea has its own listens, and leaving one stops its song" {
  tab = open_crossing()
  tab.click("Listen to The Elder")
  wait(1s)
  sail_to(tab, "The Long Ice")
  expect tab.count(css(".singing")) == 0 and not tab.is_visible("Hush")
  expect listens(tab) == ["4 left"] + List<Text>.filled(6, "2 left")
  sail_to(tab, "Lantern Lagoon")
  expect listens(tab) == ["5 left", "4 left", "4 left", "4 left"]
}

test "leaving a sea in another tab stops its song here" {
  tab = open_crossing()
  other = open_tab("/")
  tab.click("Listen to The Elder")
  expect tab.is_visible("Hush")
  sail_to(other, "Kelp Strait")
  wait(100ms)
  expect not tab.is_visible("Hush") and tab.count(css(".singer")) == 5
}

test "a tab that hasn't yet heard of another's sea keeps its note to its own" {
  tab = open_crossing()
  other = open_crossing(:strait, browser: "other")
  other.type("Notes on The Elder", "dip, arch, hum")
  tab.store(:local, "logbook", other.stored(:local, "logbook"), is_heard: false)
  tab.paste("Notes on The Elder", "fall, trill, growl")
  sail_to(tab, "Kelp Strait")
  expect tab.value("Notes on The Elder") == "dip, arch, hum"
  sail_to(tab, "Lantern Lagoon")
  expect tab.value("Notes on The Elder") == "fall, trill, growl"
}

test "a solved crossing is recorded once, and leads on to the next sea" {
  tab = open_crossing()
  expect tab.count(css(".record")) == 0
  place_and_reveal(tab, lagoon_13.route)
  tab.reload()
  tab.click("On to Kelp Strait")
  expect records(tab) == ["1 of 1 solved"]
  expect tab.texts(css("[aria-selected=true] .title")) == ["Kelp Strait"]
}

test "The Open Deep's song 13 is played through, and leads on to the Long Ice" {
  tab = open_tab("/?sea=deep&song=13")
  listen(tab, "The Elder")
  expect played() == ["The Elder: trill . . growl . . . dip . . . arch . ."]
  place_and_reveal(tab, ["Drift", "Ember", "Fathom", "Alba", "Coral"])
  expect tab.texts(css("#verdict")) == ["You followed the song all the way"]
  expect tab.texts(css(".what p"))[1..] == [
    "Drift dropped a click after the high trill.",
    "Ember turned the dipping call into a level hum.",
    "Fathom turned the low growl into a falling cry.",
    "Alba repeated the phrase with the arching wail.",
    "Coral dropped a click after the falling cry.",
  ]
  tab.click("On to The Long Ice")
  expect tab.texts(css("[aria-selected=true] .title")) == ["The Long Ice"]
  expect singers(tab).size == 7
}

test "a crossing with a mistake is recorded as unsolved" {
  tab = open_crossing()
  place_and_reveal(tab, ["Ember", "Coral", "Alba"])
  expect records(tab) == ["0 of 1 solved"]
  expect tab.count(css(".next button", text: "On to Kelp Strait")) == 0
}
