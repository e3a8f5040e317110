// The bottom bar's advice. screen_reader.tests has when it's announced.
import test_tabs { open_tab }
import ./helpers/moves { listen, place_all }
import ./helpers/puzzles { lagoon_13, open_crossing }
import ./helpers/screen { advice }
import ./helpers/sketches {
  elder_of_lagoon_13, pick, route_lines, sketch_lagoon_13, sketch_the_elder,
}
import ./helpers/speakers { FakeSpeaker }
import ./speaker { Speaker }

with test_tabs, Speaker = FakeSpeaker {}

test "the bar counts down the whales that are still to place" {
  tab = open_crossing()
  listen(tab, "The Elder")
  tab.click("Put Alba at stop 3")
  expect advice(tab) == "2 whales still to place."
  tab.click("Put Ember at stop 1")
  expect advice(tab) == "1 whale still to place."
}

test "the bar has the route check's first line, once every whale has a stop" {
  tab = open_tab(lagoon_13.link)
  listen(tab, "The Elder")
  sketch_the_elder(tab, elder_of_lagoon_13)
  for name in ["Ember", "Alba"] { pick(tab, "{name}'s phrase 2, clicks", "1 click") }
  tab.click("Alba's phrase 2, twice")
  place_all(tab, ["Alba", "Ember", "Coral"])
  expect advice(tab) == "By your sketches, Alba can't follow the Elder."
  expect route_lines(tab) == [
    "By your sketches, Alba can't follow the Elder.",
    "By your sketches, Ember can't follow Alba.",
  ]
  tab.click("Put Coral at stop 3")
  expect advice(tab) == "1 whale still to place."
  tab.click("Put Ember at stop 1")  // She changes places with Alba.
  tab.click("Put Coral at stop 3")
  expect advice(tab) == "Every whale has a stop. Is that the way the song went?"
}

test "the route check's line takes the place of no other advice" {
  tab = open_tab(lagoon_13.link)
  sketch_lagoon_13(tab)
  place_all(tab, ["Ember", "Coral", "Alba"])
  expect advice(tab) == "Turn your sound on, and listen to the Elder, who sings the original."
  tab.click("Listen to The Elder")
  expect advice(tab) == "The Elder is singing…"
  tab.click("Hush")
  expect advice(tab) == "By your sketches, Coral can't follow Ember."
  tab.click("Reveal")
  tab.click("Hush")
  expect advice(tab) == "Listen as often as you like now. Press any phrase to hear it alone."
}
