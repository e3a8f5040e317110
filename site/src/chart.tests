import test_tabs { css }
import ./helpers/moves { listen, place_all }
import ./helpers/puzzles { open_crossing }
import ./helpers/screen { on_chart }
import ./helpers/speakers { FakeSpeaker }
import ./speaker { Speaker }

with test_tabs, Speaker = FakeSpeaker {}

test "a number puts a whale at that stop" {
  tab = open_crossing()
  listen(tab, "The Elder")
  expect on_chart(tab) == ["The Elder at Cradle Bay"]
  tab.click("Put Alba at stop 3")
  tab.click("Put Ember at stop 1")
  expect on_chart(tab) == ["The Elder at Cradle Bay", "Ember at Glow Reef", "Alba at Moon Atoll"]
  expect tab.texts(css(".stop:not(.taken)")) == ["2"]
  expect tab.texts(css(".stops [aria-pressed=true]")) == ["Stop 3", "Stop 1"]
}

test "a stop that's taken swaps two whales, and a whale's own stop takes it off" {
  tab = open_crossing()
  place_all(tab, ["Alba", "Coral", "Ember"])
  tab.click("Put Ember at stop 1")
  tab.click("Put Coral at stop 2")
  tab.reload()
  expect on_chart(tab) == ["The Elder at Cradle Bay", "Ember at Glow Reef", "Alba at Moon Atoll"]
}
