// The counts of changes, and the lines about the route, as the page shows them.
import test_tabs { BoundingBox, BrowserTab, becomes_true, css, open_tab }
import ./helpers/moves { place_all }
import ./helpers/puzzles { ice_77, lagoon_13 }
import ./helpers/screen { listens, records }
import ./helpers/sketches {
  counts, elder_of_lagoon_13, pick, route_lines, sketch_lagoon_13, sketch_of, sketch_the_elder,
}
import ./helpers/speakers { FakeSpeaker }
import ./speaker { Speaker }

with test_tabs, Speaker = FakeSpeaker {}

const fitting: List<Text> = ["Your sketches fit this route."]

test "right sketches count each whale's stop, and only the true route fits" {
  tab = open_tab(lagoon_13.link)
  sketch_lagoon_13(tab)
  expect counts(tab, ["The Elder"] + lagoon_13.route) == ["", "1 change", "2 changes", "3 changes"]
  expect listens(tab) == ["6 left", "4 left", "4 left", "4 left"]
  expect route_lines(tab).is_empty()

  place_all(tab, ["Alba", "Ember", "Coral"])
  expect route_lines(tab) == [
    "By your sketches, Alba can't follow the Elder.",
    "By your sketches, Ember can't follow Alba.",
    "By your sketches, Coral can't follow Ember.",
  ]
  tab.click("Put Ember at stop 2")
  expect route_lines(tab) == ["By your sketches, Alba can't follow the Elder."]
  tab.click("Put Ember at stop 1")
  expect route_lines(tab).is_empty()
  tab.click("Put Alba at stop 2")
  expect route_lines(tab) == fitting
}

test "the counts and lines follow each correction to the Elder's sketch" {
  tab = open_tab(lagoon_13.link)
  sketch_lagoon_13(tab)
  place_all(tab, lagoon_13.route)
  pick(tab, "The Elder's phrase 1, moan", "dipping call")
  expect lagoon_13.route.all(name => sketch_of(tab, name)[0] == "dipping call, 1 click")
  expect counts(tab, lagoon_13.route) == ["1 change", "2 changes", "3 changes"]
    and route_lines(tab) == fitting

  pick(tab, "The Elder's phrase 2, clicks", "1 click")
  expect counts(tab, lagoon_13.route) == ["0 changes", "1 change", "2 changes"]
  expect route_lines(tab) == ["By your sketches, Ember can't follow the Elder."]
  pick(tab, "The Elder's phrase 2, clicks", "3 clicks")
  expect counts(tab, lagoon_13.route) == ["1 change", "2 changes", "3 changes"]
  expect route_lines(tab) == ["By your sketches, Ember can't follow the Elder."]

  pick(tab, "The Elder's phrase 3, moan", "Leave blank")
  expect counts(tab, lagoon_13.route) == ["", "", ""] and route_lines(tab).is_empty()
  expect lagoon_13.route.map(name => sketch_of(tab, name)[2])
    == ["moan?, 2 clicks", "moan?, 2 clicks", "rising whoop*, 2 clicks"]
}

test "a phrase that's sung twice can't be changed, and a failed check doesn't touch the score" {
  tab = open_tab(lagoon_13.link)
  sketch_the_elder(tab, elder_of_lagoon_13)
  pick(tab, "Alba's phrase 2, clicks", "1 click")
  for name in ["Alba", "Ember", "Coral", "Coral"] { tab.click("{name}'s phrase 2, twice") }
  place_all(tab, lagoon_13.route)
  expect counts(tab, lagoon_13.route) == ["1 change", "2 changes", ""]
  expect route_lines(tab) == ["By your sketches, Alba can't follow Ember."]
  tab.click("Reveal")
  expect records(tab) == ["1 of 1 solved"]
}

test "on a desk, the lines and the stop buttons are in sight together" {
  tab = open_tab(lagoon_13.link)
  tab.resize(1280, 800)
  prompt = tab.bounding_box(css(".prompt"))
  expect tab.bounding_boxes(css(".route-check, .stops")).all(box => box.y + box.height <= prompt.y)
}

fn cards(tab: BrowserTab) -> List<BoundingBox> { tab.bounding_boxes(css(".singer, .route-check")) }

test "lines that come and go move no card, even at the foot of the page" {
  set_time_limit(120s)
  tab = open_tab(ice_77.link)
  tab.resize(each(360, 760, 1280), 740)
  names = ["Alba", "Brine", "Coral", "Ember", "Fathom", "Gale"]
  sketch_the_elder(tab, elder_of_lagoon_13 + [("level hum", "1 click")])
  place_all(tab, names)
  for name in names { pick(tab, "{name}'s phrase 4, clicks", "3 clicks") }
  tab.scroll_by(css("html"), 0.0, 5000.0)
  before = cards(tab)
  expect route_lines(tab).size == 6 and not tab.overflows_horizontally(css("html"))
  pick(open_tab("/"), "The Elder's phrase 4, clicks", "Leave blank")
  expect becomes_true(1s, () => route_lines(tab).is_empty())
  expect cards(tab) == before
}
