import test_tabs { BrowserTab, css, wait }
import ./helpers/moves { place_all }
import ./helpers/puzzles { lagoon_13, open_crossing }
import ./helpers/screen { on_chart, token }
import ./helpers/speakers { FakeSpeaker }
import ./speaker { Speaker }

with test_tabs, Speaker = FakeSpeaker {}

const alba_card = css(".singer:nth-child(2) .handle")

// Lets the whales finish swimming to their stops first.
fn move(tab: BrowserTab, from: Str, to: Str) {
  wait(1s)
  tab.drag(from, to)
}

fn carry_alba_near_stop_2(tab: BrowserTab) {
  tab.hover(alba_card)
  tab.pointer_down()
  chart = tab.bounding_box(css("#chart"))
  tab.point_at(css("#chart"), 0.58 * chart.width, 0.5 * chart.height)
}

test "a whale that's dropped near a stop lands on it" {
  tab = open_crossing()
  carry_alba_near_stop_2(tab)
  expect tab.texts(css(".stop.target")) == ["2"] and tab.count(css(".carried")) == 1
  tab.pointer_up()
  expect on_chart(tab) == ["The Elder at Cradle Bay", "Alba at Turtle Cay"]
  expect tab.count(css(".stop.target, .carried")) == 0
}

test "Escape calls a drag off" {
  tab = open_crossing()
  carry_alba_near_stop_2(tab)
  tab.press("escape")
  expect tab.count(css(".stop.target, .carried")) == 0
  tab.pointer_up()
  expect on_chart(tab) == ["The Elder at Cradle Bay"]
}

test "whales swap on the chart, and leave the route only when they're dragged off it" {
  tab = open_crossing()
  place_all(tab, ["Alba", "Coral", "Ember"])
  move(tab, token("Ember"), token("Alba"))
  move(tab, token("Coral"), css("h1"))
  move(tab, alba_card, css("h1"))
  move(tab, token("The Elder"), token("Ember"))
  expect on_chart(tab) == ["The Elder at Cradle Bay", "Ember at Glow Reef", "Alba at Moon Atoll"]
}

test "a finger moves a whale, unless its touch is interrupted" {
  tab = open_crossing()
  tab.resize(390, 800)
  tab.click("Put Alba at stop 1")
  wait(1s)
  for is_interrupted in [true, false] {
    tab.finger_down(token("Alba"), 30.0, 15.0)
    wait(600ms)
    tab.finger_move(css("#chart"), 330.0, 90.0)
    expect tab.count(css(".carried")) == 1
    if is_interrupted { tab.cancel_touch() } else { tab.finger_up() }
    expect on_chart(tab)[1]
      == if is_interrupted { "Alba at Glow Reef" } else { "Alba at Moon Atoll" }
  }
}

test "nothing can be dragged after the reveal" {
  tab = open_crossing()
  place_all(tab, lagoon_13.route)
  expect tab.count(css(".token .movable")) == 3
  tab.click("Reveal")
  expect tab.count(css(".token .movable")) == 0
}
