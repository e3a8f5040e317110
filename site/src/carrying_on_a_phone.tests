// Where dragging and scrolling meet, in the Long Ice's song 77.
import test_tabs { BrowserTab, becomes_true, css, wait }
import ./helpers/moves { place_all }
import ./helpers/pointers { Point, Pointer, middle_of, scroll_page_to, scrolled, swipe }
import ./helpers/puzzles { ice_77, open_ice_77_on_a_phone }
import ./helpers/screen { advice, on_chart, token }
import ./helpers/speakers { FakeSpeaker, played }
import ./speaker { Speaker }

with test_tabs, Speaker = FakeSpeaker {}

fn with_every_whale_placed() -> BrowserTab {
  tab = open_ice_77_on_a_phone()
  place_all(tab, ice_77.route)
  scroll_page_to(tab, 0.0)
  wait(1s)
  tab
}

// The whales on the chart, in order, after the Elder.
fn route(tab: BrowserTab) -> Text { on_chart(tab)[1..].map(it => Text(it.cut(' ').0)).join(" ") }

// A finger rests on her, and a mouse moves off at once.
fn lift(tab: BrowserTab, pointer: Pointer, target: Str) {
  at = middle_of(tab, target)
  pointer.down(tab, at)
  if pointer == :finger {
    wait(600ms)
  } else {
    pointer.move_to(tab, Point { ..at, x: at.x + 10.0 })
  }

  expect tab.count(css(".carried")) == 1
}

test "a swipe that starts on a whale in the chart scrolls the page, and moves no whale" {
  tab = with_every_whale_placed()
  swipe(tab, middle_of(tab, token("Alba")), 0.0, -220.0)
  expect route(tab) == "Gale Alba Fathom Ember Brine Coral"
  expect scrolled(tab) > 110.0
}

test "a finger that rests on a whale in the chart carries her, and a mouse needs no rest" {
  pointer = each(Pointer.finger, Pointer.mouse)
  tab = with_every_whale_placed()
  goal = middle_of(tab, token("Ember"))
  lift(tab, pointer, token("Alba"))
  pointer.move_to(tab, goal)
  pointer.up(tab)
  expect route(tab) == "Gale Ember Fathom Alba Brine Coral" and scrolled(tab) == 0.0
}

test "a finger that only rests on a whale at the top of the screen moves neither her nor the page" {
  tab = with_every_whale_placed()
  scroll_page_to(tab, middle_of(tab, token("Alba")).y - 15.0)
  (start, alba) = (scrolled(tab), middle_of(tab, token("Alba")))
  expect start > 0.0 and alba.y.is_near(15.0, 1.0)
  Pointer.finger.down(tab, alba)
  wait(1500ms)
  expect tab.count(css(".carried")) == 1
  Pointer.finger.up(tab)
  expect scrolled(tab) == start and route(tab) == "Gale Alba Fathom Ember Brine Coral"
}

test "whatever a swipe starts on, it scrolls, and changes neither the game nor what's playing" {
  set_time_limit(120s)
  (right, down, hesitation) = each((0.0, -120.0, 0ms), (20.0, 90.0, 100ms), (-30.0, 0.0, 0ms))
  tab = with_every_whale_placed()
  tab.tap("Listen to The Elder")
  wait(500ms)
  before = (tab.stored(:local, "logbook"), advice(tab), played())
  elsewhere: List<Text> = [
    token("The Elder"),
    css(".singer:nth-child(2) .handle"),
    "Listen to Alba",
    "Alba's phrase 1, moan",
    "Alba's phrase 1, twice",
    "Put Alba at stop 1",
    "Pause",
    "Hush",
    "Reveal",
  ]
  for target in ice_77.route.map(name => token(name)) + elsewhere {
    start = if target == "Put Alba at stop 1" { 400.0 } else { 150.0 }
    scroll_page_to(tab, start)
    from = middle_of(tab, target)
    to = Point { x: from.x + right, y: min(from.y + down, 739.0) }
    Pointer.finger.down(tab, from)
    wait(hesitation)
    Pointer.finger.move_to(tab, to)
    Pointer.finger.up(tab)
    expect (tab.stored(:local, "logbook"), advice(tab), played()) == before

    // Just how far a swipe scrolls is up to the browser, and varies with its timing.
    expect (scrolled(tab) > start, scrolled(tab) < start) == (down < 0.0, down > 0.0)
  }
}

fn portrait(name: Str) -> Text { css(".singer:has([aria-label='Listen to {name}']) .handle") }

fn lift_from_card(tab: BrowserTab, pointer: Pointer, name: Str) {
  tab.scroll_by(css("html"), 0.0, middle_of(tab, portrait(name)).y - 370.0)
  lift(tab, pointer, portrait(name))
}

fn is_chart_in_sight(tab: BrowserTab) -> Bool { tab.bounding_box(css("#chart")).y >= 0.0 }
fn stop(tab: BrowserTab, number: Int) -> Point { middle_of(tab, css(".stop", text: "{number}")) }

fn is_page_still(tab: BrowserTab) -> Bool {
  place = scrolled(tab)
  wait(500ms)
  scrolled(tab) == place
}

const top_edge = Point { x: 180.0, y: 20.0 }
const middle = Point { x: 180.0, y: 370.0 }

test "the farthest whale can be carried to the chart, and the page stops away from its edge" {
  set_time_limit(120s)
  pointer = each(Pointer.finger, Pointer.mouse)
  tab = open_ice_77_on_a_phone()
  lift_from_card(tab, pointer, "Gale")
  pointer.move_to(tab, top_edge)
  expect becomes_true(5s, () => is_chart_in_sight(tab))
  pointer.move_to(tab, middle)
  pointer.move_to(tab, stop(tab, 1))
  pointer.up(tab)
  expect on_chart(tab)[1..] == ["Gale at Blue Berg"]

  lift_from_card(tab, pointer, "Ember")
  start = scrolled(tab)
  pointer.move_to(tab, top_edge)
  expect becomes_true(1s, () => scrolled(tab) < start)
  pointer.move_to(tab, middle)
  chart = tab.bounding_box(css("#chart"))
  expect is_page_still(tab) and chart.y + chart.height < 0.0
  pointer.up(tab)
  expect on_chart(tab)[1..] == ["Gale at Blue Berg"]
}

test "every whale can be carried to a stop, on a phone that's held either way" {
  set_time_limit(120s)
  (pointer, width, height) = each((Pointer.finger, 360, 740), (Pointer.mouse, 740, 360))
  tab = open_ice_77_on_a_phone()
  tab.resize(width, height)
  for index, name in ice_77.route {
    tab.scroll_by(css("html"), 0.0, middle_of(tab, portrait(name)).y - 180.0)
    lift(tab, pointer, portrait(name))
    pointer.move_to(tab, top_edge)
    expect becomes_true(5s, () => is_chart_in_sight(tab))
    pointer.move_to(tab, stop(tab, index + 1))
    pointer.up(tab)
  }

  expect route(tab) == "Gale Alba Fathom Ember Brine Coral"
}

type Ending = move_away | let_go | escape | interruption

test "the page scrolls toward either edge, and stops however the hold ends" {
  set_time_limit(120s)
  (pointer, edge) = each((Pointer.finger, 20.0), (Pointer.finger, 720.0), (Pointer.mouse, 720.0))
  tab = open_ice_77_on_a_phone()
  for ending in Ending.all {
    if ending == :interruption and pointer == :mouse { continue }
    lift_from_card(tab, pointer, "Ember")
    start = scrolled(tab)
    expect is_page_still(tab)
    pointer.move_to(tab, Point { x: 100.0, y: edge })
    wait(200ms)
    expect if edge < middle.y { scrolled(tab) < start } else { scrolled(tab) > start }
    match ending {
      :move_away => pointer.move_to(tab, middle)
      :let_go => pointer.up(tab)
      :escape => tab.press("escape")
      :interruption => tab.cancel_touch()
    }

    expect is_page_still(tab) and (scrolled(tab) - start).abs() < 400.0
    if ending is :move_away | :escape { pointer.up(tab) }
    expect route(tab) == ""
  }
}

test "a whale lands on the stop that has been scrolled under her, which is marked first" {
  pointer = each(Pointer.finger, Pointer.mouse)
  tab = open_ice_77_on_a_phone()
  lift_from_card(tab, pointer, "Coral")
  pointer.move_to(tab, Point { x: stop(tab, 3).x, y: 30.0 })
  for _ in 0..150 {
    if stop(tab, 3).y < 30.0 { wait(30ms) }
  }

  expect stop(tab, 3).y.is_near(30.0, 20.0)
  expect tab.texts(css(".stop.target")) == ["3"]
  pointer.up(tab)
  expect on_chart(tab)[1..] == ["Coral at The Teeth"]
}
