// How the page scrolls while the reveal plays, in the Long Ice's song 77.
import test_tabs { BrowserTab, becomes_true, css, wait }
import ./helpers/moves { place_and_reveal, wait_for_quiet }
import ./helpers/pointers { Point, middle_of, scrolled, swipe }
import ./helpers/puzzles { ice_77, open_ice_77_on_a_phone }
import ./helpers/screen { advice, is_in_sight }
import ./helpers/speakers { FakeSpeaker, played }
import ./speaker { Speaker }

with test_tabs, Speaker = FakeSpeaker {}

fn wait_for_change(tab: BrowserTab, stop: Int) {
  caption = "Before: the phrase as {ice_77.route[stop - 1]} learned it."
  expect becomes_true(30s, () => advice(tab) == caption)
}

fn expect_to_follow(tab: BrowserTab, from: Int) {
  for stop in from..=6 {
    wait_for_change(tab, stop)
    wait(100ms)
    expect is_in_sight(tab, css("#version-{stop}"))
  }
}

fn expect_to_stay_until_quiet(tab: BrowserTab) {
  place = scrolled(tab)
  always(() => scrolled(tab) == place, () => wait_for_quiet(tab))
  voices = played().map(it => Text(it.cut(':').0))
  expect voices == List.filled_by(12, index => Text(ice_77.route[index / 2]))
}

test "the page stays where it's scrolled to, and follows the changes again at Every change" {
  set_time_limit(120s)
  tab = open_ice_77_on_a_phone()
  place_and_reveal(tab, ice_77.route, pointer: :finger)
  wait_for_change(tab, 2)
  wait(500ms)
  swipe(tab, Point { x: 180.0, y: 300.0 }, 0.0, 300.0)
  expect is_in_sight(tab, css("#verdict")) and not is_in_sight(tab, css("#version-2"))
  expect_to_stay_until_quiet(tab)
  tab.tap("Every change")
  expect_to_follow(tab, 1)
}

type Scroll = swipe_back | swipe_on | nudge | wheel | there_and_back | arrow_key | end_key

fn Scroll.perform(self, tab: BrowserTab) {
  (start, middle) = (scrolled(tab), Point { x: 180.0, y: 350.0 })
  match self {
    :swipe_back => swipe(tab, middle, 0.0, 200.0)
    :swipe_on => swipe(tab, middle, 0.0, -200.0)
    :nudge => tab.scroll_by(css("html"), 0.0, -1.0)
    :wheel | :there_and_back => tab.scroll_by(css("html"), 0.0, -120.0)
    :arrow_key => tab.press("up")
    :end_key => tab.press("end")
  }

  expect scrolled(tab) != start
  if self == :there_and_back { tab.scroll_by(css("html"), 0.0, 120.0) }
}

test "however and whenever the player scrolls, nothing moves the page, and the changes play on" {
  set_time_limit(120s)
  (scroll, time) = (Scroll.all[each(0..7)], each(100ms, 11s))
  tab = open_ice_77_on_a_phone()
  place_and_reveal(tab, ice_77.route, pointer: :finger)
  wait(time)
  scroll.perform(tab)
  expect_to_stay_until_quiet(tab)
}

test "the page goes on following after a press, a key or a turn of the phone that isn't a scroll" {
  set_time_limit(120s)
  tab = open_ice_77_on_a_phone()
  place_and_reveal(tab, ice_77.route, pointer: :finger)
  wait_for_change(tab, 2)
  match each(0..3) {
    0 => tab.tap(css("#version-2 h3"))
    1 => tab.press("shift")
    else => tab.resize(740, 360)
  }

  expect_to_follow(tab, 3)
}

// There, the page is moved whenever the bar's words get shorter.
test "Every change follows from the foot of the page" {
  set_time_limit(120s)
  tab = open_ice_77_on_a_phone()
  place_and_reveal(tab, ice_77.route, pointer: :finger)
  wait(1s)
  tab.tap("Hush")
  tab.resize(340, 740)
  tab.scroll_by(css("html"), 0.0, 5000.0)
  tab.tap("Every change")
  expect_to_follow(tab, 1)
}

test "a change that's asked for after the tour is brought into view, though the player has scrolled" {
  tab = open_ice_77_on_a_phone()
  place_and_reveal(tab, ice_77.route, pointer: :finger)
  wait(1s)
  Scroll.wheel.perform(tab)
  tab.tap("Hush")
  tab.scroll_by(css("html"), 0.0, middle_of(tab, "Hear Ember's change").y - 620.0)
  expect not is_in_sight(tab, css("#version-4"))
  tab.tap("Hear Ember's change")
  wait(100ms)
  expect is_in_sight(tab, css("#version-4"))
}
