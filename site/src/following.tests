// How the page scrolls while the reveal plays, in the Long Ice's song 77.
import test_tabs { BrowserTab, becomes_true, css, wait }
import ./helpers {
  FakeSpeaker, Point, advice, open_on_a_phone, place_all, played, route_of_song_77, scrolled, swipe,
  wait_for_quiet,
}
import ./speaker { Speaker }

with test_tabs, Speaker = FakeSpeaker {}

fn revealed() -> BrowserTab {
  tab = open_on_a_phone()
  place_all(tab, route_of_song_77)
  tab.tap("Reveal")
  tab
}

fn is_in_sight(tab: BrowserTab, target: Str) -> Bool {
  box = tab.bounding_box(target)
  box.y >= 0.0 and box.y + box.height <= tab.bounding_box(css(".prompt")).y
}

fn wait_for_change(tab: BrowserTab, stop: Int) {
  caption = "Before: the phrase as {route_of_song_77[stop - 1]} learned it."
  expect becomes_true(30s, () => advice(tab) == caption)
}

fn expect_to_follow(tab: BrowserTab, from: Int) {
  for stop in from..=6 {
    wait_for_change(tab, stop)
    wait(100ms)
    expect is_in_sight(tab, css("#version-{stop}"))
  }
}

fn expect_to_stay_until_quiet(tab: BrowserTab) {
  place = scrolled(tab)
  always(() => scrolled(tab) == place, () => wait_for_quiet(tab))
  singers = played().map(it => Text(it.cut(':').0))
  expect singers == List.filled_by(12, index => Text(route_of_song_77[index / 2]))
}

test "the page stays where it's scrolled to, and follows the changes again at Every change" {
  set_time_limit(120s)
  tab = revealed()
  wait_for_change(tab, 2)
  wait(500ms)
  swipe(tab, Point { x: 180.0, y: 300.0 }, 0.0, 300.0)
  expect is_in_sight(tab, css("#verdict")) and not is_in_sight(tab, css("#version-2"))
  expect_to_stay_until_quiet(tab)
  tab.tap("Every change")
  expect_to_follow(tab, 1)
}
