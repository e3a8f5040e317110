import test_tabs { BoundingBox, BrowserTab, css, open_tab, wait }
import ./helpers/moves { listen, open_guide, place_all, sail_to, wait_for_quiet }
import ./helpers/puzzles { ice_13, open_crossing }
import ./helpers/screen { advice, listens, singers }
import ./helpers/speakers { FakeSpeaker, played }
import ./speaker { Speaker }

with test_tabs, Speaker = FakeSpeaker {}

test "the whales are listed by name, and each sings its own version" {
  tab = open_crossing()
  expect singers(tab) == ["The Elder", "Alba", "Coral", "Ember"]
  for name in ["The Elder", "Alba", "Coral", "Ember"] { listen(tab, name) }
  expect played() == [
    "The Elder: fall . trill . . growl . .",
    "Alba: fall . trill . trill . growl . .",
    "Coral: fall . trill . trill . rise . .",
    "Ember: fall . trill . growl . .",
  ]
}

test "the others can't be heard until the Elder has been" {
  tab = open_crossing()
  expect tab.is_disabled("Listen to Alba") and tab.is_enabled("Listen to The Elder")
  tab.press_in("Listen to Alba", "enter")
  expect played().is_empty()
  listen(tab, "The Elder")
  expect tab.is_enabled("Listen to Alba")
}

test "listens run out, and neither a reload nor a second tab brings more" {
  tab = open_crossing()
  other = open_tab("/")
  listen(tab, "The Elder")
  for _ in 0..3 { listen(tab, "Coral") }
  listen(other, "Coral")
  tab.reload()
  for each_tab in [tab, other] {
    expect listens(each_tab) == ["5 left", "4 left", "0 left", "4 left"]
    expect each_tab.count(css(".pips .spent")) == 5
    expect each_tab.is_disabled("Listen to Coral")
    each_tab.press_in("Listen to Coral", "enter")
  }

  expect played().size == 5
}

test "three tabs that listen at once share a whale's two listens" {
  tabs = [open_crossing(:ice), open_tab("/"), open_tab("/")]
  listen(tabs[0], "The Elder")
  for tab in tabs { tab.press_in("Listen to Alba", "enter") }
  expect played().size == 3 and tabs.map(tab => tab.is_visible("Hush")) == [true, true, false]
  expect tabs.all(tab => listens(tab)[1] == "0 left")
}

test "a tab that hasn't yet heard of another's listens can't spend them again" {
  tab = open_crossing(:ice)
  listen(tab, "The Elder")
  saved = tab.stored(:local, "logbook") else panic("a listen is saved")
  spent = saved.replace(`"heard":["elder"]`, `"heard":["elder","alba","alba"]`)
  tab.store(:local, "logbook", spent, is_heard: false)
  expect listens(tab)[1] == "2 left"
  tab.click("Listen to Alba")
  expect played().size == 1 and listens(tab)[1] == "0 left"
}

test "pressing twice, or during a song, spends nothing more" {
  tab = open_crossing()
  tab.double_click("Listen to The Elder")
  wait(2s)
  tab.press_in("Listen to Alba", "enter")
  expect advice(tab) == "The Elder is singing…"
  expect tab.texts(css(".singing h2")) == ["The Elder"]
  wait_for_quiet(tab)
  expect listens(tab) == ["5 left", "4 left", "4 left", "4 left"]
  expect played().size == 1 and tab.count(css(".singing")) == 0
}

// Three moans take 1.3 seconds each, and five clicks 0.22.
test "the next listen waits for the whole of a song" {
  tab = open_crossing()
  tab.click("Listen to The Elder")
  wait(5s)
  expect tab.is_disabled("Listen to Alba")
  wait(600ms)
  expect tab.is_enabled("Listen to Alba")
}

test "Hush ends a song at once, and its listen stays spent" {
  tab = open_crossing()
  tab.click("Listen to The Elder")
  wait(1s)
  hushes = Speaker.hush.calls.size
  tab.click("Hush")
  expect Speaker.hush.calls.size == hushes + 1 and tab.count(css(".singing")) == 0
  expect listens(tab)[0] == "5 left" and tab.is_enabled("Listen to Alba")
}

test "a browser that makes no sound costs no listen, and the page says so" {
  tab = open_crossing()
  Speaker.wake.answer_next(each(:unavailable, :timed_out))
  tab.click("Listen to The Elder")
  wait(3s)
  expect advice(tab).starts_with("This browser wouldn't play any sound")
  expect listens(tab)[0] == "6 left"
  tab.click("Listen to The Elder")
  expect advice(tab) == "The Elder is singing…"
}

test "the warning that there's no sound lasts until there is some" {
  tab = open_crossing()
  Speaker.wake.answer_next(:unavailable)
  tab.click("Listen to The Elder")
  sail_to(tab, "Kelp Strait")
  open_guide(tab)
  expect tab.count(css(".prompt .warning")) == 1 and tab.count(css(".guide .warning")) == 1
  tab.click("level hum")
  expect tab.count(css(".warning")) == 0
}

test "a listen that has been spent is played, even if the browser would now say no" {
  tab = open_crossing()
  Speaker.wake.answer_next(:ready)
  Speaker.wake.answer_next(each(:unavailable, :timed_out))
  tab.click("Listen to The Elder")
  wait(4s)
  expect listens(tab)[0] == "5 left"
  expect played().size == 1 and advice(tab) == "The Elder is singing…"

  // The refusal meets the next listen instead, before that's spent.
  wait_for_quiet(tab)
  tab.click("Listen to The Elder")
  wait(4s)
  expect advice(tab).starts_with("This browser wouldn't play any sound")
  expect listens(tab)[0] == "5 left" and played().size == 1
}

test "notes stay with their whale and their sea, through a song and a reload" {
  tab = open_crossing()
  tab.click("Listen to The Elder")
  tab.type("Notes on The Elder", "down 1, wobble 2")
  tab.type("Notes on Alba", "two wobbles")
  sail_to(tab, "Kelp Strait")
  expect tab.value("Notes on The Elder") == ""
  sail_to(tab, "Lantern Lagoon")
  tab.reload()
  expect ["The Elder", "Alba", "Coral"].map(name => tab.value("Notes on {name}"))
    == ["down 1, wobble 2", "two wobbles", ""]
}

// Both crossings have Brine, Drift and Fathom, with different songs and in different orders.
test "nothing on the page depends on the songs or the route until the reveal" {
  screens = [u32(2), u32(8)].map(seed => {
    tab = open_crossing(seed: seed)
    listen(tab, "The Elder")
    tab.click("Put Drift at stop 2")
    tab.click("Listen to Drift")
    wait(2s)
    seen = (tab.screen(), tab.count(css("main *")), tab.count(css(".ring")))
    tab.close()
    seen
  })

  expect screens[0] == screens[1] and screens[0].2 > 0
}

// These two crossings have the same six whales, and none is at the same stop in both. The guess is
// right for the first, so a page that let on when a whale was in its place would differ too.
test "nothing's size or position depends on the songs or the route until the reveal" {
  set_time_limit(120s)
  sessions = [u32(13), u32(18)].map(seed => {
    tab = open_crossing(:ice, seed)
    tab.set_reduced_motion(true)
    var seen = [layout(tab)].list()
    listen(tab, "The Elder")
    tab.click("Listen to Drift")
    wait(2s)
    seen.push(layout(tab))
    wait_for_quiet(tab)
    place_all(tab, ice_13.route)
    seen.push(layout(tab))
    tab.close()
    seen
  })

  expect sessions[0] == sessions[1]
  expect sessions[0][0] != sessions[0][1] and sessions[0][1] != sessions[0][2]
}

fn layout(tab: BrowserTab) -> (Text, List<BoundingBox>) {
  (tab.screen(), tab.bounding_boxes(css("main > header *, .voyage *")))
}
