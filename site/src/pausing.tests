// Pausing a listen. test/pausing.mjs hears the same from the real speaker.
import test_tabs { BrowserTab, css, open_tab, wait }
import ./helpers/moves { listen, open_guide, place_all, sail_to, wait_for_quiet }
import ./helpers/puzzles { ice_77, lagoon_13 }
import ./helpers/screen { advice, announced, buttons, listens, singers }
import ./helpers/sketches { pick, sketch_of }
import ./helpers/speakers { TimedSpeaker, played, sung }
import ./speaker { Speaker }

with test_tabs, Speaker = TimedSpeaker {}

fn pause_after_the_first_phrase(tab: BrowserTab) {
  tab.click("Listen to The Elder")
  wait(1700ms)
  tab.click("Pause")
}

test "a whale waits for as long as it takes, and goes on for no listen" {
  tab = open_tab(lagoon_13.link)
  pause_after_the_first_phrase(tab)
  wait(each(1m, 24h))
  expect sung() == ["The Elder: fall ."] and advice(tab) == "The Elder is waiting…"
  expect listens(tab)[0] == "5 left" and buttons(tab) == ["Go on", "Hush", "Reveal"]
  tab.click("Go on")
  expect advice(tab) == "The Elder is singing…" and buttons(tab) == ["Pause", "Hush", "Reveal"]
  wait_for_quiet(tab)
  expect sung() == ["The Elder: fall .", "The Elder: trill . . growl . ."]
  expect listens(tab)[0] == "5 left" and buttons(tab) == ["Reveal"]
}

test "work that's done in a pause is kept, nothing is announced, and the button keeps the focus" {
  tab = open_tab(lagoon_13.link)
  tab.click("Listen to The Elder")
  always(
    () => announced(tab).is_empty(),
    () => {
      wait(1700ms)
      tab.press_in("Pause", "enter")
      expect tab.is_focused("Go on")
      pick(tab, "The Elder's phrase 1, moan", "falling cry")
      pick(tab, "The Elder's phrase 1, clicks", "1 click")
      wait(3s)
      tab.press_in("Go on", "enter")
      wait(1900ms)
      expect tab.is_focused("Pause")
      tab.press("space")
      expect tab.is_focused("Go on")
      tab.type("Notes on Alba", "two trills")
      tab.click("Put Ember at stop 1")
      wait(3s)
      tab.click("Go on")
      wait(1750ms)
    },
  )

  wait_for_quiet(tab)
  expect sung() == ["The Elder: fall .", "The Elder: trill . .", "The Elder: growl . ."]
  expect sketch_of(tab, "The Elder")[0] == "falling cry*, 1 click*"
  expect tab.value("Notes on Alba") == "two trills"
  expect tab.attribute("Put Ember at stop 1", "aria-pressed") == "true"
  expect announced(tab) == ["2 whales still to place."]
}

test "nothing else plays while a whale waits, and Hush ends her listen" {
  tab = open_tab(lagoon_13.link)
  pause_after_the_first_phrase(tab)
  for name in ["Alba", "The Elder"] { tab.press_in("Listen to {name}", "enter") }
  open_guide(tab)
  tab.press_in("level hum", "enter")
  tab.click("Back to the sea")
  expect played().size == 1 and listens(tab) == ["5 left", "4 left", "4 left", "4 left"]
  expect advice(tab) == "The Elder is waiting…"
  tab.click("Hush")
  expect buttons(tab) == ["Reveal"]

  listen(tab, "The Elder")
  expect sung() == ["The Elder: fall .", "The Elder: fall . trill . . growl . ."]
  expect listens(tab)[0] == "4 left"
  open_guide(tab)
  tab.click("level hum")
  expect sung()[2..] == ["The Elder: hum"] and buttons(tab) == ["Hush", "Reveal"]
}

test "a reload or a visit to another sea ends a paused listen, which stays spent" {
  tab = open_tab(lagoon_13.link)
  pause_after_the_first_phrase(tab)
  tab.reload()
  wait(10s)
  expect played().size == 1 and buttons(tab) == ["Reveal"] and listens(tab)[0] == "5 left"
  pause_after_the_first_phrase(tab)
  sail_to(tab, "Kelp Strait")
  sail_to(tab, "Lantern Lagoon")
  wait(10s)
  expect played().size == 2 and buttons(tab) == ["Reveal"] and listens(tab)[0] == "4 left"
}

test "Reveal ends a paused listen, and its changes can't be paused" {
  tab = open_tab(lagoon_13.link)
  place_all(tab, lagoon_13.route)
  pause_after_the_first_phrase(tab)
  tab.click("Reveal")
  always(() => buttons(tab).size == 1, () => wait_for_quiet(tab))
  expect sung() == [
    "The Elder: fall .",
    "Ember: trill . .",
    "Ember: trill .",
    "Alba: trill .",
    "Alba: trill . trill .",
    "Coral: growl . .",
    "Coral: rise . .",
  ]
  tab.click("Play Alba's whole song")
  expect buttons(tab) == ["Hush"]
}

test "a reveal in another tab ends a paused listen, and takes Pause from one that's being sung" {
  (tab, other) = (open_tab(lagoon_13.link), open_tab("/"))
  place_all(other, lagoon_13.route)
  pause_after_the_first_phrase(tab)
  is_waiting = each(true, false)
  wait(1s)
  if not is_waiting { tab.click("Go on") }
  other.click("Reveal")
  wait(100ms)
  expect buttons(tab) == [if is_waiting { "Every change" } else { "Hush" }]
}

test "a pause in the middle of a moan waits for its clicks, and one in the last phrase still waits" {
  tab = open_tab(lagoon_13.link)
  tab.click("Listen to The Elder")
  for time in [800ms, 800ms, 800ms] {
    wait(time)
    tab.click("Pause")
    wait(5s)
    expect advice(tab) == "The Elder is waiting…"
    tab.click("Go on")
  }

  expect sung() == ["The Elder: fall .", "The Elder: trill . .", "The Elder: growl . ."]
  expect buttons(tab) == ["Reveal"] and listens(tab)[0] == "5 left"
}

// Ember's high trill lasts from 5.3 to 6.15 seconds.
test "the quickest singer finishes the moan that she's paused in, and goes on with just the rest" {
  tab = open_tab(ice_77.link)
  listen(tab, "The Elder")
  tab.click("Listen to Ember")
  wait(5900ms)
  tab.click("Pause")
  wait(1m)
  expect sung()[1..] == ["Ember: rise . . rise . . dip . . trill"]
    and advice(tab) == "Ember is waiting…"
  tab.click("Go on")
  wait_for_quiet(tab)
  expect sung()[2..] == ["Ember: fall . . fall . ."]
  expect singers(tab)[4] == "Ember" and listens(tab)[4] == "1 left"
}

test "a listen that's ended just after Go on never goes on" {
  tab = open_tab(lagoon_13.link)
  place_all(tab, lagoon_13.route)
  tab.click("Listen to The Elder")
  wait(800ms)
  tab.click("Pause")
  tab.click("Go on")
  tab.click(each("Hush", "Reveal", css(".title", text: "Kelp Strait")))
  wait_for_quiet(tab)
  wait(1m)
  expect played().count(song => song.starts_with("The Elder")) == 1
}

test "if the sound won't start again, the page says so and the whale goes on waiting" {
  tab = open_tab(lagoon_13.link)
  pause_after_the_first_phrase(tab)
  Speaker.wake.answer_next(each(:unavailable, :timed_out))
  tab.click("Go on")
  wait(5s)
  expect announced(tab) == ["The sound wouldn't start. Try again."] and played().size == 1
  if each(true, false) {
    tab.click("Go on")
    expect advice(tab) == "The Elder is singing…" and announced(tab).is_empty()
    wait_for_quiet(tab)
    expect sung() == ["The Elder: fall .", "The Elder: trill . . growl . ."]
  } else {
    tab.click("Hush")
  }

  expect advice(tab).starts_with("Hear the others") and listens(tab)[0] == "5 left"
}

test "the warning at Go on is only in the bar, and ends with its listen" {
  tab = open_tab(lagoon_13.link)
  pause_after_the_first_phrase(tab)
  Speaker.wake.answer_next(:unavailable)
  tab.click("Go on")
  open_guide(tab)
  expect tab.texts(css(".warning")) == ["The sound wouldn't start. Try again."]
  tab.click("Back to the sea")
  expect buttons(tab) == ["Go on", "Hush", "Reveal"]
  sail_to(tab, "Kelp Strait")
  expect tab.count(css(".warning")) == 0
}

// Each gives the time until the next press, which is under two seconds.
type Gaps = List<u8> where it.size <= 12

test "however Pause and Go on are pressed, the whole song is sung once" (gaps: Gaps) {
  set_time_limit(120s)
  tab = open_tab(lagoon_13.link)
  tab.click("Listen to The Elder")
  tab.click("Hush")
  tab.click("Listen to Alba")
  for gap in gaps {
    wait(20ms * (gap % 100))
    if tab.is_visible("Hush") { tab.click(css(".pause")) }
  }

  if tab.is_visible("Go on") { tab.click("Go on") }
  wait_for_quiet(tab)
  pieces = sung()[1..].map(song => song.replace("Alba: ", ""))
  expect pieces.join(" ") == "fall . trill . trill . growl . ."
  expect pieces.all(piece => not piece.starts_with("."))
  expect listens(tab) == ["5 left", "3 left", "4 left", "4 left"]
}

test "a song that isn't paused is played in one piece" {
  listen(open_tab(lagoon_13.link), "The Elder")
  expect played() == ["The Elder: fall . trill . . growl . ."] and Speaker.stop_at.calls.is_empty()
}
