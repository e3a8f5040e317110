// Pressing Pause while one of a sketch's lists is open, or has just closed.
import random
import test_tabs { BrowserTab, css, open_tab, role, wait }
import ./helpers/moves { wait_for_quiet }
import ./helpers/pointers { Point, Pointer, middle_of, scrolled }
import ./helpers/puzzles { ice_77, open_ice_77_on_a_phone }
import ./helpers/screen { advice, listens }
import ./helpers/sketches { is_unsketched }
import ./helpers/speakers { TimedSpeaker, played, sung }
import ./speaker { Speaker }

with test_tabs, Speaker = TimedSpeaker {}

const first_moan = "The Elder's phrase 1, moan"

fn is_list_open(tab: BrowserTab) -> Bool { tab.count(role(:option)) > 0 }

fn press(tab: BrowserTab, pointer: Pointer, target: Str) {
  pointer.press(tab, middle_of(tab, target))
}

fn open_list(tab: BrowserTab, pointer: Pointer, part: Str) {
  press(tab, pointer, part)
  expect is_list_open(tab)
}

fn listen_for_a_second(pointer: Pointer) -> BrowserTab {
  tab = if pointer == :finger { open_ice_77_on_a_phone() } else { open_tab(ice_77.link) }
  tab.click("Listen to The Elder")
  wait(1s)
  tab
}

test "the first press on Pause or Go on works while a list is open, and closes it" {
  pointer = each(Pointer.finger, Pointer.mouse)
  tab = listen_for_a_second(pointer)
  open_list(tab, pointer, first_moan)
  press(tab, pointer, "Pause")
  expect advice(tab) == "The Elder is waiting…" and not is_list_open(tab)
  wait(2s)
  expect sung() == ["The Elder: rise . ."]

  open_list(tab, pointer, first_moan)
  press(tab, pointer, "Go on")
  expect advice(tab) == "The Elder is singing…" and not is_list_open(tab)
  wait_for_quiet(tab)
  expect sung() == ["The Elder: rise . .", "The Elder: dip . . arch . fall . ."]
  expect listens(tab)[0] == "3 left" and is_unsketched(tab)
}

test "a press anywhere else only closes a list, and Pause works just afterward" {
  tab = listen_for_a_second(:finger)
  chart = tab.bounding_box(css("#chart"))
  open_list(tab, :finger, first_moan)
  Pointer.finger.press(tab, Point { x: chart.x + 0.7 * chart.width, y: chart.y + 50.0 })
  expect advice(tab) == "The Elder is singing…" and not is_list_open(tab)
  wait(250ms)
  press(tab, :finger, "Pause")
  expect advice(tab) == "The Elder is waiting…"

  wait(1s)
  open_list(tab, :finger, first_moan)
  press(tab, :finger, "Hush")
  expect advice(tab) == "The Elder is waiting…" and not is_list_open(tab)

  wait(1s)
  press(tab, :finger, "Hush")
  open_list(tab, :finger, first_moan)
  press(tab, :finger, "Listen to Alba")
  wait(1s)
  expect not is_list_open(tab) and played().size == 1 and listens(tab)[1] == "2 left"
  expect is_unsketched(tab)
}

test "both halves of a double press on Pause count, though the first closes a list" {
  tab = listen_for_a_second(:mouse)
  open_list(tab, :mouse, first_moan)
  at = middle_of(tab, "Pause")
  tab.point_at(css("html"), at.x, at.y + scrolled(tab))
  tab.double_click(css("html"))
  wait_for_quiet(tab)
  expect sung() == ["The Elder: rise . .", "The Elder: dip . . arch . fall . ."]
}

// It's tried from each card's last row, wherever on the screen that can be.
test "wherever a list opens, a press on any part of Pause works, and sets nothing" {
  set_time_limit(120s)
  (pointer, width, height) = each(
    (Pointer.finger, 360, 740),
    (Pointer.finger, 740, 360),
    (Pointer.mouse, 1280, 800),
    (Pointer.mouse, 1900, 1400),
  )
  tab = listen_for_a_second(pointer)
  tab.resize(width, height)
  var rng = random.new(width)
  for step in 0..16 {
    name = ["The Elder", "Alba", "Brine", "Coral", "Ember", "Fathom", "Gale"][rng.below(7)]
    part = "{name}'s phrase 4, {if step % 3 == 0 { "clicks" } else { "moan" }}"
    goal = 40.0 + F64(height - 160) * F64(step) / 15.0
    tab.scroll_by(css("html"), 0.0, middle_of(tab, part).y - goal)
    tab.press_in(part, "enter")
    expect is_list_open(tab)

    (was_waiting, pause) = (tab.is_visible("Go on"), tab.bounding_box(css(".pause")))
    list = tab.bounding_box(css(".floating-panel"))
    expect list.y >= 0.0 and not list.overlaps(pause)
    pointer.press(tab, Point {
      x: pause.x + pause.width * (0.1 + 0.8 * rng.float()),
      y: pause.y + pause.height * (0.1 + 0.8 * rng.float()),
    })

    expect tab.is_visible("Go on") != was_waiting and not is_list_open(tab) and is_unsketched(tab)
  }

  wait_for_quiet(tab)
  expect sung().map(song => song.replace("The Elder: ", "")).join(" ")
    == "rise . . dip . . arch . fall . ."
  expect listens(tab)[0] == "3 left"
}

test "a list that made way for Pause has every choice in sight, and stays put when the song ends" {
  tab = listen_for_a_second(:finger)
  part = "Coral's phrase 1, moan"
  tab.scroll_by(css("html"), 0.0, middle_of(tab, part).y - 350.0)
  open_list(tab, :finger, part)
  wait(500ms)
  (choices, pause) = (tab.bounding_boxes(role(:option)), tab.bounding_box("Pause"))
  expect choices.size == 8 and choices.all(it => it.y >= 0.0 and it.y + it.height <= pause.y)
  place = middle_of(tab, "Pause")
  wait_for_quiet(tab)
  expect tab.bounding_boxes(role(:option)) == choices
  Pointer.finger.press(tab, place)
  expect not is_list_open(tab) and is_unsketched(tab)
}
