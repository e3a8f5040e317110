// Pressing Pause while one of a sketch's lists is open, or has just closed.
import test_tabs { BrowserTab, css, open_tab, role, wait }
import ./helpers {
  Point, Pointer, advice, is_unsketched, middle_of, open_on_a_phone, played, song_77,
}
import ./pausing { TimedSpeaker, hear_out, listens, sung }
import ./speaker { Speaker }

with test_tabs, Speaker = TimedSpeaker {}

const first_moan = "The Elder's phrase 1, moan"

fn is_list_open(tab: BrowserTab) -> Bool { tab.count(role(:option)) > 0 }

fn press(tab: BrowserTab, pointer: Pointer, target: Str) {
  pointer.press(tab, middle_of(tab, target))
}

fn open_list(tab: BrowserTab, pointer: Pointer, part: Str) {
  press(tab, pointer, part)
  expect is_list_open(tab)
}

fn listen_for_a_second(pointer: Pointer) -> BrowserTab {
  tab = if pointer == :finger { open_on_a_phone() } else { open_tab(song_77) }
  tab.click("Listen to The Elder")
  wait(1s)
  tab
}

test "the first press on Pause or Go on works while a list is open, and closes it" {
  pointer = each(Pointer.finger, Pointer.mouse)
  tab = listen_for_a_second(pointer)
  open_list(tab, pointer, first_moan)
  press(tab, pointer, "Pause")
  expect advice(tab) == "The Elder is waiting…" and not is_list_open(tab)
  wait(2s)
  expect sung() == ["The Elder: rise . ."]

  open_list(tab, pointer, first_moan)
  press(tab, pointer, "Go on")
  expect advice(tab) == "The Elder is singing…" and not is_list_open(tab)
  hear_out(tab)
  expect sung() == ["The Elder: rise . .", "The Elder: dip . . arch . fall . ."]
  expect listens(tab)[0] == "3 left" and is_unsketched(tab)
}

test "a press anywhere else only closes a list, and Pause works just afterward" {
  tab = listen_for_a_second(:finger)
  chart = tab.bounding_box(css("#chart"))
  open_list(tab, :finger, first_moan)
  Pointer.finger.press(tab, Point { x: chart.x + 0.7 * chart.width, y: chart.y + 50.0 })
  expect advice(tab) == "The Elder is singing…" and not is_list_open(tab)
  wait(250ms)
  press(tab, :finger, "Pause")
  expect advice(tab) == "The Elder is waiting…"

  wait(1s)
  open_list(tab, :finger, first_moan)
  press(tab, :finger, "Hush")
  expect advice(tab) == "The Elder is waiting…" and not is_list_open(tab)

  wait(1s)
  press(tab, :finger, "Hush")
  open_list(tab, :finger, first_moan)
  press(tab, :finger, "Listen to Alba")
  wait(1s)
  expect not is_list_open(tab) and played().size == 1 and listens(tab)[1] == "2 left"
  expect is_unsketched(tab)
}

test "both halves of a double press on Pause count, though the first closes a list" {
  tab = listen_for_a_second(:mouse)
  open_list(tab, :mouse, first_moan)
  at = middle_of(tab, "Pause")
  tab.point_at(css("html"), at.x, at.y + helpers.scrolled(tab))
  tab.double_click(css("html"))
  hear_out(tab)
  expect sung() == ["The Elder: rise . .", "The Elder: dip . . arch . fall . ."]
}
