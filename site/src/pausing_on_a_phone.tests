// How Pause and a whale that waits fit a small screen.
import test_tabs { css, wait }
import ./helpers/moves { listen, wait_for_quiet }
import ./helpers/puzzles { open_ice_77_on_a_phone }
import ./helpers/screen { advice, is_in_sight, listens }
import ./helpers/sketches { sketch_on_card }
import ./helpers/speakers { FakeSpeaker, played }
import ./speaker { Speaker }

with test_tabs, Speaker = FakeSpeaker {}

// Coral's level hum has its click until 4.9 seconds, and her trill begins at 5.3.
test "the last listen can be paused, with the bar's buttons and the whole sketch in sight" {
  set_time_limit(120s)
  tab = open_ice_77_on_a_phone()
  for name in ["The Elder", "Coral"] { listen(tab, name) }
  reveal_box = tab.bounding_box("Reveal")
  tab.tap("Listen to Coral")
  wait(5100ms)
  singing = tab.bounding_boxes(css(".prompt, .prompt button, .part"))
  Speaker.time_played.answer_next(5100ms)
  tab.tap("Pause")
  wait(1m)
  expect advice(tab) == "Coral is waiting…" and listens(tab)[3] == "0 left"
  expect tab.bounding_boxes(css(".prompt, .prompt button, .part")) == singing
  expect is_in_sight(tab, sketch_on_card("Coral"))
    and not tab.overflows_horizontally(css("html, .prompt"))
  boxes = [css(".prompt p"), "Go on", "Hush", "Reveal"].map(target => tab.bounding_box(target))
  expect boxes.all(
    box => box.x >= 0.0 and box.x + box.width <= 360.0 and box.y + box.height <= 740.0
  )
  expect every at in 1..4 { boxes[at - 1].x + boxes[at - 1].width <= boxes[at].x }
  expect boxes[1..].all(box => box.width >= 44.0 and box.height >= 44.0)
  expect (boxes[3].x, boxes[3].width) == (reveal_box.x, reveal_box.width)
  tab.tap("Go on")
  wait_for_quiet(tab)
  expect played()[3..] == ["Coral: trill fall . . fall . ."]
}

test "a whale that waits has no rings, and the keyboard reaches Pause without moving her sketch" {
  tab = open_ice_77_on_a_phone()
  tab.tap("Listen to The Elder")
  wait(1s)
  expect tab.count(css(".ring")) > 0
  elder = sketch_on_card("The Elder")
  before = tab.bounding_box(elder)
  tab.press_in("Pause", "enter")
  expect advice(tab) == "The Elder is waiting…" and tab.count(css(".ring")) == 0
  expect tab.bounding_box(elder) == before and is_in_sight(tab, elder)
}
