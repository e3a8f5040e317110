import test_tabs { css, role, wait }
import ./helpers/moves { open_guide }
import ./helpers/puzzles { open_crossing }
import ./helpers/screen { advice, listens }
import ./helpers/speakers { FakeSpeaker, played }
import ./speaker { Speaker }

with test_tabs, Speaker = FakeSpeaker {}

test "each example is what its words say, and costs no listen" {
  tab = open_crossing()
  open_guide(tab)
  for name in ["A moan is altered", "A phrase is repeated", "A click is dropped", "level hum"] {
    tab.click(name)
    wait(8s)
  }

  expect played() == [
    "The Elder: arch . . .",
    "The Elder: growl . . .",
    "The Elder: arch . . .",
    "The Elder: arch . . . arch . . .",
    "The Elder: arch . . .",
    "The Elder: arch . .",
    "The Elder: hum",
  ]
  tab.click("Back to the sea")
  expect listens(tab)[0] == "6 left"
}

test "the guide explains sketches" {
  tab = open_crossing()
  open_guide(tab)
  expect tab.is_visible("Sketch what you hear")
  expect tab.has_text(css(".guide"), "For the others, set only what changed. A part with a dashed")
}

test "the guide explains pausing" {
  tab = open_crossing()
  open_guide(tab)
  expect tab.has_text(css(".guide"), "press Pause. The whale finishes her phrase, and waits until")
}

test "closing the guide ends its example" {
  tab = open_crossing()
  open_guide(tab)
  tab.click("A moan is altered")
  tab.press("escape")
  wait(8s)
  expect played().size == 1 and tab.count(role(:dialog)) == 0
}

test "the guide says so if the browser makes no sound" {
  tab = open_crossing()
  open_guide(tab)
  Speaker.wake.answer_next(:unavailable)
  tab.click("level hum")
  expect played().is_empty()
  expect tab.texts(css(".guide .warning")) == ["This browser wouldn't play any sound."]
}

test "the guide never cuts short a listen" {
  tab = open_crossing()
  tab.click("Listen to The Elder")
  open_guide(tab)
  tab.press_in("level hum", "enter")
  tab.click("Back to the sea")
  expect played().size == 1 and advice(tab) == "The Elder is singing…"
}
