import test_tabs { css, open_tab, wait }
import ./helpers { advice, open_crossing }

with test_tabs

test "a first visit offers a crossing of the lagoon" {
  tab = open_tab("/")
  expect tab.texts(css(".listens")) == ["6 left", "4 left", "4 left", "4 left"]
  expect advice(tab) == "Turn your sound on, and listen to the Elder, who sings the original."
}

test "the browser's own audio plays a song, and stops it" {
  tab = open_crossing()
  tab.click("Listen to The Elder")
  wait(1s)
  expect advice(tab) == "The Elder is singing…"
  tab.click("Hush")
  tab.click("Listen to Alba")
  wait(1s)
  expect advice(tab) == "Alba is singing…"
}
