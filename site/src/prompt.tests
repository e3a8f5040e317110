// What a screen reader is given to announce.
import test_tabs { BrowserTab, css, open_tab, wait }
import ./helpers { FakeSpeaker, advice, listen, open_crossing, place_all, wait_for_quiet }
import ./speaker { Speaker }

with test_tabs, Speaker = FakeSpeaker {}

// The words in every live region on the page.
fn announced(tab: BrowserTab) -> List<Text> {
  tab.texts(css("[role=status], [role=alert], [role=log], [aria-live], output"))
    .filter(words => not words.is_empty())
}

test "a listen is shown but not announced, and the advice after it is" {
  tab = open_crossing()
  expect announced(tab) == ["Turn your sound on, and listen to the Elder, who sings the original."]
  tab.click("Listen to The Elder")
  expect advice(tab) == "The Elder is singing…" and announced(tab).is_empty()
  wait(1s)
  tab.click("Put Ember at stop 1")
  expect advice(tab) == "The Elder is singing…" and announced(tab).is_empty()
  wait_for_quiet(tab)
  expect announced(tab) == ["2 whales still to place."]
}

test "the reveal's captions are announced" {
  tab = open_crossing()
  place_all(tab, ["Ember", "Alba", "Coral"])
  tab.click("Listen to The Elder")
  tab.click("Reveal")
  expect announced(tab) == ["Before: the phrase as Ember learned it."]
  tab.click("Play Alba's whole song")
  expect announced(tab) == ["Alba is singing…"]
}
