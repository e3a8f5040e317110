// What the player is told when her saved game can't be read.
import test_tabs { BrowserTab, css, open_tab, wait }
import ./helpers { FakeSpeaker, listen, place_all }
import ./speaker { Speaker }

with test_tabs, Speaker = FakeSpeaker {}

fn messages(tab: BrowserTab) -> Int {
  tab.count(css(".toast"), showing: "Your saved game couldn't be read, so this is a new one.")
}

// Returns a tab that has solved a song, and the text that it saved.
fn solved() -> (BrowserTab, Text) {
  tab = open_tab("/?sea=lagoon&song=13")
  place_all(tab, ["Ember", "Alba", "Coral"])
  tab.click("Reveal")
  tab.click("Hush")
  (tab, tab.stored(:local, "logbook") else panic("a reveal is saved"))
}

test "a save that was cut short brings a message, which stays until it's dismissed" {
  (tab, saved) = solved()
  cut = saved.first_bytes(saved.size - 20)
  tab.store(:local, "logbook", cut, is_heard: false)
  tab.reload()
  expect messages(tab) == 1
  wait(1m)
  expect messages(tab) == 1

  tab.click("Dismiss")
  listen(tab, "The Elder")
  expect messages(tab) == 0
  tab.reload()
  expect messages(tab) == 0 and tab.texts(css(".listens"))[0] == "5 left"
  expect tab.stored(:local, "logbook.unread") == cut
}

test "a first visit, and a save that can be read, bring no message" {
  tab = open_tab("/")
  expect messages(tab) == 0
  listen(tab, "The Elder")
  tab.reload()
  expect messages(tab) == 0
}
