// What a screen reader is given to announce.
import test_tabs { BrowserTab, open_tab, wait }
import ./helpers/moves { listen, open_guide, place_all, place_and_reveal, wait_for_quiet }
import ./helpers/puzzles { lagoon_13, open_crossing }
import ./helpers/screen { advice, announced }
import ./helpers/sketches { pick }
import ./helpers/speakers { FakeSpeaker }
import ./speaker { Speaker }

with test_tabs, Speaker = FakeSpeaker {}

test "a listen is shown but not announced, and the advice after it is" {
  tab = open_crossing()
  expect announced(tab) == ["Turn your sound on, and listen to the Elder, who sings the original."]
  tab.click("Listen to The Elder")
  expect advice(tab) == "The Elder is singing…" and announced(tab).is_empty()
  wait(1s)
  tab.click("Put Ember at stop 1")
  expect advice(tab) == "The Elder is singing…" and announced(tab).is_empty()
  wait_for_quiet(tab)
  expect announced(tab) == ["2 whales still to place."]
}

test "the reveal's captions are announced" {
  tab = open_crossing()
  place_all(tab, lagoon_13.route)
  tab.click("Listen to The Elder")
  tab.click("Reveal")
  expect announced(tab) == ["Before: the phrase as Ember learned it."]
  tab.click("Play Alba's whole song")
  expect announced(tab) == ["Alba is singing…"]
}

type Meanwhile =
  | nothing
  | place
  | write_note
  | sketch
  | press_another
  | open_guide
  | reveal_elsewhere

fn do_meanwhile(tab: BrowserTab, other: BrowserTab, meanwhile: Meanwhile) {
  match meanwhile {
    :nothing => {}
    :place => tab.click("Put Ember at stop 1")
    :write_note => tab.paste("Notes on Alba", "twice")
    :sketch => pick(tab, "The Elder's phrase 1, moan", "falling cry")
    :press_another => tab.press_in("Listen to Coral", "enter")
    :open_guide => {
      open_guide(tab)
      tab.click("Back to the sea")
    }
    :reveal_elsewhere => { place_and_reveal(other, lagoon_13.route) }
  }
}

// test/announcements.mjs covers the time between the press and the first moan.
test "nothing is announced during a song, whatever is done meanwhile" {
  set_time_limit(120s)
  (tab, other) = (open_crossing(), open_tab("/"))
  meanwhile = Meanwhile.all[each(0..Meanwhile.all.size)]
  tab.click("Listen to The Elder")
  always(
    () => announced(tab).is_empty(),
    () => {
      do_meanwhile(tab, other, meanwhile)
      wait(4s)
    },
  )

  expect advice(tab) == "The Elder is singing…"
  if each(true, false) { tab.click("Hush") } else { wait_for_quiet(tab) }
  expect announced(tab) == [advice(tab)] and advice(tab) != "The Elder is singing…"
}

// A screen reader also speaks when the control that has the focus changes its name or state.
test "the button that was pressed stays as it was until its song ends, even at the last listen" {
  tab = open_crossing(:ice)
  listen(tab, "The Elder")
  for is_last in [false, true] {
    tab.press_in("Listen to Alba", "enter")
    always(
      () => tab.is_focused("Listen to Alba") and tab.is_enabled("Listen to Alba"),
      () => wait(4s),
    )
    wait_for_quiet(tab)
    expect tab.is_disabled("Listen to Alba") == is_last
  }
}

test "a listen that fails is announced, and so is one that can't be saved" {
  tab = open_crossing()
  Speaker.wake.answer_next(:unavailable)
  tab.click("Listen to The Elder")
  expect announced(tab) == [advice(tab)] and advice(tab).starts_with("This browser wouldn't play")
  tab.set_storage_full(true)
  tab.click("Listen to The Elder")
  expect announced(tab) == ["Your changes couldn't be saved on this device. Dismiss"]
}
