// Every move that a tab can make while it hasn't yet heard what another has saved.
import json
import test_tabs { BrowserTab, open_blank_tab, wait }
import ./helpers/speakers { FakeSpeaker, played }
import ./speaker { Speaker }

with test_tabs, Speaker = FakeSpeaker {}

type Move = listen | place | take_off_route | write_note | sketch | reveal_it

fn make(tab: BrowserTab, move: Move) {
  match move {
    :listen => tab.click("Listen to The Elder")
    :place => tab.click("Put Coral at stop 1")
    :take_off_route => tab.click("Put Coral at stop 2")
    :write_note => tab.paste("Notes on Coral", "two trills")
    :sketch => tab.click("Coral's phrase 2, twice")
    :reveal_it => tab.click("Reveal")
  }

  wait(1s)
}

// Coral is at stop 2 of each of these puzzles, so every move would change any of them.
fn ready_to_reveal(lagoon_seed: Seed, showing: Sea) -> Text {
  var book = Logbook(13)
  book.begin(lagoon_seed)
  for sea in [Sea.lagoon, Sea.strait] {
    book.sail_to(sea)
    for index, whale in book.voyage(sea).round.singers() { book.place(whale, index + 1) }
    book.place(:coral, 2)
  }

  book.sail_to(showing)
  json.encode(book)
}

fn open_lagoon(browser: Str) -> BrowserTab {
  tab = open_blank_tab(browser: browser)
  tab.store(:local, "logbook", ready_to_reveal(13, :lagoon))
  tab.visit("/")
  tab
}

test "a move is made in the sea that its tab shows, wherever another tab has gone" {
  move = Move.all[each(0..Move.all.size)]
  (alone, behind) = (open_lagoon("alone"), open_lagoon("behind"))
  behind.store(:local, "logbook", ready_to_reveal(13, :strait), is_heard: false)
  make(alone, move)
  sung = played()
  make(behind, move)
  expect alone.stored(:local, "logbook") != ready_to_reveal(13, :lagoon)
  expect behind.stored(:local, "logbook") == alone.stored(:local, "logbook")
  expect behind.screen() == alone.screen() and played() == sung + sung
}

test "a move in a puzzle that another tab has replaced changes nothing" {
  move = Move.all[each(0..Move.all.size)]
  behind = open_lagoon("behind")
  behind.store(:local, "logbook", ready_to_reveal(69, :lagoon), is_heard: false)
  make(behind, move)
  expect behind.stored(:local, "logbook") == ready_to_reveal(69, :lagoon)
  expect played().is_empty()
}
