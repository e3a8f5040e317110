// What the player is told when her saved game can't be read.
import test_tabs { BrowserTab, css, open_tab, wait }
import ./helpers/moves { listen, place_and_reveal, sail_to }
import ./helpers/puzzles { lagoon_1, lagoon_13 }
import ./helpers/screen { listens }
import ./helpers/speakers { FakeSpeaker }
import ./speaker { Speaker }

with test_tabs, Speaker = FakeSpeaker {}

fn messages(tab: BrowserTab) -> Int {
  tab.count(css(".toast"), showing: "Your saved game couldn't be read, so this is a new one.")
}

// Opens a game that has a record to lose, and returns the text that it saved too.
fn open_game_with_a_record() -> (BrowserTab, Text) {
  tab = open_tab(lagoon_13.link)
  place_and_reveal(tab, lagoon_13.route)
  tab.click("Hush")
  (tab, tab.stored(:local, "logbook") else panic("a reveal is saved"))
}

test "a save that was cut short brings a message, which stays until it's dismissed" {
  (tab, saved) = open_game_with_a_record()
  cut = saved.first_bytes(saved.size - 20)
  tab.store(:local, "logbook", cut, is_heard: false)
  tab.reload()
  expect messages(tab) == 1
  wait(1m)
  expect messages(tab) == 1

  tab.click("Dismiss")
  listen(tab, "The Elder")
  expect messages(tab) == 0
  tab.reload()
  expect messages(tab) == 0 and listens(tab)[0] == "5 left"
  expect tab.stored(:local, "logbook.unread") == cut
}

test "a first visit, and a save that can be read, bring no message" {
  tab = open_tab("/")
  expect messages(tab) == 0
  listen(tab, "The Elder")
  tab.reload()
  expect messages(tab) == 0
}

// The first three open the page. The last three are in a tab that hasn't heard of the damage, and
// finds it only as it saves.
type Meeting = reload | link | other_tab_then_reload | other_tab | move | change_of_sea | new_song

fn meet_damage(tab: BrowserTab, damaged: Str, meeting: Meeting) {
  if meeting == :move { tab.click("New song") }
  tab.store(:local, "logbook", damaged, is_heard: meeting is :other_tab | :other_tab_then_reload)
  match meeting {
    :reload | :other_tab_then_reload => tab.reload()
    :link => tab.visit(lagoon_1.link)
    :other_tab => wait(100ms)
    :move => tab.paste("Notes on The Elder", "fall 1")
    :change_of_sea => sail_to(tab, "Kelp Strait")
    :new_song => tab.click("New song")
  }
}

test "however a save is damaged and found, the player keeps her game or is told that it has gone" {
  set_time_limit(120s)
  (tab, saved) = open_game_with_a_record()
  damaged: Text = each(
    "",
    "null",
    saved[..saved.size - 1],
    saved.replace(`"solved":1`, `"solved":2`),
    `{"sea":"ice","voyages":[]}`,
  )
  meeting = Meeting.all[each(0..Meeting.all.size)]
  meet_damage(tab, damaged, meeting)
  is_lost = meeting is :reload | :link | :other_tab_then_reload
  (record_count, told) = if is_lost { (0, 1) } else { (1, 0) }
  expect tab.count(css(".record")) == record_count and messages(tab) == told
  if is_lost {
    expect listens(tab) == ["6 left", "4 left", "4 left", "4 left"]
  }

  sail_to(tab, "The Open Deep")
  listen(tab, "The Elder")
  wait(1m)
  expect messages(tab) == told and tab.stored(:local, "logbook.unread") == damaged
  tab.reload()
  expect tab.count(css(".record")) == record_count and messages(tab) == 0
}

test "the message stays dismissed while the new game can't be saved" {
  (tab, _) = open_game_with_a_record()
  meet_damage(tab, "cut", :reload)
  tab.set_storage_full(true)
  tab.click("Dismiss")
  for _ in 0..2 { listen(tab, "The Elder") }
  expect messages(tab) == 0 and listens(tab)[0] == "4 left"
}

test "a second damaged save brings the message again" {
  (tab, _) = open_game_with_a_record()
  meet_damage(tab, "cut", :reload)
  tab.click("Dismiss")
  listen(tab, "The Elder")
  meet_damage(tab, "cut again", :reload)
  expect messages(tab) == 1
}
