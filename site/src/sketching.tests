import test_tabs { css, open_blank_tab, open_tab, role, wait }
import ./helpers/moves { place_and_reveal, sail_to }
import ./helpers/puzzles { lagoon_1, lagoon_13 }
import ./helpers/screen { listens, on_chart, records, singers }
import ./helpers/sketches { is_unsketched, pick, sketch_of, sketch_the_elder }
import ./helpers/speakers { FakeSpeaker, played }
import ./speaker { Speaker }

with test_tabs, Speaker = FakeSpeaker {}

const blank = "moan?, ? clicks"

test "a sketch starts with each of the sea's phrases blank, and the Elder's has no twice" {
  (sea, phrases) = each(("lagoon", 3), ("strait", 3), ("deep", 4), ("ice", 4))
  tab = open_tab("/?sea={sea}&song=13")
  names = singers(tab)
  for name in names {
    expect sketch_of(tab, name) == List<Text>.filled(phrases, blank)
  }

  expect tab.count(css(".twice")) == (names.size - 1) * phrases
  expect tab.count(css(".singer:first-child .twice")) == 0
}

test "a part offers the seven moans, or none to three clicks" {
  tab = open_tab(lagoon_13.link)
  tab.click("The Elder's phrase 1, moan")
  expect tab.texts(role(:option)).join(", ")
    == "rising whoop, falling cry, arching wail, dipping call, level hum, high trill, low growl, "
      + "Leave blank"
  tab.press("escape")
  tab.click("Alba's phrase 1, clicks")
  expect tab.texts(role(:option))
    == ["no clicks", "1 click", "2 clicks", "3 clicks", "Follow the Elder"]
}

test "a part follows the Elder's corrections unless it's set, and sketching plays nothing" {
  tab = open_tab(lagoon_13.link)
  sketch_the_elder(tab, [("falling cry", "1 click"), ("high trill", "2 clicks")])
  pick(tab, "Alba's phrase 2, clicks", "2 clicks")
  tab.click("Alba's phrase 2, twice")
  sketch_the_elder(tab, [("low growl", "no clicks"), ("level hum", "3 clicks")])
  expect sketch_of(tab, "The Elder") == ["low growl*, no clicks*", "level hum*, 3 clicks*", blank]
  expect sketch_of(tab, "Alba") == ["low growl, no clicks", "level hum, 2 clicks*, twice*", blank]
  expect tab.attribute("Alba's phrase 2, moan", "aria-description") == "Follows the Elder"
  expect tab.attribute("Alba's phrase 2, clicks", "aria-description") is none

  pick(tab, "Alba's phrase 2, clicks", "Follow the Elder")
  tab.click("Alba's phrase 2, twice")
  expect sketch_of(tab, "Alba") == ["low growl, no clicks", "level hum, 3 clicks", blank]
  expect listens(tab) == ["6 left", "4 left", "4 left", "4 left"]
  expect played().is_empty()
}

test "the keyboard goes from Listen through every part, and sets each" {
  tab = open_tab(lagoon_13.link)
  tab.focus("Listen to Alba")
  for key in [
    "tab", "enter", "home", "down", "enter", "tab", "enter", "home", "enter", "tab", "space",
  ] {
    tab.press(key)
  }

  expect sketch_of(tab, "Alba") == ["falling cry*, no clicks*, twice*", blank, blank]
  tab.press("tab")
  expect tab.is_focused("Alba's phrase 2, moan")
}

test "a sketch lasts through a reload and another sea, and a link asks before replacing it" {
  tab = open_tab(lagoon_13.link)
  pick(tab, "The Elder's phrase 1, moan", "falling cry")
  sketched: List<Text> = ["falling cry*, ? clicks", blank, blank]
  tab.reload()
  expect sketch_of(tab, "The Elder") == sketched
  sail_to(tab, "Kelp Strait")
  expect is_unsketched(tab)
  sail_to(tab, "Lantern Lagoon")
  expect sketch_of(tab, "The Elder") == sketched

  tab.visit(lagoon_1.link)
  tab.click("Keep mine")
  expect sketch_of(tab, "The Elder") == sketched
  tab.visit(lagoon_1.link)
  tab.click("Open it")
  expect is_unsketched(tab)
  tab.visit(lagoon_13.link)
  expect singers(tab) == ["The Elder", "Alba", "Coral", "Ember"]
  expect tab.count(css(".practice")) == 0 and is_unsketched(tab)
}

test "tabs that sketch one phrase at once keep each other's parts" {
  (tab, other, behind) =
    (open_tab(lagoon_13.link), open_tab("/"), open_tab(lagoon_13.link, browser: "behind"))
  other.click("Alba's phrase 1, clicks")
  pick(tab, "Alba's phrase 1, moan", "level hum")
  other.click(role(:option, "1 click"))
  wait(100ms)
  expect [tab, other].all(it => sketch_of(it, "Alba")[0] == "level hum*, 1 click*")

  behind.store(:local, "logbook", tab.stored(:local, "logbook"), is_heard: false)
  behind.click("Alba's phrase 1, twice")
  expect sketch_of(behind, "Alba")[0] == "level hum*, 1 click*, twice*"
}

test "a sketch can't be changed after the reveal, and neither a link nor a new song has it" {
  (tab, behind) = (open_tab(lagoon_13.link), open_tab(lagoon_13.link, browser: "behind"))
  tab.click("Alba's phrase 2, twice")
  place_and_reveal(tab, lagoon_13.route)
  expect tab.count(css(".part")) == 0
  behind.store(:local, "logbook", tab.stored(:local, "logbook"), is_heard: false)
  behind.click("Alba's phrase 1, twice")
  expect behind.stored(:local, "logbook") == tab.stored(:local, "logbook")

  tab.click("Challenge a friend")
  expect (tab.copied() else "").cut('?').1 == "sea=lagoon&song=13"
  tab.click("New song")
  expect is_unsketched(tab)
}

// Song 69 has the same whales, so the box that was pressed is still on the page.
test "a tick in a puzzle that another tab has replaced doesn't stay" {
  (behind, other) = (open_tab(lagoon_13.link), open_tab("/?sea=lagoon&song=69", browser: "other"))
  behind.store(:local, "logbook", other.stored(:local, "logbook"), is_heard: false)
  behind.click("Alba's phrase 1, twice")
  expect sketch_of(behind, "Alba") == [blank, blank, blank]
}

// The page wrote this before it had sketches. The lagoon's song 13 has had a listen, a note and a
// placed whale. The strait's song 13 was solved, and then replaced by song 1.
const old_save: [u8] = embed "golden/save_before_sketches.json"

test "a game from before sketches opens as it was, with nothing sketched" {
  tab = open_blank_tab()
  tab.store(:local, "logbook", old_save.utf8())
  tab.visit("/")
  expect listens(tab) == ["5 left", "4 left", "4 left", "4 left"]
  expect tab.value("Notes on Alba") == "two trills"
  expect on_chart(tab) == ["The Elder at Cradle Bay", "Ember at Glow Reef"]
  expect records(tab) == ["1 of 1 solved"]
  expect is_unsketched(tab) and tab.count(css(".toast")) == 0
  tab.visit("/?sea=strait&song=13")
  expect tab.count(css(".practice")) == 1 and is_unsketched(tab)
}
