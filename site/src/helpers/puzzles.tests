// The puzzles that the page tests play, and the ways to open one.
import json
import test_tabs { BrowserTab, open_blank_tab }
import ../crossing { Seed }
import ../logbook { Logbook }
import ../sea { Sea }

// `route` is the true order of the whales after the Elder.
pub data Puzzle { link: Str, route: List<Str> }

// Most tests play this one. A dot is a click.
//
//     The Elder  fall . trill . . growl . .
//     Ember      fall . trill . growl . .          drops a click
//     Alba       fall . trill . trill . growl . .  repeats a phrase
//     Coral      fall . trill . trill . rise . .   alters a moan
pub const lagoon_13 = Puzzle { link: "/?sea=lagoon&song=13", route: ["Ember", "Alba", "Coral"] }

pub const lagoon_1 = Puzzle { link: "/?sea=lagoon&song=1", route: ["Brine", "Fathom", "Gale"] }

// The Elder sings "hum . arch . rise . fall . .".
pub const ice_13 = Puzzle {
  link: "/?sea=ice&song=13",
  route: ["Brine", "Drift", "Fathom", "Alba", "Ember", "Coral"],
}

// The Elder sings "rise . . dip . . arch . fall . .".
pub const ice_77 = Puzzle {
  link: "/?sea=ice&song=77",
  route: ["Gale", "Alba", "Fathom", "Ember", "Brine", "Coral"],
}

// Opens a saved game in which every sea is on this song. Unless it's told otherwise, that shows
// `lagoon_13`.
pub fn open_crossing(sea: Sea = :lagoon, seed: Seed = 13, browser: Str = "tab") -> BrowserTab {
  var logbook = Logbook(seed)
  logbook.sail_to(sea)
  tab = open_blank_tab(browser: browser)
  tab.store(:local, "logbook", json.encode(logbook))
  tab.visit("/")
  tab
}

pub fn open_ice_77_on_a_phone() -> BrowserTab {
  tab = open_blank_tab()
  tab.add_touch_screen()
  tab.resize(360, 740)
  tab.visit(ice_77.link)
  tab
}
