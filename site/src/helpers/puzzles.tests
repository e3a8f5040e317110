// The puzzles that the page tests play, and the ways to open one.
import json
import test_tabs { BrowserTab, open_blank_tab }
import ../crossing { Seed }
import ../logbook { Logbook }
import ../sea { Sea }

// Unless it's given another, this opens the crossing below, in which a dot is a click.
//
//     The Elder  fall . trill . . growl . .
//     Ember      fall . trill . growl . .          drops a click
//     Alba       fall . trill . trill . growl . .  repeats a phrase
//     Coral      fall . trill . trill . rise . .   alters a moan
pub fn open_crossing(sea: Sea = :lagoon, seed: Seed = 13, browser: Str = "tab") -> BrowserTab {
  var logbook = Logbook(seed)
  logbook.sail_to(sea)
  tab = open_blank_tab(browser: browser)
  tab.store(:local, "logbook", json.encode(logbook))
  tab.visit("/")
  tab
}

pub const song_77 = "/?sea=ice&song=77"
pub const route_of_song_77 = ["Gale", "Alba", "Fathom", "Ember", "Brine", "Coral"]

pub fn open_on_a_phone() -> BrowserTab {
  tab = open_blank_tab()
  tab.add_touch_screen()
  tab.resize(360, 740)
  tab.visit(song_77)
  tab
}
