// What the page tests share.
import json
import test_tabs { BrowserTab, becomes_true, css, open_blank_tab, role }
import ./crossing { Seed }
import ./logbook { Logbook }
import ./sea { Sea }
import ./song { Sound }
import ./speaker { Speaker }
import ./whale { Whale }

pub data FakeSpeaker { is_working: Bool = true }

pub FakeSpeaker is Speaker {
  fn wake(self) -> Speaker.wake {
    if @is_working { :ready } else { :unavailable }
  }

  fn play(self, _sounds: [Sound], _whale: Whale) {}
  fn hush(self) {}
}

// Unless it's given another, this opens the crossing below, in which a dot is a click.
//
//     The Elder  fall . trill . . growl . .
//     Ember      fall . trill . growl . .          drops a click
//     Alba       fall . trill . trill . growl . .  repeats a phrase
//     Coral      fall . trill . trill . rise . .   alters a moan
pub fn open_crossing(sea: Sea = :lagoon, seed: Seed = 13) -> BrowserTab {
  var logbook = Logbook(seed)
  logbook.sail_to(sea)
  tab = open_blank_tab()
  tab.store(:local, "logbook", json.encode(logbook))
  tab.visit("/")
  tab
}

pub fn wait_for_quiet(tab: BrowserTab) {
  expect becomes_true(90s, () => not tab.is_visible("Stop"))
}

pub fn listen(tab: BrowserTab, name: Str) {
  tab.click("Listen to {name}")
  wait_for_quiet(tab)
}

pub fn advice(tab: BrowserTab) -> Text { tab.texts(css(".prompt p")).join("") }

// All that has been played so far, each as in "Alba: rise . . hum .", where a dot is a click.
pub fn played() -> List<Text> {
  Speaker.play.calls.map(call => "{call.args.whale.title}: {spell(call.args.sounds)}")
}

fn spell(sounds: [Sound]) -> Text {
  sounds.map(sound => if sound is :moan(moan) { "{moan.name}" } else { "." }).join(" ")
}
