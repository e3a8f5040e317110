// What a player does in a round. sketches.tests has her sketching.
import test_tabs { BrowserTab, becomes_true, css, role }
import ./pointers { Pointer }

// A TimedSpeaker's clock moves only between waits, so one long wait would hold its sound up.
pub fn wait_for_quiet(tab: BrowserTab) {
  for _ in 0..30 {
    if becomes_true(1s, () => not tab.is_visible("Hush")) { break }
  }

  expect not tab.is_visible("Hush")
}

// Hears a whale out, to the end of her song.
pub fn listen(tab: BrowserTab, name: Str) {
  tab.click("Listen to {name}")
  wait_for_quiet(tab)
}

pub fn place_all(tab: BrowserTab, names: [Str]) {
  for index, name in names { tab.click("Put {name} at stop {index + 1}") }
}

// The reveal's changes are still playing when this returns.
pub fn place_and_reveal(tab: BrowserTab, route: [Str], pointer: Pointer = :mouse) {
  place_all(tab, route)
  if pointer == :finger { tab.tap("Reveal") } else { tab.click("Reveal") }
}

pub fn sail_to(tab: BrowserTab, title: Str) { tab.click(css(".title", text: title)) }
pub fn open_guide(tab: BrowserTab) { tab.click(role(:button, "How to play")) }
