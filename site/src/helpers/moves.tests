// What a player does in a round. sketches.tests has her sketching.
import test_tabs { BrowserTab, becomes_true, wait }

pub fn wait_for_quiet(tab: BrowserTab) {
  expect becomes_true(90s, () => not tab.is_visible("Hush"))
}

pub fn listen(tab: BrowserTab, name: Str) {
  tab.click("Listen to {name}")
  wait_for_quiet(tab)
}

// A fake's clock moves only between waits, so one long wait would hold its sound up.
pub fn hear_out(tab: BrowserTab) {
  for _ in 0..30 {
    if not tab.is_visible("Hush") { break }
    wait(1s)
  }

  expect not tab.is_visible("Hush")
}

pub fn place_all(tab: BrowserTab, names: [Str]) {
  for index, name in names { tab.click("Put {name} at stop {index + 1}") }
}
