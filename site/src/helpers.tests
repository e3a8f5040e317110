// What the page tests share.
import json
import test_tabs { BrowserTab, becomes_true, css, open_blank_tab, role }
import ./crossing { Seed }
import ./logbook { Logbook }
import ./sea { Sea }
import ./song { Sound }
import ./speaker { Speaker }
import ./whale { Whale }

pub data FakeSpeaker { is_working: Bool = true }

pub FakeSpeaker is Speaker {
  fn wake(self) -> Speaker.wake {
    if @is_working { :ready } else { :unavailable }
  }

  fn play(self, _sounds: [Sound], _whale: Whale) {}
  fn is_sounding(self) -> Bool { false }
  fn time_played(self) -> Duration { 0s }
  fn stop_at(self, _time: Duration) {}
  fn hush(self) {}
}

// Unless it's given another, this opens the crossing below, in which a dot is a click.
//
//     The Elder  fall . trill . . growl . .
//     Ember      fall . trill . growl . .          drops a click
//     Alba       fall . trill . trill . growl . .  repeats a phrase
//     Coral      fall . trill . trill . rise . .   alters a moan
pub fn open_crossing(sea: Sea = :lagoon, seed: Seed = 13, browser: Str = "tab") -> BrowserTab {
  var logbook = Logbook(seed)
  logbook.sail_to(sea)
  tab = open_blank_tab(browser: browser)
  tab.store(:local, "logbook", json.encode(logbook))
  tab.visit("/")
  tab
}

pub const song_77 = "/?sea=ice&song=77"
pub const route_of_song_77 = ["Gale", "Alba", "Fathom", "Ember", "Brine", "Coral"]

pub fn open_on_a_phone() -> BrowserTab {
  tab = open_blank_tab()
  tab.add_touch_screen()
  tab.resize(360, 740)
  tab.visit(song_77)
  tab
}

pub type Pointer = finger | mouse

// A place in the window, whatever is there.
pub data Point { x: F64, y: F64 }

pub fn middle_of(tab: BrowserTab, target: Str) -> Point {
  box = tab.bounding_box(target)
  Point { x: box.x + box.width / 2.0, y: box.y + box.height / 2.0 }
}

// How far down the page is scrolled.
pub fn scrolled(tab: BrowserTab) -> F64 { -tab.bounding_box(css("html")).y }

pub fn Pointer.down(self, tab: BrowserTab, at: Point) {
  if self == :finger {
    return tab.finger_down(css("html"), at.x, at.y + scrolled(tab))
  }

  tab.point_at(css("html"), at.x, at.y + scrolled(tab))
  tab.pointer_down()
}

pub fn Pointer.move_to(self, tab: BrowserTab, to: Point) {
  (x, y) = (to.x, to.y + scrolled(tab))
  if self == :finger { tab.finger_move(css("html"), x, y) } else { tab.point_at(css("html"), x, y) }
}

pub fn Pointer.up(self, tab: BrowserTab) {
  if self == :finger { tab.finger_up() } else { tab.pointer_up() }
}

pub fn Pointer.press(self, tab: BrowserTab, at: Point) {
  @down(tab, at)
  @up(tab)
}

pub fn swipe(tab: BrowserTab, from: Point, right: F64, down: F64) {
  Pointer.finger.down(tab, from)
  Pointer.finger.move_to(tab, Point { x: from.x + right, y: from.y + down })
  Pointer.finger.up(tab)
}

pub fn scroll_page_to(tab: BrowserTab, top: F64) {
  tab.scroll_by(css("html"), 0.0, top - scrolled(tab))
}

pub fn wait_for_quiet(tab: BrowserTab) {
  expect becomes_true(90s, () => not tab.is_visible("Hush"))
}

pub fn listen(tab: BrowserTab, name: Str) {
  tab.click("Listen to {name}")
  wait_for_quiet(tab)
}

pub fn advice(tab: BrowserTab) -> Text { tab.texts(css(".prompt p")).join("") }

// All that has been played so far, each as in "Alba: rise . . hum .", where a dot is a click.
pub fn played() -> List<Text> {
  Speaker.play.calls.map(call => "{call.args.whale.title}: {spell(call.args.sounds)}")
}

pub fn spell(sounds: [Sound]) -> Text {
  sounds.map(sound => if sound is :moan(moan) { "{moan.name}" } else { "." }).join(" ")
}

pub fn place_all(tab: BrowserTab, names: [Str]) {
  for index, name in names { tab.click("Put {name} at stop {index + 1}") }
}

// Picks a moan or a count of clicks, as in `pick(tab, "Alba's phrase 2, clicks", "1 click")`.
pub fn pick(tab: BrowserTab, part: Str, choice: Str) {
  tab.click(part)
  tab.click(role(:option, choice))
}

pub fn sketch_the_elder(tab: BrowserTab, phrases: [(Str, Str)]) {
  for index, (moan, clicks) in phrases {
    pick(tab, "The Elder's phrase {index + 1}, moan", moan)
    pick(tab, "The Elder's phrase {index + 1}, clicks", clicks)
  }
}

// These are the right sketches for the lagoon's song 13, if `first` is Ember and `second` is Alba.
pub fn sketch_song_13(tab: BrowserTab, first: Str = "Ember", second: Str = "Alba") {
  sketch_the_elder(tab, elder_of_song_13)
  for name in [first, second, "Coral"] { pick(tab, "{name}'s phrase 2, clicks", "1 click") }
  for name in [second, "Coral"] { tab.click("{name}'s phrase 2, twice") }
  pick(tab, "Coral's phrase 3, moan", "rising whoop")
}

pub const elder_of_song_13: List<(Str, Str)> = [
  ("falling cry", "1 click"), ("high trill", "2 clicks"), ("low growl", "2 clicks"),
]

// The count of changes on each of these whales' cards, or "" if it has none.
pub fn counts(tab: BrowserTab, names: [Str]) -> List<Text> {
  names.map(name => tab.texts(css("[aria-label='Sketch of {name}'] .changes")).join(""))
}

pub fn route_lines(tab: BrowserTab) -> List<Text> { tab.texts(css(".route-check li")) }

// What a whale's card says of each phrase, as in "high trill, 1 click*, twice*". A star marks a
// part that's drawn as set.
pub fn sketch_of(tab: BrowserTab, name: Str) -> List<Text> {
  List.filled_by(tab.count(css("[aria-label='Sketch of {name}'] .parts")), index => {
    phrase = "{name}'s phrase {index + 1}"
    var parts = ["moan", "clicks"].map(part => {
      star = if tab.count(css(`.set[aria-label="` + "{phrase}, {part}" + `"]`)) == 1 {
        "*"
      } else {
        ""
      }

      tab.texts("{phrase}, {part}").join("") + star
    })

    if name != "The Elder" and tab.is_checked("{phrase}, twice") { parts.push("twice*") }
    parts.join(", ")
  })
}

pub fn is_unsketched(tab: BrowserTab) -> Bool {
  tab.count(css(".sketch .part")) > 0 and tab.count(css(".sketch .set")) == 0
}

// The words in every live region on the page.
pub fn announced(tab: BrowserTab) -> List<Text> {
  tab.texts(css("[role=status], [role=alert], [role=log], [aria-live], output"))
    .filter(words => not words.is_empty())
}

// The whales on the chart from west to east, by where they're drawn.
pub fn on_chart(tab: BrowserTab) -> List<Text> {
  var drawn = List<(F64, Text)>()
  for whale in Whale.all {
    token = css(".token[aria-label^='{whale.title} at']")
    if tab.count(token) == 0 { continue }
    style = tab.attribute(token, "style") else ""
    left = (style.cut_text("left:").1 else "").cut('%').0.trim().to_float() else panic("no left")
    drawn.push((left, tab.name_of(token)))
  }

  drawn.sorted_by(((left, _)) => left.to_int_clamped()).map(((_, name)) => name)
}
