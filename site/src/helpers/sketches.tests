// Filling in the sketches, and reading back what they show.
import test_tabs { BrowserTab, css, role }

// Picks a moan or a count of clicks, as in `pick(tab, "Alba's phrase 2, clicks", "1 click")`.
pub fn pick(tab: BrowserTab, part: Str, choice: Str) {
  tab.click(part)
  tab.click(role(:option, choice))
}

pub fn sketch_the_elder(tab: BrowserTab, phrases: [(Str, Str)]) {
  for index, (moan, clicks) in phrases {
    pick(tab, "The Elder's phrase {index + 1}, moan", moan)
    pick(tab, "The Elder's phrase {index + 1}, clicks", clicks)
  }
}

// These are the right sketches for the lagoon's song 13, if `first` is Ember and `second` is Alba.
pub fn sketch_lagoon_13(tab: BrowserTab, first: Str = "Ember", second: Str = "Alba") {
  sketch_the_elder(tab, elder_of_lagoon_13)
  for name in [first, second, "Coral"] { pick(tab, "{name}'s phrase 2, clicks", "1 click") }
  for name in [second, "Coral"] { tab.click("{name}'s phrase 2, twice") }
  pick(tab, "Coral's phrase 3, moan", "rising whoop")
}

pub const elder_of_lagoon_13: List<(Str, Str)> = [
  ("falling cry", "1 click"), ("high trill", "2 clicks"), ("low growl", "2 clicks"),
]

// The count of changes on each of these whales' cards, or "" if it has none.
pub fn counts(tab: BrowserTab, names: [Str]) -> List<Text> {
  names.map(name => tab.texts(css("[aria-label='Sketch of {name}'] .changes")).join(""))
}

pub fn route_lines(tab: BrowserTab) -> List<Text> { tab.texts(css(".route-check li")) }

// What a whale's card says of each phrase, as in "high trill, 1 click*, twice*". A star marks a
// part that's drawn as set.
pub fn sketch_of(tab: BrowserTab, name: Str) -> List<Text> {
  List.filled_by(tab.count(css("[aria-label='Sketch of {name}'] .parts")), index => {
    phrase = "{name}'s phrase {index + 1}"
    var parts = ["moan", "clicks"].map(part => {
      star = if tab.count(css(`.set[aria-label="` + "{phrase}, {part}" + `"]`)) == 1 {
        "*"
      } else {
        ""
      }

      tab.texts("{phrase}, {part}").join("") + star
    })

    if name != "The Elder" and tab.is_checked("{phrase}, twice") { parts.push("twice*") }
    parts.join(", ")
  })
}

pub fn is_unsketched(tab: BrowserTab) -> Bool {
  tab.count(css(".sketch .part")) > 0 and tab.count(css(".sketch .set")) == 0
}

// A whale's whole sketch, as a target.
pub fn sketch_on_card(name: Str) -> Text { css("[aria-label='Sketch of {name}']") }
