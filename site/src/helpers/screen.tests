// Reading back what the page shows. sketches.tests reads the sketches.
import test_tabs { BrowserTab, css }
import ../whale { Whale }

// The bottom bar's words, and its buttons.
pub fn advice(tab: BrowserTab) -> Text { tab.texts(css(".prompt p")).join("") }
pub fn buttons(tab: BrowserTab) -> List<Text> { tab.texts(css(".prompt button")) }

// The name on each card, and the listens that it has left, as in "4 left". The Elder's is first.
pub fn singers(tab: BrowserTab) -> List<Text> { tab.texts(css(".singer h2")) }
pub fn listens(tab: BrowserTab) -> List<Text> { tab.texts(css(".listens")) }

// The record of each sea that has one, as in "1 of 2 solved".
pub fn records(tab: BrowserTab) -> List<Text> { tab.texts(css(".record")) }

// The words in every live region on the page.
pub fn announced(tab: BrowserTab) -> List<Text> {
  tab.texts(css("[role=status], [role=alert], [role=log], [aria-live], output"))
    .filter(words => not words.is_empty())
}

// The whales on the chart from west to east, by where they're drawn.
pub fn on_chart(tab: BrowserTab) -> List<Text> {
  var drawn = List<(F64, Text)>()
  for whale in Whale.all {
    token = css(".token[aria-label^='{whale.title} at']")
    if tab.count(token) == 0 { continue }
    style = tab.attribute(token, "style") else ""
    left = (style.cut_text("left:").1 else "").cut('%').0.trim().to_float() else panic("no left")
    drawn.push((left, tab.name_of(token)))
  }

  drawn.sorted_by(((left, _)) => left.to_int_clamped()).map(((_, name)) => name)
}

// A whale in the chart, as a target to drag.
pub fn token(name: Str) -> Text { css(".token[aria-label^='{name} at'] .handle") }

// Whether all of it is between the top of the window and the bottom bar.
pub fn is_in_sight(tab: BrowserTab, target: Str) -> Bool {
  box = tab.bounding_box(target)
  box.y >= 0.0 and box.y + box.height <= tab.bounding_box(css(".prompt")).y
}

// At the Long Ice's reveal, each of the four phrases begins at the same place in all seven ribbons.
pub fn expect_ice_ribbons_to_line_up(tab: BrowserTab) {
  for phrase in 1..=4 {
    moans = tab.bounding_boxes(css(".phrase:nth-child({phrase}) .mark:first-of-type .moan"))
    expect moans.size == 7 and moans.all(box => box.x.is_near(moans[0].x, 2.0))
  }
}
