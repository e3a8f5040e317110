// Reading back what the page shows. sketches.tests reads the sketches.
import test_tabs { BrowserTab, css }
import ../whale { Whale }

pub fn advice(tab: BrowserTab) -> Text { tab.texts(css(".prompt p")).join("") }
pub fn listens(tab: BrowserTab) -> List<Text> { tab.texts(css(".listens")) }

// The words in every live region on the page.
pub fn announced(tab: BrowserTab) -> List<Text> {
  tab.texts(css("[role=status], [role=alert], [role=log], [aria-live], output"))
    .filter(words => not words.is_empty())
}

// The whales on the chart from west to east, by where they're drawn.
pub fn on_chart(tab: BrowserTab) -> List<Text> {
  var drawn = List<(F64, Text)>()
  for whale in Whale.all {
    token = css(".token[aria-label^='{whale.title} at']")
    if tab.count(token) == 0 { continue }
    style = tab.attribute(token, "style") else ""
    left = (style.cut_text("left:").1 else "").cut('%').0.trim().to_float() else panic("no left")
    drawn.push((left, tab.name_of(token)))
  }

  drawn.sorted_by(((left, _)) => left.to_int_clamped()).map(((_, name)) => name)
}

// A whale in the chart, as a target to drag.
pub fn token(name: Str) -> Text { css(".token[aria-label^='{name} at'] .handle") }
