// What the reveal says of each sketch.
import test_tabs { BrowserTab, css, open_tab, wait }
import ./helpers/moves { place_all, place_and_reveal, wait_for_quiet }
import ./helpers/puzzles { ice_77, lagoon_13 }
import ./helpers/screen { advice, expect_ice_ribbons_to_line_up }
import ./helpers/sketches {
  counts, elder_of_lagoon_13, pick, route_lines, sketch_lagoon_13, sketch_the_elder,
}
import ./helpers/speakers { FakeSpeaker, played }
import ./speaker { Speaker }

with test_tabs, Speaker = FakeSpeaker {}

const all_right = "You heard every phrase right."

// All that the rows of the Elder, Ember, Alba and Coral say of their sketches.
fn rows(tab: BrowserTab) -> List<Text> {
  [1, 2, 3, 4].map(row => tab.texts(css(".version:nth-child({row}) .hearing p")).join(" | "))
}

test "right sketches are said to be right, in every row" {
  tab = open_tab(lagoon_13.link)
  sketch_lagoon_13(tab)
  place_and_reveal(tab, lagoon_13.route)
  expect rows(tab) == List<Text>.filled(4, all_right) and tab.count(css(".hearing button")) == 0
}

test "sketches that fit a wrong route are corrected, and a button plays both phrases" {
  tab = open_tab(lagoon_13.link)
  sketch_lagoon_13(tab, first: "Alba", second: "Ember")
  place_all(tab, ["Alba", "Ember", "Coral"])
  expect route_lines(tab) == ["Your sketches fit this route."]
  tab.click("Reveal")
  for _ in 0..2 {
    expect tab.texts(css("#verdict")) == ["You got 1 of 3 whales right"]
    expect rows(tab) == [
      all_right,
      "Phrase 2: you heard high trill and 1 click, twice. It was high trill and 1 click.",
      "Phrase 2: you heard high trill and 1 click. It was high trill and 1 click, twice.",
      all_right,
    ]
    before = played().size
    tab.click("Compare Ember's phrase 2")
    wait(1s)
    expect advice(tab) == "You heard high trill and 1 click, twice."
    expect tab.count(css(".playing")) == 0
    wait(3s)
    expect advice(tab) == "It was high trill and 1 click."
    expect tab.name_of(css(".phrase.playing")) == "Ember's high trill and 1 click"
    wait_for_quiet(tab)
    expect played()[before..] == ["Ember: trill . trill .", "Ember: trill ."]
    tab.reload()
  }
}

test "a part that follows the Elder's counts, but an unsketched whale gets nothing" {
  tab = open_tab(lagoon_13.link)
  sketch_the_elder(tab, elder_of_lagoon_13)
  pick(tab, "Alba's phrase 2, clicks", "1 click")
  for name in ["Alba", "Ember", "Coral", "Coral"] { tab.click("{name}'s phrase 2, twice") }
  place_and_reveal(tab, lagoon_13.route)
  expect rows(tab) == [
    all_right,
    "Phrase 2: you heard high trill and 2 clicks, twice. It was high trill and 1 click.",
    all_right,
    "",
  ]
}

test "a phrase with a blank moan or blank clicks is skipped" {
  tab = open_tab(lagoon_13.link)
  sketch_the_elder(tab, [("rising whoop", "1 click")])
  pick(tab, "The Elder's phrase 2, moan", "level hum")
  pick(tab, "Ember's phrase 2, clicks", "no clicks")
  place_all(tab, lagoon_13.route)
  expect counts(tab, lagoon_13.route) == ["", "", ""] and route_lines(tab).is_empty()
  tab.click("Reveal")
  first = "Phrase 1: you heard rising whoop and 1 click. It was falling cry and 1 click."
  second = "Phrase 2: you heard level hum and no clicks. It was high trill and 1 click."
  expect rows(tab) == [first, "{first} | {second}", "", ""]

  tab.click("Compare Ember's phrase 2")
  wait_for_quiet(tab)
  expect played()[1..] == ["Ember: hum", "Ember: trill ."]
}

test "a sketch that's right as far as it goes is neither corrected nor praised" {
  tab = open_tab(lagoon_13.link)
  sketch_the_elder(tab, elder_of_lagoon_13[..2])
  pick(tab, "The Elder's phrase 3, clicks", "3 clicks")
  place_and_reveal(tab, lagoon_13.route)
  expect rows(tab) == ["", "", "", ""]
}

test "with every phrase of the largest sea wrong, all are listed and the ribbons still line up" {
  set_time_limit(120s)
  tab = open_tab(ice_77.link)
  tab.resize(each(360, 1280), 740)
  sketch_the_elder(tab, List.filled(4, ("arching wail", "3 clicks")))
  for name in ice_77.route { tab.click("{name}'s phrase 3, twice") }
  place_and_reveal(tab, ice_77.route)
  expect tab.count(css(".hearing button")) == 28
  expect not tab.overflows_horizontally(css("html, .reveal, .version, .hearing"))
  expect_ice_ribbons_to_line_up(tab)
}

test "in the last sea, one phrase that's sketched alone is corrected, and no sea comes next" {
  tab = open_tab(ice_77.link)
  pick(tab, "Alba's phrase 4, moan", "low growl")
  pick(tab, "Alba's phrase 4, clicks", "3 clicks")
  place_and_reveal(tab, ice_77.route)
  tab.click("Hush")
  expect tab.texts(css(".hearing p"))
    == ["Phrase 4: you heard low growl and 3 clicks. It was falling cry and 2 clicks, twice."]
  before = played().size
  tab.click("Compare Alba's phrase 4")
  wait_for_quiet(tab)
  expect played()[before..] == ["Alba: growl . . .", "Alba: fall . . fall . ."]
  expect tab.texts(css("#verdict")) == ["You followed the song all the way"]
  expect tab.texts(css(".next button")) == ["Challenge a friend", "New song"]
}
