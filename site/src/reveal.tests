import test_tabs { becomes_true, css, open_tab, wait }
import ./helpers/moves { listen, place_all, place_and_reveal, wait_for_quiet }
import ./helpers/puzzles { ice_13, lagoon_13, open_crossing }
import ./helpers/screen { advice, expect_ice_ribbons_to_line_up, listens, on_chart }
import ./helpers/speakers { FakeSpeaker, played }
import ./speaker { Speaker }

with test_tabs, Speaker = FakeSpeaker {}

fn in_ribbon(row: Int, selector: Str) -> Text { css(".version:nth-child({row}) {selector}") }

test "there's no reveal while a stop is empty, and no picture of a sound before it" {
  tab = open_crossing()
  place_all(tab, ["Ember", "Alba"])
  expect tab.is_disabled("Reveal")
  tab.click("Put Coral at stop 3")
  tab.click("Listen to The Elder")
  wait(1s)
  expect tab.count(css(".mark")) == 0
  tab.click("Reveal")
  expect tab.count(css(".mark")) > 0 and tab.is_focused(css("#verdict"))
}

test "the verdict counts the whales that are at their true stops" {
  (guess, verdict) = each(
    (["Ember", "Alba", "Coral"], "You followed the song all the way"),
    (["Ember", "Coral", "Alba"], "You got 1 of 3 whales right"),
    (["Alba", "Coral", "Ember"], "The song went another way"),
  )
  tab = open_crossing()
  place_and_reveal(tab, guess)
  expect tab.texts(css("#verdict")) == [verdict]
}

test "the reveal gives the true order, each change, and where the player went wrong" {
  tab = open_crossing()
  place_and_reveal(tab, ["Ember", "Coral", "Alba"])
  tab.reload()
  expect tab.texts(css(".version h3")) == ["The Elder", "Ember", "Alba", "Coral"]
  expect tab.texts(css(".guess")) == ["Start", "Stop 1", "Stop 2, not 3", "Stop 3, not 2"]
  expect tab.texts(css(".what p")) == [
    "The Elder sang the original.",
    "Ember dropped a click after the high trill.",
    "Alba repeated the phrase with the high trill.",
    "Coral turned the low growl into a rising whoop.",
  ]
  expect on_chart(tab) == [
    "The Elder at Cradle Bay",
    "Ember at Glow Reef",
    "Alba at Turtle Cay",
    "Coral at Moon Atoll",
  ]
}

test "a change to an arching wail is told with the right article" {
  tab = open_tab("/?sea=lagoon&song=14")
  place_and_reveal(tab, ["Brine", "Gale", "Alba"])
  expect tab.texts(css(".version h3")) == ["The Elder", "Brine", "Gale", "Alba"]
  expect tab.texts(css(".what p")).last() == "Alba turned the level hum into an arching wail."
}

test "each ribbon has its version's moans and clicks, and a band for each change so far" {
  tab = open_crossing()
  place_and_reveal(tab, lagoon_13.route)
  rows = [1, 2, 3, 4]
  expect rows.map(row => tab.count(in_ribbon(row, ".moan"))) == [3, 3, 4, 4]
  expect rows.map(row => tab.count(in_ribbon(row, ".mark:not(.dropped) .click"))) == [5, 4, 5, 5]
  expect rows.map(row => tab.count(in_ribbon(row, ".dropped"))) == [0, 1, 1, 1]
  expect rows.map(row => tab.count(in_ribbon(row, ".band"))) == [0, 1, 2, 3]
  expect [2, 3, 4].map(row => tab.attribute(in_ribbon(row, ".band.new"), "fill"))
    == ["#ffd866", "#ffb38a", "#ff8fa8"]
  expect tab.name_of(in_ribbon(4, ".phrase:nth-child(2)"))
    == "Coral's high trill and 1 click, twice"
}

test "the ribbons line up, on a desk and on a phone" {
  tab = open_crossing()
  place_and_reveal(tab, lagoon_13.route)
  tab.resize(each(1280, 390), 800)
  last_moans = tab.bounding_boxes(css(".phrase:last-child .moan"))
  expect last_moans.size == 4 and last_moans.all(box => box.x.is_near(last_moans[0].x, 2.0))

  // Three whales growl, low and level, and Coral's whoop climbs far above that.
  expect last_moans[3].height > 3.0 * last_moans[2].height
}

test "a ribbon draws higher sounds higher, and every moan as long as the others" {
  tab = open_crossing()
  place_and_reveal(tab, lagoon_13.route)
  [fall, trill, repeat, growl] = tab.bounding_boxes(in_ribbon(3, ".moan")) else panic("four moans")
  expect trill.y + trill.height < growl.y
  expect [trill, repeat, growl].all(box => box.width.is_near(fall.width, 3.0))
}

test "a change keeps its singer's color in later ribbons, and on the chart" {
  tab = open_crossing()
  place_and_reveal(tab, lagoon_13.route)
  (ember, alba, coral) = ("rgb(255, 216, 102)", "rgb(255, 179, 138)", "rgb(255, 143, 168)")
  expect tab.count(in_ribbon(4, ".dropped[style*='{ember}']")) == 1
  expect tab.count(in_ribbon(4, ".phrase:nth-child(2) .mark[style*='{alba}']")) == 2
  expect tab.count(in_ribbon(4, ".phrase:nth-child(3) .mark[style*='{coral}'] .moan")) == 1
  expect tab.count(in_ribbon(4, ".mark[style*='rgb']")) == 4
  for leg, color in [ember, alba, coral] {
    expect tab.count(css(".route path:nth-child({leg + 1})[style*='{color}']")) == 1
  }
}

test "a new song starts afresh" {
  tab = open_crossing()
  listen(tab, "The Elder")
  place_and_reveal(tab, lagoon_13.route)
  tab.click("New song")
  expect listens(tab) == ["6 left", "4 left", "4 left", "4 left"]
  expect on_chart(tab) == ["The Elder at Cradle Bay"] and tab.count(css(".mark")) == 0
}

test "a tab that hasn't yet heard of another's new song doesn't replace it" {
  tab = open_crossing()
  place_and_reveal(tab, lagoon_13.route)
  other = open_crossing(seed: 2, browser: "other")
  listen(other, "The Elder")
  tab.store(:local, "logbook", other.stored(:local, "logbook"), is_heard: false)
  tab.click("New song")
  expect listens(tab) == ["5 left", "4 left", "4 left", "4 left"]
}

test "the reveal plays each change on its own, before and after, and can do so again" {
  tab = open_crossing()
  place_and_reveal(tab, lagoon_13.route)
  wait_for_quiet(tab)
  tour: List<Text> = [
    "Ember: trill . .",
    "Ember: trill .",
    "Alba: trill .",
    "Alba: trill . trill .",
    "Coral: growl . .",
    "Coral: rise . .",
  ]
  expect played() == tour
  tab.click("Every change")
  wait_for_quiet(tab)
  expect played() == tour + tour
}

// A guess at the Long Ice's song 13, in which Ember really comes before Coral.
const last_two_swapped = ["Brine", "Drift", "Fathom", "Alba", "Coral", "Ember"]

test "in the largest sea, the reveal and each Hear button play all six changes" {
  tab = open_crossing(:ice)
  place_and_reveal(tab, last_two_swapped)
  wait_for_quiet(tab)
  tour: List<Text> = [
    "Brine: rise .",
    "Brine: growl .",
    "Drift: hum .",
    "Drift: trill .",
    "Fathom: fall . .",
    "Fathom: fall .",
    "Alba: arch .",
    "Alba: arch",
    "Ember: trill .",
    "Ember: trill . trill .",
    "Coral: arch",
    "Coral: arch arch",
  ]
  expect played() == tour
  for name in ice_13.route {
    tab.click("Hear {name}'s change")
    wait_for_quiet(tab)
  }

  expect played() == tour + tour
}

test "in the largest sea, the reveal tells of every change and draws every phrase" {
  tab = open_crossing(:ice)
  place_and_reveal(tab, last_two_swapped)
  expect tab.texts(css("#verdict")) == ["You got 4 of 6 whales right"]
  expect tab.texts(css(".guess.wrong")) == ["Stop 5, not 6", "Stop 6, not 5"]
  expect tab.texts(css(".what p"))[1..] == [
    "Brine turned the rising whoop into a low growl.",
    "Drift turned the level hum into a high trill.",
    "Fathom dropped a click after the falling cry.",
    "Alba dropped a click after the arching wail.",
    "Ember repeated the phrase with the high trill.",
    "Coral repeated the phrase with the arching wail.",
  ]
  rows = [1, 2, 3, 4, 5, 6, 7]
  expect rows.map(row => tab.count(in_ribbon(row, ".moan"))) == [4, 4, 4, 4, 4, 5, 6]
  expect rows.map(row => tab.count(in_ribbon(row, ".mark:not(.dropped) .click")))
    == [5, 5, 5, 4, 3, 4, 4]
  expect rows.map(row => tab.count(in_ribbon(row, ".band"))) == [0, 1, 2, 3, 4, 5, 6]
}

test "in the largest sea, every phrase lines up with the one above it" {
  tab = open_crossing(:ice)
  place_and_reveal(tab, last_two_swapped)
  tab.resize(each(1280, 390), 800)
  expect_ice_ribbons_to_line_up(tab)
}

test "on a phone, each change's sentence takes two lines at most" {
  tab = open_crossing(:ice)
  place_and_reveal(tab, last_two_swapped)
  tab.resize(each(360, 560), 740)
  sentences = tab.bounding_boxes(css(".what p"))
  one_line = sentences[0].height
  expect sentences.size == 7 and one_line < 20.0
  expect sentences.all(box => box.height < 2.0 * one_line + 1.0)
}

test "a song, a phrase or a change plays when it's pressed, in place of what was playing" {
  tab = open_crossing()
  place_and_reveal(tab, lagoon_13.route)
  tab.click("Play Alba's whole song")
  tab.click("Coral's falling cry and 1 click")
  tab.click("Hear Coral's change")
  wait_for_quiet(tab)
  expect played() == [
    "Ember: trill . .",
    "Alba: fall . trill . trill . growl . .",
    "Coral: fall .",
    "Coral: growl . .",
    "Coral: rise . .",
  ]
}

test "if the browser refuses to play a whole song, the bar says so, and a second press plays it" {
  tab = open_tab(lagoon_13.link)
  place_and_reveal(tab, lagoon_13.route)
  tab.click("Hush")
  before = played().size
  Speaker.wake.answer_next(:unavailable)
  tab.click("Play Alba's whole song")
  expect played().size == before and advice(tab).starts_with("This browser wouldn't play any sound")
  tab.click("Play Alba's whole song")
  expect played()[before..] == ["Alba: fall . trill . trill . growl . ."]
  expect advice(tab) == "Alba is singing…"
}

test "a change lights the phrase in the ribbon above, and then in its singer's" {
  tab = open_crossing()
  place_and_reveal(tab, lagoon_13.route)
  tab.click("Hear Coral's change")
  wait(800ms)
  expect advice(tab) == "Before: the phrase as Coral learned it."
  expect tab.name_of(css(".phrase.playing")) == "Alba's low growl and 2 clicks"
  wait(2200ms)
  expect advice(tab) == "After: Coral turned the low growl into a rising whoop."
  expect tab.name_of(css(".phrase.playing")) == "Coral's rising whoop and 2 clicks"
  expect tab.count(css(".sounding .moan")) == 1
  wait(750ms)
  expect tab.count(css(".sounding .click")) == 1 and tab.count(css(".sounding")) == 1
}

test "a whole song lights its phrases in turn" {
  tab = open_crossing()
  place_and_reveal(tab, lagoon_13.route)
  tab.click("Play Alba's whole song")
  for phrase in 1..=3 {
    expect becomes_true(4s, () => tab.count(in_ribbon(3, ".playing:nth-child({phrase})")) == 1)
  }

  wait_for_quiet(tab)
  expect tab.count(css(".playing")) == 0
}

test "a new song ends the tour of the old one" {
  tab = open_crossing()
  place_and_reveal(tab, lagoon_13.route)
  tab.click("New song")
  wait(30s)
  expect played().size == 1 and tab.is_enabled("Listen to The Elder")
}
