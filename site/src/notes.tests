// The player's notes, as the reveal shows them.
import test_tabs { BrowserTab, becomes_true, css, open_tab }
import ./helpers/moves { place_and_reveal }
import ./helpers/puzzles { ice_77, lagoon_13, open_crossing }
import ./helpers/screen { expect_ice_ribbons_to_line_up, is_in_sight, singers }
import ./helpers/speakers { FakeSpeaker }
import ./speaker { Speaker }

with test_tabs, Speaker = FakeSpeaker {}

// The words of the note in each of the lagoon's rows, with its heading.
fn notes(tab: BrowserTab) -> List<Text> {
  [1, 2, 3, 4].map(row => tab.texts(css(".version:nth-child({row}) .note > *")).join(": "))
}

test "each note is in its whale's row, as it was written, until the next song" {
  tab = open_crossing()
  tab.paste("Notes on The Elder", "fall 1\ntrill 2")
  tab.type("Notes on Alba", "<b>twice</b>")
  tab.type("Notes on Coral", "   ")
  place_and_reveal(tab, lagoon_13.route)
  for _ in 0..2 {
    expect notes(tab) == ["Your note: fall 1 trill 2", "", "Your note: <b>twice</b>", ""]
    expect tab.count(css("h4", text: "Your note")) == 2
    expect tab.count(css("textarea, input, [contenteditable]")) == 0
    [two_lines, one_line] = tab.bounding_boxes(css(".note p")) else panic("two notes")
    expect two_lines.height.is_near(2.0 * one_line.height, 1.0)
    tab.reload()
  }

  tab.click("New song")
  expect singers(tab).map(name => tab.value("Notes on {name}")) == ["", "", "", ""]
}

test "a note that's only white space shows nothing" {
  tab = open_crossing()
  tab.type("Notes on Ember", "0")
  tab.paste("Notes on Alba", each("\n\n", " \t ", "\u{a0}\u{3000}"))
  place_and_reveal(tab, lagoon_13.route)
  expect notes(tab) == ["", "Your note: 0", "", ""]
}

test "a friend's link carries no notes" {
  tab = open_crossing()
  tab.type("Notes on Alba", "twice")
  place_and_reveal(tab, lagoon_13.route)
  tab.click("Challenge a friend")
  expect (tab.copied() else "").cut('?').1 == "sea=lagoon&song=13"
}

test "a tab that hasn't yet heard of the reveal can't change a note" {
  (behind, other) = (open_crossing(), open_crossing(browser: "other"))
  other.type("Notes on Alba", "twice")
  place_and_reveal(other, lagoon_13.route)
  behind.store(:local, "logbook", other.stored(:local, "logbook"), is_heard: false)
  behind.paste("Notes on Alba", "once")
  expect notes(behind) == ["", "", "Your note: twice", ""]
}

fn open_ice_77_with_notes(note: Str, width: Int) -> BrowserTab {
  tab = open_tab(ice_77.link)
  tab.resize(width, 800)
  for name in singers(tab) { tab.paste("Notes on {name}", note) }
  tab
}

test "the longest notes are shown whole, and the ribbons still line up" {
  set_time_limit(120s)
  note = "W".repeat(200)
  tab = open_ice_77_with_notes(note, each(360, 1280))
  place_and_reveal(tab, ice_77.route)
  expect tab.texts(css(".note p")) == List<Text>.filled(7, note)
  expect not tab.overflows_horizontally(css("html, .reveal, .version, .note, .note p"))

  rows = tab.bounding_boxes(css(".version"))
  ribbons = tab.bounding_boxes(css(".ribbon"))
  for stop, words in tab.bounding_boxes(css(".note p")) {
    (row, ribbon) = (rows[stop], ribbons[stop])
    expect words.y >= ribbon.y + ribbon.height and words.y + words.height <= row.y + row.height
    expect ribbon.height.is_near(ribbons[0].height, 1.0)
  }

  expect_ice_ribbons_to_line_up(tab)
}

test "the tour keeps the phrase that's playing in sight, however tall the notes are" {
  set_time_limit(120s)
  tab = open_ice_77_with_notes("click\n".repeat(each(3, 33)), each(360, 1280))
  place_and_reveal(tab, ice_77.route)
  for (stop, caption) in [(1, "Before"), (2, "After"), (2, "Before"), (3, "After")] {
    playing = css(".version:nth-child({stop}) .playing")
    expect becomes_true(
      10s,
      () => tab.count(playing) == 1 and tab.has_text(css(".prompt"), caption),
    )
    expect is_in_sight(tab, playing)
  }
}
