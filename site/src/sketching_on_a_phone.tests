// Sketching a song as it's sung, on a small screen.
import test_tabs { BrowserTab, css, role, wait }
import ./helpers/moves { listen, place_and_reveal, wait_for_quiet }
import ./helpers/puzzles { ice_77, open_ice_77_on_a_phone }
import ./helpers/screen { advice, announced, expect_ice_ribbons_to_line_up, is_in_sight, listens }
import ./helpers/sketches { counts, sketch_of, sketch_on_card, sketch_the_elder }
import ./helpers/speakers { FakeSpeaker, played }
import ./speaker { Speaker }

with test_tabs, Speaker = FakeSpeaker {}

fn tap_choice(tab: BrowserTab, part: Str, choice: Str) {
  tab.tap(part)
  expect tab.bounding_boxes(role(:option))
    .all(box => box.x >= 0.0 and box.x + box.width <= 360.0 and 0.0 <= box.y <= 740.0 - box.height)
  tab.tap(role(:option, choice))
}

test "the longest song can be sketched as it's sung, without scrolling or a word announced" {
  set_time_limit(120s)
  tab = open_ice_77_on_a_phone()
  listen(tab, "The Elder")
  sketch_the_elder(tab, [
    ("rising whoop", "2 clicks"),
    ("dipping call", "2 clicks"),
    ("arching wail", "1 click"),
    ("falling cry", "2 clicks"),
  ])

  tab.tap("Listen to Coral")
  wait(400ms)
  expect is_in_sight(tab, "Listen to Coral") and is_in_sight(tab, sketch_on_card("Coral"))
  (parts, hushes) = (tab.bounding_boxes(css(".part")), Speaker.hush.calls.size)
  always(
    () => announced(tab).is_empty() and tab.bounding_boxes(css(".part")) == parts,
    () => {
      tab.tap("Coral's phrase 1, twice")
      tap_choice(tab, "Coral's phrase 2, moan", "level hum")
      tap_choice(tab, "Coral's phrase 2, clicks", "1 click")
      tap_choice(tab, "Coral's phrase 3, moan", "high trill")
      tap_choice(tab, "Coral's phrase 3, clicks", "no clicks")
      tab.tap("Coral's phrase 4, twice")
      wait(8s)
    },
  )

  expect advice(tab) == "Coral is singing…" and Speaker.hush.calls.size == hushes
  wait_for_quiet(tab)
  expect played()[1..] == ["Coral: rise . . rise . . hum . trill fall . . fall . ."]
  expect sketch_of(tab, "Coral") == [
    "rising whoop, 2 clicks, twice*",
    "level hum*, 1 click*",
    "high trill*, no clicks*",
    "falling cry, 2 clicks, twice*",
  ]
  expect counts(tab, ["Coral"]) == ["6 changes"] and listens(tab)[3] == "1 left"
  expect not tab.overflows_horizontally(css("html, .singer, .part"))

  place_and_reveal(tab, ice_77.route)
  expect tab.texts(css(".hearing")) == List<Text>.filled(2, "You heard every phrase right.")
  expect not tab.overflows_horizontally(css("html, .reveal"))
  expect_ice_ribbons_to_line_up(tab)
}

test "a listen brings its sketch onto the screen, but not under a second press" {
  tab = open_ice_77_on_a_phone()
  elder = sketch_on_card("The Elder")
  before = tab.bounding_box(elder)
  tab.tap("Listen to The Elder")
  wait(200ms)
  expect tab.bounding_box(elder) == before
  expect not is_in_sight(tab, elder)
  wait(200ms)
  expect is_in_sight(tab, "Listen to The Elder") and is_in_sight(tab, elder)
}

test "all of a list's choices can be pressed, even when it opens from the middle of the screen" {
  tab = open_ice_77_on_a_phone()
  part = "Coral's phrase 1, moan"
  box = tab.bounding_box(part)
  tab.scroll_by(css("html"), 0.0, box.y + box.height / 2.0 - 370.0)
  expect tab.bounding_box(part).y.is_near(350.0, 2.0)
  tab.tap(part)
  wait(1s)
  list = tab.bounding_box(css(".floating-panel"))
  choices = tab.bounding_boxes(role(:option))
  expect choices.size == 8 and list.y >= 0.0 and list.y + list.height <= 740.0
  expect choices.all(it => it.y >= list.y and it.y + it.height <= list.y + list.height)
}
