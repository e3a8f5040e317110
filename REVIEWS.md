# Reviews

## 2027-01-09, of add9b80

Two bugs, one of which breaks sharing, and no lost work or wrong score. This review looked where the
one below didn't, and that one's bug and questions are still open. All of it was tried on the released
page in headless Chromium, with no real phone, loudspeaker or screen reader.

### Bug 1: "Challenge a friend" copies a link that no friend can open

- **Input.** Open `/?sea=lagoon&song=13`, place Ember, Alba, Coral, and press Reveal. Press Challenge a
  friend, and paste anywhere. A note after New song will do.
- **Right answer.** A whole address, as in `https://SITE/?sea=lagoon&song=13`. README.md says that you
  can "copy a link that gives a friend the same puzzle".
- **What it did.** It said "Link copied. It opens this song, with the answer hidden.", and the clipboard
  held just `/?sea=lagoon&song=13`. That names no site, so in a message or an address bar it doesn't lead
  to the game. Served from a folder, it copied `/a/b/?sea=lagoon&song=13`. If the browser refuses the
  clipboard, the message shows the same partial link. The test of this button checks only how the link
  ends, so it passes.

### Bug 2, small: on a phone, half of the Long Ice's whales can't be dragged to the chart

- **Input.** Open `/?sea=ice&song=77` at 360 by 740, by touch. Scroll to Ember's card, rest a finger on
  her picture until she lifts, carry her to the top of the screen, and hold her there.
- **Right answer.** She can be brought to a stop. README.md says "Drag each whale to a stop on the
  chart", and the bar says "drag each to a stop or press its number".
- **What it did.** After three seconds the page hadn't scrolled, and letting go placed nothing. Her
  picture is about 1,040 pixels below the chart, so the two are never on one screen. Fathom and Gale
  fail in the same way. The numbered buttons work.

### For the owner to decide

1. **Should the reveal stop scrolling once the player scrolls?** In the Long Ice at 360 by 740, its
   changes play for 28 seconds. Each time I scrolled back to the verdict and New song, the page was
   pulled down again, about every two seconds. Hush stops that, and the changes too.
2. **Should a swipe that starts on a whale in the chart move her?** On a phone, a quick swipe up from
   Alba, as if to scroll, took her off the route. There's no undo, and her old stop isn't shown.
3. **Should all seven moans be in sight on a phone that's held sideways?** At 740 by 360, a blank part's
   list opens at its end and shows three. The other four need a scroll as well as the two presses.

### What else was tried, and held

- **The reveal,** in 160 rounds, 40 in each sea, against a separate model: one edit between neighbors,
  just one order that fits, the verdict, each row's stop and sentence, and the ribbons' marks, bands and
  alignment. 220 whole songs were played from its rows, and each one's samples were read back rightly.
- **History.** Back and Forward, with and without the browser's page cache, after another tab or a link
  had changed the game. No old note or tick came back. Also leaving the page in the middle of a song.
- **Presses.** Sketching at six presses a second by touch and mouse, taps on the corners of the chart's
  whales, the wheel during a drag, Enter held on Listen, and a list left open while another tab reveals.
  Double presses on On to Kelp Strait, Back to the sea, Keep mine and Open it, at five screen sizes.
- **Settings.** Widths from 320 to 1,400 with no sideways scroll, a light theme, forced colors, blocked
  storage, and the site in a folder, opened by a link with extra fields.

## 2027-01-09, of d431e54

One small bug, and no lost work or wrong answer. All of it was tried on the built page in headless
Chromium, with no real phone, loudspeaker or screen reader.

### Bug: after a tap closes a sketch's list, a quick second tap on Pause is lost too

- **Input.** Open `/?sea=ice&song=77` at 360 by 740, by touch. Listen to the Elder, and a second later
  open her phrase 1's moan list. Tap Pause, which closes the list. Tap Pause again 0.25 or 0.35 seconds
  after the first tap.
- **Right answer.** She falls silent within two seconds, and the button says Go on. README.md excuses
  only a press made while the list is open, and it had closed before the second tap.
- **What it did.** She sang on. After 2.5 seconds the bar still said "The Elder is singing…", with Pause.
  Four quick taps in a row were all lost, and a mouse does the same. A second tap after 0.5 seconds
  works, and so do quick taps when no list was open. The listen is spent, and it happens just when a
  player has fallen behind with her sketch.

### For the owner to decide

1. **Should the first press on Pause work while a list is open?** It only closes the list, as README.md
   says. The ticket says "When I press it, the whale falls silent", and a list is often open then.
2. **Should Pause have a key?** From Listen to the Elder, it takes 50 presses of Tab to reach it in the
   lagoon, and 130 in the Long Ice, where her song lasts about 7 seconds.
3. **May messages cover the controls on a phone?** With storage full, at 360 by 740, "Your changes
   couldn't be saved on this device." appears as the first listen starts, and hides Pause, Hush and Reveal
   until it's dismissed. Later unsaved listens then bring no notice. The message about a damaged save
   covers the last row of the singer's sketch in the same way.
4. **Should a link opened in a second tab end a paused listen in the first?** Pause the Elder in the
   lagoon, and open `/?sea=ice&song=77` in another tab. The first tab moves to the Long Ice too, and the
   listen stays spent, with the rest of the song unheard.

### What else was tried, and held

- **Pausing,** in 42 listens on a live audio clock, with 4 to 30 presses at random times, some on a slowed
  processor or with the sound suspended. 41 recordings had the whole song, once. In the other, the first
  moan was read as the wrong shape, which didn't recur in five more tries and may have been the recorder.
  Also a refusal of sound at Go on, dragging while a whale waits, and the bar and sketch of every whale
  in each sea's song 77 at 360 by 740. A paused listen outlasts a visit to another page and Back.
- **Sketches, scores and practice,** in 14 rounds played from two tabs, against a separate model of the
  rules: the route's lines and the bar after 177 moves, the misheard phrases, and the records.
- **Puzzles.** 25,000 in each sea were all made, and each voice was at each stop about equally often.
- **Notes and links.** Unicode spaces, emoji, an input method, undo after changing seas, song numbers at
  and past the limit, malformed links, and double presses on Listen, Hush, Reveal and New song.
- **Saves.** Cut short, empty, damaged twice, damaged and opened by a link, and full and then freed.
  README.md warns that a tab on a build from before sketches erases them. With a69aaf0 built today, it
  didn't: that tab said that it couldn't save, and the sketch was kept.

### Slips that the proofs allow

Each was made in a scratch copy, and `stet prove` still passed. The program has none of them.

- A pause keeps no 50 ms margin before the next moan.
- The page drops the first sound of what it keeps for Go on.
- A link to the puzzle that a sea is on erases its notes and route, if it has no listen or sketch yet.
- `game.begin` gives up a round that's under way, without asking.
