# Reviews

## 2027-01-09, of d431e54

One small bug, and no lost work or wrong answer. All of it was tried on the built page in headless
Chromium, with no real phone, loudspeaker or screen reader.

### Bug: after a tap closes a sketch's list, a quick second tap on Pause is lost too

- **Input.** Open `/?sea=ice&song=77` at 360 by 740, by touch. Listen to the Elder, and a second later
  open her phrase 1's moan list. Tap Pause, which closes the list. Tap Pause again 0.25 or 0.35 seconds
  after the first tap.
- **Right answer.** She falls silent within two seconds, and the button says Go on. README.md excuses
  only a press made while the list is open, and it had closed before the second tap.
- **What it did.** She sang on. After 2.5 seconds the bar still said "The Elder is singing…", with Pause.
  Four quick taps in a row were all lost, and a mouse does the same. A second tap after 0.5 seconds
  works, and so do quick taps when no list was open. The listen is spent, and it happens just when a
  player has fallen behind with her sketch.

### For the owner to decide

1. **Should the first press on Pause work while a list is open?** It only closes the list, as README.md
   says. The ticket says "When I press it, the whale falls silent", and a list is often open then.
2. **Should Pause have a key?** From Listen to the Elder, it takes 50 presses of Tab to reach it in the
   lagoon, and 130 in the Long Ice, where her song lasts about 7 seconds.
3. **May messages cover the controls on a phone?** With storage full, at 360 by 740, "Your changes
   couldn't be saved on this device." appears as the first listen starts, and hides Pause, Hush and Reveal
   until it's dismissed. Later unsaved listens then bring no notice. The message about a damaged save
   covers the last row of the singer's sketch in the same way.
4. **Should a link opened in a second tab end a paused listen in the first?** Pause the Elder in the
   lagoon, and open `/?sea=ice&song=77` in another tab. The first tab moves to the Long Ice too, and the
   listen stays spent, with the rest of the song unheard.

### What else was tried, and held

- **Pausing,** in 42 listens on a live audio clock, with 4 to 30 presses at random times, some on a slowed
  processor or with the sound suspended. 41 recordings had the whole song, once. In the other, the first
  moan was read as the wrong shape, which didn't recur in five more tries and may have been the recorder.
  Also a refusal of sound at Go on, dragging while a whale waits, and the bar and sketch of every whale
  in each sea's song 77 at 360 by 740. A paused listen outlasts a visit to another page and Back.
- **Sketches, scores and practice,** in 14 rounds played from two tabs, against a separate model of the
  rules: the route's lines and the bar after 177 moves, the misheard phrases, and the records.
- **Puzzles.** 25,000 in each sea were all made, and each voice was at each stop about equally often.
- **Notes and links.** Unicode spaces, emoji, an input method, undo after changing seas, song numbers at
  and past the limit, malformed links, and double presses on Listen, Hush, Reveal and New song.
- **Saves.** Cut short, empty, damaged twice, damaged and opened by a link, and full and then freed.
  README.md warns that a tab on a build from before sketches erases them. With a69aaf0 built today, it
  didn't: that tab said that it couldn't save, and the sketch was kept.

### Slips that the proofs allow

Each was made in a scratch copy, and `stet prove` still passed. The program has none of them.

- A pause keeps no 50 ms margin before the next moan.
- The page drops the first sound of what it keeps for Go on.
- A link to the puzzle that a sea is on erases its notes and route, if it has no listen or sketch yet.
- `game.begin` gives up a round that's under way, without asking.
