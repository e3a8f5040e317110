# The Song Crosses the Ocean

This is a listening puzzle in a web page, which makes all of its own sound. An invented whale song
passes from singer to singer, and each one alters a moan, repeats a phrase or drops a click. You hear
their versions out of order, and work out by ear which way the song went.

## Running it

It's written in Stet, whose pages are experimental.

    stet run --watch     # Serves it at http://127.0.0.1:8080. This needs Node 22.15 or later.
    stet test --scripts  # Runs the tests, which need Chromium and take several minutes.
    stet prove           # Proves the claims.
    stet release         # Writes the site to site/dist.

## Playing a round

Start the page, turn your sound on, and open <http://127.0.0.1:8080/?sea=lagoon&song=13>.

1. Press **Listen** on the Elder's card to hear the original. Listens are limited, so tap what you hear
   into her sketch, or write a note. **Pause** makes her wait, and **How to play** has free examples
   of every sound.
2. Listen to the other three. If your ear is right, this is what you hear.

   | Whale | Phrase 1 | Phrase 2 | Phrase 3 |
   |-|-|-|-|
   | The Elder | falling cry, 1 click | high trill, 2 clicks | low growl, 2 clicks |
   | Alba | falling cry, 1 click | high trill, **1 click**, **twice** | low growl, 2 clicks |
   | Coral | falling cry, 1 click | high trill, **1 click**, **twice** | **rising whoop**, 2 clicks |
   | Ember | falling cry, 1 click | high trill, **1 click** | low growl, 2 clicks |

3. A song with one change belongs at stop 1, a song with two at stop 2, and so on. So put Ember at
   stop 1, Alba at 2 and Coral at 3. Drag each to the chart, or press the stop's number on her card.
4. Press **Reveal**. The verdict is "You followed the song all the way". The songs are drawn as
   ribbons, and each change is played before and after.

You can then hear any song, phrase or change as often as you like, copy a link for a friend, or begin a
new song. A *puzzle* is one song in one of the four seas, and a *round* is one try at it.

| Sea | Singers after the Elder | Phrases | Listens to each | Listens to the Elder |
|-|-|-|-|-|
| Lantern Lagoon | 3 | 3 | 4 | 6 |
| Kelp Strait | 4 | 3 | 3 | 5 |
| The Open Deep | 5 | 4 | 3 | 5 |
| The Long Ice | 6 | 4 | 2 | 4 |

## What is proved, and what is only tested

The proofs cover what's in each song, what each move does to the game, and what's chosen to be played.
All that's heard, drawn or saved is only tested, and so is the code that passes a press or a link to
the rules and acts on their answer. The tests run in a simulated browser and in Chromium. Nobody has
judged the sound by ear, or tried a real phone or screen reader.

These rules must always hold, and each is proved except where it says otherwise.

- **Each singer makes exactly one edit,** which no later edit undoes or hides. It's only tested that
  each moan and click can be recognized in every voice.
- **The true order is the only one that fits,** even if an edit may run backward. Each new puzzle is
  also checked by solving it from its bare sounds. That solver is only tested, and so is that making a
  puzzle always succeeds.
- **The list of singers gives no hint of their order.** It's only tested that each voice is at each
  stop about equally often.
- **No round has more listens than its sea allows,** and the Elder comes first. After her, any listen
  that's left can be used until the reveal, and gives that whale's own version. Listens come back only
  when a puzzle is replaced. It's only tested that a reload or another tab brings no more.
- **A round gives out its answer only at the reveal,** which needs just a whale at every stop. It's
  only tested that the page looks the same until then, whatever the answer is.
- **The score is the number of whales at their true stops,** and only a perfect one counts as solved.
  No whale is at two stops, and one that's moved to a taken stop changes places with the whale there.
- **No puzzle counts twice.** Each sea remembers just the puzzles that were revealed there, or given up
  after a listen, and forgets none. One that comes back is *practice*, which starts afresh and changes
  neither number in the record.
- **A round with a listen, a placed whale, a note or a sketch isn't replaced** until it's revealed or
  given up, and the page gives one up only after a yes. It's only tested that the yes was for that
  puzzle, and that a link replaces such a round in no other way.
- **Notes and sketches change only when you edit them,** and never after the reveal. A new round starts
  with none. It's only tested that a move goes to the puzzle that its tab shows.
- **The reveal's list of changes has each one once, in order,** as the phrase before and after, in its
  singer's voice. It's only tested that they're played, and that the ribbons show what was sung.

"Sketches" and "Pausing" below end with what's proved of them. Take any other rule as only tested.

## The other rules

### Songs and listens

- One whale stands for each group. The whales are drawn at random and listed by name, so now and then
  the list is the true order.
- Every puzzle has all three kinds of change. A phrase isn't changed once it's repeated. No moan is in
  two phrases, or comes back once it's altered.
- A listen is spent when it starts, however it ends, but not if the browser refuses to play sound. If
  the device holds a song up, the page waits for it until you press Hush.
- From the press of Listen until the song ends or is hushed, pauses included, a screen reader is given
  nothing new to announce except a warning. The words stay on the screen.

### Sketches

- A sketch gives each phrase three parts: its moan, its clicks (0 to 3), and whether it's sung twice.
  The Elder's start blank, and she never sings a phrase twice. Another whale's part follows the Elder's,
  and looks different, until it's set. Turning twice off clears it. A whale is *sketched* while any of
  her own parts is set, even to the same as the Elder's.
- Setting a part takes two presses at most, or the keyboard. It costs no listen, interrupts none, and
  doesn't make a song practice. A sketch can't be played before the reveal.
- The route is checked only while all of the Elder's moans and clicks are set. Each other sketched
  whale then shows how many of her parts differ from the Elder's. Of two sketched neighbors, the later
  must keep the earlier one's changes exactly and add just one. That can't be in a phrase that the
  earlier sings twice, and if it's to the clicks, it's one fewer.
- Each pair that fails gets a line, in route order, and the bar shows the first in place of "Every whale
  has a stop." A full route of sketched whales with no such pair is said to fit. The check never moves a
  whale, blocks Reveal or changes the score.
- The lines are under the chart on a wide screen and below the cards on a phone, and move nothing as
  they come and go. A screen reader announces no count, and no line but the bar's.
- At the reveal, a sketched whale's row lists each complete phrase that's wrong, with a button that
  plays it and then the true one in her voice. If all are complete and right, it says so.

It's proved that the parts shown, the counts and the check follow these rules from your sketches and
route alone, and that right sketches fit only the true route. The reveal's corrections, and the phrases
that they compare, are proved too. It's only tested that the page passes in nothing else, and shows them.

### Pausing

- Only a listen can be paused. At the press, the button says Go on and the bar says who is waiting. She
  finishes her moan and its clicks, even between a phrase and its repeat, and is silent within two
  seconds, apart from the echo. If that was her last phrase she still waits, and Go on ends the listen.
- Pausing must never cost a listen, a moan or a click, or let anything be heard twice. Go on works with
  no listens left. If the browser refuses sound then, the bar says so and she goes on waiting.
- While she waits you can sketch, write notes and place whales, but nothing else plays. Hush, a reload,
  leaving the puzzle or a reveal in any tab ends the listen. If another tab reveals while she's
  singing, she sings on, with no Pause.
- No press on Pause or Go on is lost, even while a sketch's list is open or has just closed. It also
  closes the list, and sets nothing. A press anywhere else outside a list only closes it. A list moves
  up to clear Pause, and may cover its own part.

Only where the break falls is proved. By the song's timetable, it's just before a moan that hasn't
begun, no later than the first that's over 50 ms away, and what's left is the song's whole ending. It's
only tested that the sound stops there, and that Go on plays what was left.

### Dragging and scrolling

- A swipe scrolls the page wherever it starts, and never changes your route or what's playing. A finger
  lifts a whale only by resting on her first, and a mouse needs no rest.
- Carrying a whale near the top or bottom of the screen scrolls the page, until you move away, let go or
  call the drag off. She lands on the stop that's under her.
- A moment after a listen starts, the page scrolls just far enough to show that whale's sketch. Go on
  doesn't scroll it. At 360 by 740 pixels, her Listen button, her sketch and the bar's buttons all fit.
- The reveal follows its changes until you scroll, and again when you press Every change. Anything else
  that you play there comes into view, unless it cuts short something during which you scrolled.
  Resizing the window or turning a phone isn't scrolling.

### Saving and links

- Each sea keeps its round, notes, sketches and record in the browser. The reveal shows each note in its
  whale's row, whole and as plain text, unless it's only white space.
- The page says that a round is practice from its start through its reveal. A game that was saved
  before there was practice remembers only from its current puzzles on.
- A new song is offered after the reveal, and a link can bring one sooner. A link to the puzzle that a
  sea is on changes nothing in it.
- A copied link is the whole address, with the sea and the song, and none of your work. It keeps a
  file's name, as in `/song/index.html`, since some hosts serve nothing at the folder. If the browser
  won't copy it, a message gives it.
- A save that can't be read gives way to a new game in all four seas, with a message that stays until
  it's dismissed. After a move, a reload doesn't bring the message back, and the old text is kept under
  `logbook.unread`. A tab that was already open keeps its game, saves it at the next move, and shows no
  message.

## Limits

The owner has accepted these.

- A listen that can't be saved is still played, with a notice, so a reload brings it back.
- The browser's storage has no lock, so if two tabs save within a few milliseconds, one move may be lost.
- Pause has no key of its own.
- A message may cover controls until it's dismissed.
- A link that's opened in another tab moves this tab too, and ends its paused listen.
- On a short screen, a sketch's list may need scrolling.

The answer is in the browser's storage, so the limits on listens bind only a player who wants them to.

If the site is rolled back to a build from before sketches or practice, the first move there drops the
sketches or the remembered puzzles from the save. An old tab that was merely left open drops nothing,
and says that it can't save.

## The code

It's all in site/src, with each file's tests and styles beside it.

- The rules are in song, lineage, ear, crossing, round, sketch, fit, mishearing and logbook, with tables
  in sea and whale. fit_spec and fit_proofs are only for the prover.
- For sound, rhythm and synth make the samples, speaker plays them, excerpt says what to play, and
  breath says where a pause falls.
- The page's state is in game, playback and following. The other files are views, starting at app, which
  draw what geography, alignment and wording work out.
- The page tests share site/src/helpers. The scripts in test/ open the built site in Chromium for what a
  page test can't observe, such as the real speaker's sound.

A song's number is enough to make its answer again. So package.stet says which modules may read it, make
a puzzle or read the save, and `stet check` refuses a view that tries. The modules that it lists are
trusted, and it names json's encoders one by one, so it would miss a new one.

The page uses Stet's look, icons, tabs, dialog, toasts and menus, and extra/sortable's `dragging`. It
leaves out the `Sortable` list, since filling one stop mustn't shift the others, and zoomable, since the
chart always fits. It leaves out tooltips and shortcuts, since every action has a labeled button, and
extra/data_table, since a sketch has nothing to sort or filter.
