# The Song Crosses the Ocean

A listening puzzle. An invented whale song passes from singer to singer, and each one alters a moan,
repeats a phrase or drops a click. You hear the versions out of order, and work out the way it went.
The page synthesizes all of its sound.

1. Listen to the Elder, who sings the original, and then to the others. Listens are limited, and
   each card has a sketch to tap in, and room for notes. **Pause** makes a whale wait while you catch
   up. **How to play** has free examples of every sound.
2. Drag each whale to a stop on the chart, or press a stop's number on its card. A song with one
   change belongs at stop 1, a song with two at stop 2, and so on.
3. Press **Reveal**. The songs are drawn as aligned ribbons, with your notes and what you misheard,
   and each change is played on its own, before and after. From then on you can hear any song, phrase
   or change as often as you like, or copy a link that gives a friend the same puzzle.

| Sea | Singers after the Elder | Phrases | Listens to each | Listens to the Elder |
|-|-|-|-|-|
| Lantern Lagoon | 3 | 3 | 4 | 6 |
| Kelp Strait | 4 | 3 | 3 | 5 |
| The Open Deep | 5 | 4 | 3 | 5 |
| The Long Ice | 6 | 4 | 2 | 4 |

It's written in Stet, whose pages are experimental. It has been tried only in Chromium, and its sound
has been measured, but not yet judged by a person's ear.

    stet run --watch     # serves it at http://127.0.0.1:8080, and needs Node 22.15 or later
    stet test --scripts  # the scripts and some of the tests need Chromium
    stet prove
    stet release         # writes the site to site/dist

## What the owner has decided

- **A song that has been played before is practice.** Each sea remembers, with no limit, every puzzle
  that was revealed there, or given up after a listen, and no others. One that comes back, however it
  comes, starts afresh and plays by the usual rules, but changes neither number in the record. The page
  says so from its start through its reveal. A link to the puzzle that a sea is on changes nothing in
  it. A game that was saved before this rule remembers only from its current puzzles on.
- **The reveal shows each whale's note** in its row, whole and as plain text, unless it's only white
  space. It can't be edited there. The next song starts with no notes, and a link carries none.
- **A save that can't be read gives way to a new game,** in all four seas, with a message that stays
  until it's dismissed. After a move, a reload doesn't bring the message back, and the old text is kept
  under `logbook.unread`.
- **A screen reader is given nothing new to announce during a listen,** from the press until the song
  ends or is hushed, except a warning that something failed. The words stay on the screen. No real
  screen reader has been tried.
- **These limits are accepted.**
  - A listen that can't be saved is still played, with a notice, so a reload brings it back.
  - The browser's storage has no lock, so if two tabs save within a few milliseconds, one move may be lost.
  - Pause has no key of its own.
  - A message may cover controls until it's dismissed.
  - A link that's opened in another tab moves this tab too, and ends its paused listen.
  - On a short screen, a sketch's list may need scrolling.

## Links

- **A copied link is the whole address:** the site, its folder if it has one, then the sea and the song.
  It opens the same puzzle in a browser that has never seen the game, and carries none of your work. If
  the browser won't copy it, the message gives that same address.
- If the game was opened by its file's name, as in `/song/index.html`, the link keeps the name, since
  some hosts serve nothing at the folder itself.

## Dragging and scrolling

- **Scrolling never changes your route or what's playing.** A swipe scrolls the page wherever it starts.
  A finger lifts a whale only by resting on her first, in the chart as on her card. A mouse needs no rest.
- **While you carry a whale near the top or bottom of the screen,** by finger or mouse, the page scrolls
  that way. It stops when you move away from the edge, let go or call the drag off. She lands on the stop
  that's under her when you let go.
- **At the reveal, the page follows the changes until you scroll.** Then it stays where you put it, while
  they play on. It follows them again when you next press Every change.

## Sketches

- **Every whale has a sketch** of the sea's phrases, in words and numbers. A phrase has three parts:
  its moan, its clicks (0 to 3), and whether it's sung twice. The Elder's moans and clicks start blank,
  and she never sings a phrase twice. In another whale's sketch, a part that isn't set follows the
  Elder's and looks different, and one that's set stays until it's changed or cleared. Turning twice
  off clears it. A whale is *sketched* while any of its own parts is set.
- **Setting a part** takes two presses at most, or the keyboard. It costs no listen and interrupts none.
  A whale's Listen button and sketch fit on a screen of 360 by 740 pixels. A sketch can't be played
  before the reveal, or changed after it.
- **The route is checked** only while all of the Elder's moans and clicks are set. Each other sketched
  whale then shows how many of its parts differ from hers. Of two sketched whales at neighboring stops,
  the later must keep the earlier one's changes exactly and add just one, which isn't in a phrase that
  the earlier sings twice, and if it's to the clicks is one fewer. Each pair that fails gets a line, in
  route order. A full route of sketched whales in which none fails is said to fit. None of this moves a
  whale, blocks Reveal or changes the score. While a pair fails, the bottom bar shows the first line
  wherever it would have said "Every whale has a stop."
- **The reveal lists what was misheard.** A sketched whale's row has each complete phrase that differs
  from what it sang, with a button that plays the sketch's and then the true one in that whale's voice.
  If all are complete and right, it says so.
- **A sketch is the player's work,** as a note is. It's saved, and a link asks before replacing it. It
  doesn't make a song practice. A new round starts with none, and a link carries none.

## Pausing

- **Only a listen can be paused,** and not the guide's examples or anything played at the reveal. After
  Pause, the whale falls silent within two seconds, apart from the echo. The same button says Go on,
  and the bar says who is waiting.
- **Pausing never costs a listen, a moan or a click,** however often or long it's done. Go on works
  with no listens left, and never begins partway through a moan.
- **No press on Pause or Go on is lost,** even while a sketch's list is open or has just closed. It also
  closes the list, and sets nothing. A press anywhere else outside an open list only closes it.
- **While a whale waits,** you can sketch, write notes and place whales, but nothing else plays, and a
  screen reader is still given nothing to announce. Hush, Reveal, a reload or leaving the puzzle ends
  the listen, which stays spent.
- **A song that isn't paused sounds as it did** before there was a Pause.
- **On a screen of 360 by 740 pixels,** the bar's buttons all fit, and it doesn't cover the singer's
  sketch.

## The rules that it keeps

The proofs cover the game's rules: what's in each song, what each move does to the game, and what's
chosen to be played. All that's heard, drawn or saved is only tested. So is the code that passes a
press or a link on to the rules, and that acts on their answer.

A *puzzle* is one song's crossing of one sea, and a *round* is one try at it.

| Rule | Proved | Only tested, or checked as it runs |
|-|-|-|
| Neighboring versions differ by exactly one edit. | In every puzzle, each singer alters one moan, repeats one phrase or drops one click, and changes nothing else. | That each moan and click can be recognized in every voice, by its shape alone. |
| No later edit undoes or hides an earlier one. | Whatever a singer changed stays as she left it, so the song at stop 2 has two changes from the original, and so on. An edit is accepted just when the rules allow it. | |
| The true order is the only one that fits. | Starting from the original, no other order has each version one edit from the last, even if an edit may run backward. | Each new puzzle is also solved from its bare sounds as it's made, and is refused unless it has that one solution. It's proved that no puzzle skips that check. The solver is tested, and so is that making a puzzle always succeeds. |
| A voice gives no hint of its place. | The singers are listed in the same order, whatever their order on the route. | Each voice is at each stop about equally often, whatever the voices before it, the song's first moan, the kind of change that it makes, or who is first in another sea. |
| Replays are limited, and the original comes first. | No round has more listens than its sea allows, or begins with another whale. Once the Elder is heard, any listen that's left can be used until the reveal. Each gives that whale's own version, and is counted. Listens come back only when a puzzle is replaced. | That the page plays only what a listen gave, and that a reload or other tabs bring no more. |
| There's no picture of the sound until the reveal. | A round gives out its answer only once it's revealed, which needs a whale at every stop. Until then, the answer makes no difference to the list of singers, the listens left or the moves that are allowed. | That two puzzles with the same whales give the same markup and layout, move by move. |
| The guess is judged fairly. | No whale is at two stops, and one that's moved to a taken stop changes places with the whale there. The score is the number at their true stops. Any full round can be revealed. Unless it's practice, it's then counted, and is solved just when its score is perfect. | The buttons, dragging, and the words of the verdict. |
| Each song counts once. | No puzzle adds to a sea's record twice, and a practice round never does. A puzzle that can still count has had no listen given back, however often it was given up. A sea remembers just the puzzles that were replaced after a listen or a reveal, and forgets none. | That all this lasts through saving, reloads and other tabs, that a game from before this rule opens, and that the page says which rounds are practice. |
| A round that you've begun isn't replaced unless you agree. | A round with a listen, a placed whale, a note or a sketch isn't replaced until it's revealed or given up. Only the puzzle that's named is given up. The page's step for giving up comes only after a yes. | That the yes was for that puzzle, and that a link replaces such a round in no other way. That a link to the puzzle you're on keeps what you've put into it. |
| Notes and sketches are kept. | Listening, placing, sketching, revealing and changing seas erase no note. A sketch changes only when you set or clear one part, which changes nothing else in the game. Neither can be edited after the reveal, and a new puzzle starts with none. | That a move goes to the puzzle that its tab shows, whatever another tab has done. That the reveal shows the notes, that a damaged save brings its message, that sketches last through saving and other tabs, and that a game from before them opens. |
| Until the reveal, sketches tell you only what you put in. | What's shown of a part is the whale's own, or else the Elder's. Each count, each pair that fails and whether the route fits are just as "Sketches" says, worked out from the sketches and the player's route alone. | That the page passes in nothing else: two puzzles with the same sketches, right for only one, give the same markup. The words, the controls, and that they fit a phone. |
| Right sketches lead to the true route. | If every sketch is its whale's song, each count is that whale's stop, the true route fits, and no other does. | |
| The reveal lists just what was misheard. | A sketched whale's list has each complete phrase that's wrong, once and in order, and no other. A sketch is called right just when all its phrases are complete and right. A comparison is the sketched phrase and then the true one, in that whale's voice. | That the rows show those lists, and that each button plays its own phrase. |
| The reveal plays each change on its own. | The list to be played has every change once, in order. Each is the phrase as its singer learned it and as she left it, in her voice, and differs by that change alone. | That they're played, that the ribbons line up and show what was sung, and what the words say. |
| The page makes its own sound. | The synthesizer is asked for no song or voice but the one that's to be played. | That the built page's output, echo included, has each whale's whole song, on time and without clipping, that nothing is cut short if the sound is held up, and that Hush fades it out. |
| Pausing costs nothing, and gives nothing twice. | Only where the break falls. By the song's timetable, it's just before a moan that hasn't begun, and no later than the first one that's over 50 ms away. What's left is the song's whole ending, from that moan on. | That the timetable matches the sound, and that the sound stops at the break, in a silence and within two seconds, in every voice. That Go on plays what was left, so the pieces add up to the song however the button is pressed, that no listen is spent, and that an unpaused song is played in one piece. That every press counts, whatever a list is doing. What ends a paused listen, and that the bar fits a phone. |
| Scrolling and dragging don't get in each other's way. | | That a swipe from any whale or control changes nothing, that a resting finger lifts a whale, and that every whale can be carried to the chart on a phone. That the reveal follows its changes until you scroll, by finger, wheel or keys, and no longer. |
| A link gives a friend the same puzzle. | | That the copied text is the whole address, at the top of a site or in a folder, and that a fresh browser opens it with none of your work. |
| The page doesn't talk over a listen. | | That no live region gets words meanwhile, except a warning, and that the pressed button keeps its focus and stays enabled. |

A puzzle's seed, the song number in a link, is enough to make its answer again. So package.stet says
which modules may read a seed, make a puzzle, play on with a copy of a round or read the saved game,
and `stet check` refuses a view that tries. The modules that it lists are trusted, and it names json's
encoders one by one, so it would miss a new one. Beyond it, there are only the tests above.

The scripts in test/ open the built site in Chromium. sound.mjs, held_up.mjs and pausing.mjs render the
page's Web Audio offline and write down what they hear, so no test involves a real sound device.
secrecy.mjs compares markup, announcements.mjs watches the live regions, sketch_look.mjs reads a
part's style, quick_presses.mjs makes double and triple presses, and links.mjs serves the game at other
addresses, with a stand-in for the clipboard.

## What it does where the brief is silent

- One whale stands for each group. The whales are drawn at random and listed by name, so now and then
  the list is the true order. Ruling that out would be a hint.
- A phrase isn't changed after it has been repeated, since both copies would change and sound like
  two edits. No moan appears in two phrases, and none comes back once it has been altered.
- Every puzzle has all three kinds of change.
- A listen is spent when it starts, even if you hush it or leave for another sea. None is spent if
  the browser refuses to play sound. If the device holds a song up, the page waits for it until
  you press Hush.
- Each sea keeps its round, notes, sketches and record in the browser. A new song is offered after
  the reveal. A friend's link can bring one sooner, and asks before it replaces a round in which you've
  listened, placed a whale, written a note or sketched.
- A part that's set to the same as the Elder's isn't a change, but it does make its whale sketched.
- A moment after a listen starts, the page scrolls just far enough to show that whale's whole sketch.
- The lines about the route are under the chart on a wide screen, and below the cards on a phone. Room
  is kept for them, so they move nothing. They and the counts aren't announced to a screen reader,
  except for the line that's in the bar.
- At Pause, the button and the bar change at once, and the whale finishes the moan that she's in and its
  clicks. A phrase that's sung twice can be paused between its copies. Nothing is sung again, since that
  would be a free replay. After a pause in her last phrase she still waits, and Go on ends the listen.
- If the browser won't make a sound at Go on, the bar says so, and the whale goes on waiting.
- Go on doesn't scroll the page.
- During a listen, a sketch's list that would reach down to Pause is moved up, and may cover its own part.
- At the reveal, a song, phrase or change that you ask for is brought into view, unless it cuts short
  something during which you scrolled. Resizing the window, or turning a phone, isn't scrolling.
- A reveal in another tab ends a paused listen. One that's being sung plays on, with no Pause.
- A tab that's already open when the save is damaged keeps its game, and saves it again at the next
  move, so it shows no message.
- A build from before practice rounds doesn't know of the remembered puzzles, so a move in a tab that
  still runs one makes every sea forget them. A build from before sketches erases those in the same way.
- The answer is in the browser's storage, so the limits bind only a player who wants them to.

## The code

It's all in site/src, with each file's tests and styles beside it.

- **Rules:** song, lineage, ear, crossing, round, sketch, fit, mishearing and logbook, with the tables
  in sea and whale.
- **Sound:** rhythm and synth make the samples, speaker plays them, excerpt says what to play, and
  breath says where a pause falls.
- **State:** game, playback and following.
- **Views:** app, seas, chart, scenery, figure, singers, sketching, carrying, prompt, reveal, ribbon,
  help and sharing. They draw what geography, alignment and wording work out.

It uses Stet's look, icons, tabs, dialog, toasts and menus, and extra/sortable's `dragging`. It leaves
out the `Sortable` list, because stops are fixed places that may be empty, and filling one mustn't shift
the whales at the others. It also leaves out zoomable, since the chart always fits, and tooltips and
shortcuts, since every action has a labeled button that the keyboard reaches. A sketch isn't an
extra/data_table, since it's a few rows of controls in a narrow card, with nothing to sort or filter.

A menus `Select` can't be told to leave one button in reach, so sketching.stet restyles its backdrop and
its list to make way for Pause. The backdrop's class isn't in the guide, and pausing_with_a_list.tests
fails if it changes.
