# The Song Crosses the Ocean

A listening puzzle. An invented whale song passes from singer to singer, and each one alters a moan,
repeats a phrase or drops a click. You hear the versions out of order, and work out the way it went.
The page synthesizes all of its sound.

1. Listen to the Elder, who sings the original, and then to the others. Listens are limited, and
   each card has room for notes. **How to play** has free examples of every sound.
2. Drag each whale to a stop on the chart, or press a stop's number on its card. A song with one
   change belongs at stop 1, a song with two at stop 2, and so on.
3. Press **Reveal**. The songs are drawn as aligned ribbons, and each change is played on its own,
   before and after. From then on you can hear any song, phrase or change as often as you like, or
   copy a link that gives a friend the same puzzle.

| Sea | Singers after the Elder | Phrases | Listens to each | Listens to the Elder |
|-|-|-|-|-|
| Lantern Lagoon | 3 | 3 | 4 | 6 |
| Kelp Strait | 4 | 3 | 3 | 5 |
| The Open Deep | 5 | 4 | 3 | 5 |
| The Long Ice | 6 | 4 | 2 | 4 |

It's written in Stet, whose pages are experimental. It has been tried only in Chromium, and its sound
has been measured, but not yet judged by a person's ear.

    stet run --watch    # serves it at http://127.0.0.1:8080, and needs Node 22.15 or later
    stet test           # some of the tests need Chromium
    stet prove
    stet release        # writes the site to site/dist

## The rules that it keeps

| Rule | Proved | Only tested, or checked as it runs |
|-|-|-|
| Neighboring versions differ by exactly one edit. | For every puzzle, as a list of phrases. | That each moan and click can be recognized in the samples, in every voice. |
| No later edit undoes or hides an earlier one. | Whatever a singer changed stays as she left it, so a song's changes from the original add up to its stop. | |
| The true order is the only one that fits. | No other order has each version one edit from the last, even if an edit may run backward. | Each new puzzle is also solved from its bare sounds, and is refused unless it has that one solution. That making a puzzle always succeeds is tested. |
| A voice gives no hint of its place. | The cards come in the same order, whatever route their whales are in. | Each voice is at each stop about equally often. A whale has one voice, and the synthesizer is never told its stop. |
| Replays are limited, and the original comes first. | No round has more listens than its sea allows, or begins with another whale. Each listen gives that whale's own version. | That the page plays only what a listen gave, and that a reload or a second tab brings no more. |
| There's no picture of the sound until the reveal. | A round gives out its answer only once it's revealed, which needs a whale at every stop. | That the page shows nothing that depends on the songs before then. |
| The guess is judged fairly. | No whale is at two stops, and a score is perfect just when every whale is at its true stop. | Lower scores, swapping, dragging and the record of solved puzzles. |
| The reveal plays each change on its own. | A change's two excerpts are one phrase in one voice, and differ by that change alone. | That they're played, that the ribbons line up and show what was sung, and what the words say. |

## What it does where the brief is silent

- One whale stands for each group. The whales are drawn at random and listed by name, so now and then
  the list is the true order. Ruling that out would be a hint.
- A phrase isn't changed after it has been repeated, since both copies would change and sound like
  two edits. No moan appears in two phrases, and none comes back once it has been altered.
- Every puzzle has all three kinds of change.
- A listen is spent when it starts, even if you hush it or leave for another sea. None is spent if
  the browser refuses to play sound.
- Each sea keeps its round, notes and record in the browser. A new song is offered after the reveal.
  A friend's link can bring one sooner, and asks before it replaces a round that you've begun to hear.
- The answer is in the browser's storage, so the limits bind only a player who wants them to.

## The code

It's all in site/src, with each file's tests and styles beside it.

- **Rules:** song, lineage, ear, crossing, round and logbook, with the tables in sea and whale.
- **Sound:** rhythm and synth make the samples, speaker plays them, and excerpt says what to play.
- **State:** game and playback.
- **Views:** app, seas, chart, scenery, figure, singers, carrying, prompt, reveal, ribbon, help and
  sharing. They draw what geography, alignment and wording work out.

It uses Stet's look, icons, tabs, dialog and toasts, and extra/sortable's `dragging`. It leaves out
the `Sortable` list, because stops are fixed places that may be empty, and filling one mustn't shift
the whales at the others. It also leaves out zoomable, since the chart always fits, and tooltips and
shortcuts, since every action has a labeled button that the keyboard reaches.
