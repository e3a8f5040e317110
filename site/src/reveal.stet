// The answer: every version as a ribbon, in the order that the song traveled.
import icons { Icon }
import ./crossing { Crossing }
import ./excerpt { Cell, heard_and_sung, one_change, whole_song }
import ./following
import ./game
import ./mishearing { is_heard_right, mishearings }
import ./playback
import ./ribbon { Ribbon }
import ./sharing { ShareButton }
import ./whale { Whale }
import ./wording { describe_change, describe_phrase }

pub view Reveal(answer: Crossing) {
  score = game.round.score() else return

  <section class="reveal" aria-labelledby="verdict">
    <header>
      <hgroup>
        <h2 id="verdict" tabindex="-1">{verdict(score, answer.sea.stops)}</h2>
        <p>
          "Each change has its singer's color, and runs down through everyone who inherited it."
        </p>
      </hgroup>
      <div class="next">
        <ShareButton/>
        <button class="primary" on.click={game.begin_another()}>"New song"</button>
        if score == answer.sea.stops and answer.sea.next() is some(sea) {
          <button on.click={game.sail_to(sea)}>
            "On to {sea.title}"<Icon name={icons.arrow_right}/>
          </button>
        }
      </div>
    </header>
    <ol>
      for stop, whale in answer.route key stop {
        <Version answer={answer} stop={stop} whale={whale}/>
      }
    </ol>
  </section>
}

fn verdict(score: Int, stops: Int) -> Text {
  if score == stops { return "You followed the song all the way" }
  if score == 0 { return "The song went another way" }
  "You got {score} of {stops} whales right"
}

view Version(answer: Crossing, stop: Int, whale: Whale) {
  // The tour of changes may reach a row that's off the screen.
  task stay_in_view {
    run while playback.singer == whale

    await following.bring_into_view("version-{stop}")
  }

  <li id="version-{stop}" class="version" style.--whale={whale.color}>
    <div class="who">
      <button
        class="sing icon"
        aria-label="Play {whale.title}'s whole song"
        on.click={playback.play([whole_song(answer, stop)])}
      >
        <Icon name={icons.play}/>
      </button>
      <h3>{whale.title}</h3>
      <Guess whale={whale} stop={stop}/>
    </div>
    <Ribbon crossing={answer} stop={stop}/>
    <div class="what">
      <p>
        if stop == 0 { "The Elder sang the original." } else { {describe_change(answer, stop)} }
      </p>
      if stop > 0 {
        <button
          class="small"
          aria-label="Hear {whale.title}'s change"
          on.click={playback.play(one_change(answer, stop))}
        >
          <Icon name={icons.ear}/>"Hear"
        </button>
      }
    </div>
    <Hearing answer={answer} stop={stop}/>
    <Note whale={whale}/>
  </li>
}

// How the player's sketch compares with what was sung.
view Hearing(answer: Crossing, stop: Int) {
  if is_heard_right(game.voyage.sketches, answer, stop) {
    <div class="hearing right"><p>"You heard every phrase right."</p></div>
  }
  for slip in mishearings(game.voyage.sketches, answer, stop) {
    <div class="hearing">
      <p>
        "Phrase {slip.phrase + 1}: you heard {describe_phrase(slip.heard)}. "
        "It was {describe_phrase(slip.sung)}."
      </p>
      <button
        class="small"
        aria-label="Compare {answer.route[stop].title}'s phrase {slip.phrase + 1}"
        on.click={playback.play(
          heard_and_sung(answer, Cell { stop, phrase: slip.phrase }, slip.heard)
        )}
      >
        <Icon name={icons.ear}/>"Compare"
      </button>
    </div>
  }
}

view Note(whale: Whale) {
  note = game.voyage.notes.get(whale) else return

  if note.is_blank() { return }

  <div class="note">
    <h4>"Your note"</h4>
    <p>{note}</p>
  </div>
}

view Guess(whale: Whale, stop: Int) {
  guessed = game.round.stop_of(whale) else return

  if stop == 0 {
    <p class="guess">"Start"</p>
  } else if guessed == stop {
    <p class="guess right"><Icon name={icons.check}/>"Stop {stop}"</p>
  } else {
    <p class="guess wrong"><Icon name={icons.x}/>"Stop {stop}, not {guessed}"</p>
  }
}
