// The bar that says what's happening, or what to do next.
import icons { Icon }
import ./game
import ./pause_button { PauseButton }
import ./playback
import ./route_check
import ./wording { describe_misfit }

pub view Prompt() {
  // A screen reader mustn't talk from the press of Listen until that song ends or is hushed, except
  // to warn that Go on has failed.
  live is_announced =
    not (game.listen.running or playback.is_in_a_listen) or playback.refusal == :to_go_on

  <div class="prompt">
    // Words that aren't to be announced stay on the screen, outside the status.
    <p class.warning={playback.refusal is not none}>
      <span role="status">
        if @is_announced { {@advice} }
      </span>
      if not @is_announced { {@advice} }
    </p>

    if playback.is_in_a_listen and not game.round.is_revealed { <PauseButton class="pause"/> }

    // This button does two jobs, so that it keeps the keyboard's focus from one to the other.
    if playback.is_busy or game.round.is_revealed {
      <button on.click={if playback.is_busy { playback.stop() } else { game.play_every_change() }}>
        <Icon name={if playback.is_busy { icons.square } else { icons.play }}/>
        if playback.is_busy { "Hush" } else { "Every change" }
      </button>
    }
    if not game.round.is_revealed {
      <button class="primary" disabled={game.round.empty_stops() > 0} on.click={game.finish()}>
        "Reveal"
      </button>
    }
  </div>
}

live advice = if playback.refusal == :to_begin {
  "This browser wouldn't play any sound, so no listen was spent. Try again, or try another one."
} else if playback.refusal == :to_go_on {
  "The sound wouldn't start. Try again."
} else if playback.caption is some(caption) {
  caption
} else if game.round.is_revealed {
  "Listen as often as you like now. Press any phrase to hear it alone."
} else if game.round.heard.is_empty() {
  "Turn your sound on, and listen to the Elder, who sings the original."
} else if game.round.empty_stops() == game.round.sea().stops {
  "Hear the others, and drag each to a stop or press its number. One change is stop 1, two is stop 2…"
} else if game.round.empty_stops() > 0 {
  "{game.round.empty_stops().with_noun("whale", "whales")} still to place."
} else if route_check.misfits.first() is some(misfit) {
  describe_misfit(misfit)
} else {
  "Every whale has a stop. Is that the way the song went?"
}
