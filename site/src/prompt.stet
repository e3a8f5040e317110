// The bar that says what's happening, or what to do next.
import icons { Icon }
import ./game
import ./playback

pub view Prompt() {
  <div class="prompt">
    <p role="status" class.warning={playback.is_sound_missing}>{@advice}</p>
    if playback.is_playing {
      <button on.click={playback.stop()}><Icon name={icons.square}/>"Stop"</button>
    }
    if not game.round.is_revealed {
      <button class="primary" disabled={game.round.empty_stops() > 0} on.click={game.finish()}>
        "Reveal"
      </button>
    }
  </div>
}

live advice = if playback.is_sound_missing {
  "This browser wouldn't play any sound, so no listen was spent. Try again, or try another browser."
} else if playback.singer is some(whale) {
  "{whale.title} is singing…"
} else if game.round.is_revealed {
  "That's the way the song went."
} else if game.round.heard.is_empty() {
  "Turn your sound on, and listen to the Elder, who sings the original."
} else if game.round.empty_stops() == game.round.sea().stops {
  "Now hear the others, and give each a stop. One change from the original is stop 1, two is stop 2…"
} else if game.round.empty_stops() > 0 {
  "{game.round.empty_stops().with_noun("whale", "whales")} still to place."
} else {
  "Every whale has a stop. Is that the way the song went?"
}
