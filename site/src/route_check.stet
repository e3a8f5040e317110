// What the player's sketches say of her route. fit.stet works it out.
import ./fit
import ./game
import ./wording { describe_misfit }

live sea = game.round.sea()

// The bottom bar shows the first of these too.
pub live misfits = fit.misfits(game.voyage.sketches, @sea, game.round.guess)

// It isn't a live region, since it changes during listens.
pub view RouteCheck() {
  <ul class="route-check" aria-label="Your route, by your sketches" style.--pairs={@sea.stops}>
    for misfit in @misfits {
      <li class="misfit">{describe_misfit(misfit)}</li>
    }
    if fit.fits(game.voyage.sketches, @sea, game.round.guess) {
      <li class="fits">"Your sketches fit this route."</li>
    }
  </ul>
}
