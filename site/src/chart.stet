// The chart of the sea, with the route across it and the whales that have been put on that.
import ./carrying { Handle }
import ./figure { Figure }
import ./game
import ./geography { leg, place_name, spot }
import ./scenery { Scenery }
import ./whale { Whale }

live sea = game.round.sea()

// The chart shows the player's guess until the reveal, and then the truth.
fn shown_stop(whale: Whale) -> Int? {
  if game.answer is some(answer) { answer.route.find(whale) } else { game.round.stop_of(whale) }
}

pub view Chart() {
  <section
    id="chart"
    class="chart sea-{@sea.name}"
    class.revealed={game.round.is_revealed}
    aria-label="The route"
    key={@sea}
  >
    <Scenery sea={@sea}/>
    <svg class="route" viewBox="0 0 100 100" preserveAspectRatio="none" aria-hidden="true">
      for stop in 1..=@sea.stops {
        <path d={leg(@sea, stop)} style.color={game.answer?.route[stop].color}/>
      }
    </svg>
    for stop in 1..=@sea.stops { <Stop stop={stop}/> }

    // These are in a fixed order, so that a whale keeps its element and swims to its new stop.
    for whale in Whale.all {
      if shown_stop(whale) is some(stop) { <Token whale={whale} stop={stop}/> }
    }
  </section>
}

view Stop(stop: Int) {
  <div
    class="stop"
    class.target={carrying.target == stop}
    class.taken={game.round.guess.get(stop) is some(some(_))}
    style.left="{spot(@sea, stop).x}%"
    style.top="{spot(@sea, stop).y}%"
    aria-hidden="true"
  >
    "{stop}"
  </div>
}

view Token(whale: Whale, stop: Int) {
  <div
    class="token"
    role="img"
    aria-label="{whale.title} at {place_name(@sea, stop)}"
    style.left="{spot(@sea, stop).x}%"
    style.top="{spot(@sea, stop).y}%"
  >
    <Handle whale={whale} is_on_chart={true}><Figure whale={whale}/></Handle>
    <span class="name" style.color={whale.color}>
      if stop > 0 { <b>"{stop}"</b> }
      {whale.title}
    </span>
  </div>
}
