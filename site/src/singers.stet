// A card for each whale, from which the player listens to it and puts it on the route.
import icons { Icon }
import ./carrying { Handle }
import ./figure { Figure }
import ./game
import ./playback
import ./round { listens_allowed }
import ./route_check { RouteCheck }
import ./sketching { Sketch }
import ./whale { Whale }

pub view Singers() {
  <div class="pod">
    <ul class="singers" aria-label="The singers">
      for whale in [Whale.elder] + game.round.singers() { <Card whale={whale}/> }
    </ul>
    <RouteCheck/>
  </div>
}

view Card(whale: Whale) {
  <li class="singer" class.singing={playback.singer == whale} style.--whale={whale.color}>
    <div class="portrait">
      <Handle whale={whale} is_on_chart={false}><Figure whale={whale}/></Handle>
    </div>
    <h2>{whale.title}</h2>
    <ListenButton whale={whale}/>
    <Listens whale={whale}/>
    <Sketch whale={whale}/>
    <Note whale={whale}/>
    if whale == :elder {
      <p class="origin">"Sings the original"</p>
    } else {
      <StopButtons whale={whale}/>
    }
  </li>
}

// The button isn't `disabled`, since that would take the keyboard's focus away at every listen.
// Nor is it `aria-disabled` for its own song, or a screen reader would say so over the first moan.
view ListenButton(whale: Whale) {
  <button
    class="listen"
    class.first={whale == :elder and game.round.heard.is_empty()}
    aria-label="Listen to {whale.title}"
    aria-disabled={
      playback.listened_to != whale and (playback.is_busy or not game.round.can_listen(whale))
    }
    on.click={game.listen(whale)}
  >
    <Icon name={if playback.singer == whale { icons.volume_2 } else { icons.play }}/>
    "Listen"
  </button>
}

view Listens(whale: Whale) {
  live left = game.round.listens_left(whale)

  <p class="listens">
    <span class="pips" aria-hidden="true">
      for pip in 0..listens_allowed(game.round.sea(), whale) { <i class.spent={pip >= @left}></i> }
    </span>
    "{@left} left"
  </p>
}

view Note(whale: Whale) {
  <textarea
    class="note"
    rows="2"
    maxlength="200"
    spellcheck="false"
    aria-label="Notes on {whale.title}"
    placeholder={if whale == :elder { "What did you hear?" } else { "What changed?" }}
    value={game.voyage.notes.get(whale) else ""}
    on.input={game.write_note(whale, value)}
  ></textarea>
}

// Pressing the stop that a whale is already at takes it off the route.
view StopButtons(whale: Whale) {
  <div class="stops" role="group" aria-label="{whale.title}'s stop">
    for stop in 1..=game.round.sea().stops {
      is_here = game.round.stop_of(whale) == stop
      <button
        class.taken={game.round.guess.get(stop) is some(some(_))}
        aria-label="Put {whale.title} at stop {stop}"
        aria-pressed={is_here}
        on.click={if is_here { game.take_off_route(whale) } else { game.place(whale, stop) }}
      >
        <span>"Stop"</span>"{stop}"
      </button>
    }
  </div>
}
