// A card for each whale, from which the player listens to it.
import icons { Icon }
import ./figure { Figure }
import ./game
import ./playback
import ./round { listens_allowed }
import ./whale { Whale }

pub view Singers() {
  <ul class="singers" aria-label="The singers">
    for whale in [Whale.elder] + game.round.singers() { <Card whale={whale}/> }
  </ul>
}

view Card(whale: Whale) {
  <li class="singer" class.singing={playback.singer == whale} style.--whale={whale.color}>
    <div class="portrait"><Figure whale={whale}/></div>
    <h2>{whale.title}</h2>
    <ListenButton whale={whale}/>
    <Listens whale={whale}/>
  </li>
}

// The button isn't `disabled`, since that would take the keyboard's focus away at every listen.
view ListenButton(whale: Whale) {
  <button
    class="listen"
    class.first={whale == :elder and game.round.heard.is_empty()}
    aria-label="Listen to {whale.title}"
    aria-disabled={playback.is_playing or not game.round.can_listen(whale)}
    on.click={game.listen(whale)}
  >
    <Icon name={if playback.singer == whale { icons.volume_2 } else { icons.play }}/>
    "Listen"
  </button>
}

view Listens(whale: Whale) {
  live left = game.round.listens_left(whale)

  <p class="listens">
    <span class="pips" aria-hidden="true">
      for pip in 0..listens_allowed(game.round.sea(), whale) { <i class.spent={pip >= @left}></i> }
    </span>
    "{@left} left"
  </p>
}
