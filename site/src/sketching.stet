// The sketch on a whale's card, which has a row for each phrase.
import widgets/menus
import ./fit
import ./game
import ./pause_button { WayToPause }
import ./playback
import ./song { Moan, most_clicks }
import ./whale { Whale }
import ./wording { describe_clicks }

pub view Sketch(whale: Whale) {
  // A listen is too short to spend on scrolling. This waits a moment, or the second half of a
  // double press on Listen would land on a part.
  task come_into_view {
    run while playback.listened_to == whale

    await sleep(300ms)
    Window.scroll_into_view("sketch-{whale.name}")
  }

  <div id="sketch-{whale.name}" class="sketch" role="group" aria-label="Sketch of {whale.title}">
    <p class="heading">
      "Sketch"
      if fit.count_to_show(game.voyage.sketches, game.round.sea(), whale) is some(count) {
        <span class="changes">{count.with_noun("change", "changes")}</span>
      }
    </p>
    for phrase in 0..game.round.sea().phrases { <Row whale={whale} phrase={phrase}/> }
  </div>
}

view Row(whale: Whale, phrase: Int) {
  live own = game.voyage.sketches.own(whale, phrase)
  live shown = game.voyage.sketches.shown(whale, phrase)
  live name = "{whale.title}'s phrase {phrase + 1}"

  <div class="parts">
    <span class="index" aria-hidden="true">"{phrase + 1}"</span>
    <Picker
      whale={whale}
      name="{@name}, moan"
      words={@shown.moan?.description else "moan?"}
      is_set={@own.moan is not none}
      on.clear={game.sketch(whale, phrase, :moan(none))}
    >
      for moan in Moan.all {
        <menus.Option
          selected={@own.moan == moan}
          on.click={game.sketch(whale, phrase, :moan(moan))}
        >
          {moan.description}
        </menus.Option>
      }
    </Picker>
    <Picker
      whale={whale}
      name="{@name}, clicks"
      words={@shown.clicks.map(clicks => describe_clicks(clicks)) else "? clicks"}
      is_set={@own.clicks is not none}
      on.clear={game.sketch(whale, phrase, :clicks(none))}
    >
      for clicks in 0..=most_clicks {
        <menus.Option
          selected={@own.clicks == clicks}
          on.click={game.sketch(whale, phrase, :clicks(clicks))}
        >
          {describe_clicks(clicks)}
        </menus.Option>
      }
    </Picker>
    if whale != :elder {
      <label class="part twice" class.set={@own.is_repeated}>
        <input
          type="checkbox"
          aria-label="{@name}, twice"
          checked={@own.is_repeated}
          on.change={game.sketch(whale, phrase, :twice(checked))}
        />
        "twice"
      </label>
    }
  </div>
}

// Shows a moan or a count of clicks. Its list has `children`, and then a way to clear the part.
view Picker(whale: Whale, name: Str, words: Str, is_set: Bool, on.clear, children: view()) {
  <menus.Select
    class="part"
    class.set={is_set}
    aria-label={name}
    aria-description={if is_set or whale == :elder { none } else { some("Follows the Elder") }}
    popup_label={name}
  >
    view label() { {words} }
    <WayToPause/>
    children()
    <menus.Option selected={not is_set} on.click={on.clear()}>
      if whale == :elder { "Leave blank" } else { "Follow the Elder" }
    </menus.Option>
  </menus.Select>
}
