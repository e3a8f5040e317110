// A tab for each sea, with the player's record there.
import widgets/tabs
import ./game
import ./sea { Sea }

pub view Seas(children: view()) {
  <tabs.Tabs
    id="seas"
    class="seas"
    aria-label="Seas"
    items={Sea.all}
    selected={game.logbook.sea}
    on.select={game.sail_to(value)}
  >
    view label(sea) {
      voyage = game.logbook.voyage(sea)
      <span class="title">{sea.title}</span>
      <small>
        "{sea.stops} singers"
        if voyage.finished > 0 {
          <span class="record">"{voyage.solved} of {voyage.finished} solved"</span>
        }
      </small>
    }
  </tabs.Tabs>
  <tabs.Panel id="seas" class="voyage">children()</tabs.Panel>
}
