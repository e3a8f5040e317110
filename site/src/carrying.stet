// Dragging a whale to a stop, from its card or from another stop.
import browser
import page
import extra/sortable/dragging
import ./figure { Figure }
import ./game
import ./geography { Spot, nearest_stop }
import ./whale { Whale }

data Grip { whale: Whale, is_from_chart: Bool }

var grip: Grip? = none

// The stop at which the whale would land if it were let go now.
pub var target: Int? = none

pub live carried = @grip?.whale

live drag = dragging.drag<Grip>(
  on.lift: lift(value),
  on.follow: aim(),
  on.drop: put_down(),
  on.cancel: let_go(),
)

task call_off_on_escape {
  run while @grip is not none

  await Window.wait_for_key("Escape")
  @drag.stop()
  let_go()
}

task scroll_near_edges {
  run while @grip is not none

  var last_frame = await Window.next_frame()
  loop {
    now = await Window.next_frame()

    // These are milliseconds. A hidden tab gets no frames, and mustn't leap when it comes back.
    @drag.scroll_near_edges(document.body, min(now - last_frame, 100.0))
    last_frame = now

    // The chart may have moved under a pointer that's still.
    aim()
  }
}

// Wraps the picture of a whale, so that it can be dragged for as long as it may be moved. A finger
// has to rest on it first, since one that moves at once is scrolling the page.
pub view Handle(whale: Whale, is_on_chart: Bool, children: view()) {
  live can_move = game.round.can_move(whale)

  <div
    class="handle"
    class.movable={@can_move}
    class.lifted={@carried == whale}
    on.pointerdown={
      if @can_move {
        @drag.begin(Grip { whale, is_from_chart: is_on_chart }, event.handle)
      }
    }
    on.touchmove={if @drag.is_lifted { event.prevent_default() }}
  >
    children()
  </div>
}

pub view CarriedWhale() {
  whale = @carried else return

  <div class="carried" style.left="{@drag.pointer.x}px" style.top="{@drag.pointer.y}px">
    <Figure whale={whale}/>
  </div>
}

fn lift(lifted: Grip) {
  @grip = lifted
  aim()
}

fn aim() {
  chart = page.rect("#chart") else return
  pointer = Spot { x: @drag.pointer.x - chart.x, y: @drag.pointer.y - chart.y }
  @target = nearest_stop(game.round.sea(), pointer, chart.width, chart.height)
}

// A whale leaves the route only if it's dragged off the chart, and not by a slip on its card.
fn put_down() {
  Grip { whale, is_from_chart } = @grip else return
  aim()
  if @target is some(stop) {
    game.place(whale, stop)
  } else if is_from_chart {
    game.take_off_route(whale)
  }

  let_go()
}

fn let_go() {
  @grip = none
  @target = none
}
