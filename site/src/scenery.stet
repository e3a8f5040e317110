// The parts of the chart that never move: an island by each stop, and the shallows round it.
import ./geography { contour, is_northern, place_name, spot }
import ./sea { Sea }

const depth_lines = [92.0, 70.0, 51.0, 36.0]

pub view Scenery(sea: Sea) {
  for stop in 0..=sea.stops { <Island sea={sea} stop={stop}/> }
}

view Island(sea: Sea, stop: Int) {
  live seed = 10 * Int(sea) + stop

  <div class="island" class.northern={is_northern(sea, stop)} style.left="{spot(sea, stop).x}%">
    <svg viewBox="-150 -100 300 200" aria-hidden="true">
      for radius in depth_lines key "{radius}" {
        <path class="shallows" d={contour(@seed, radius)}/>
      }
      <path class="land" d={contour(@seed, 25.0)}/>
      <path class="hills" d={contour(@seed, 14.0)}/>
    </svg>
    <span>{place_name(sea, stop)}</span>
  </div>
}
