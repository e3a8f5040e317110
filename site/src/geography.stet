// The invented seas: where their stops are, what they're called, and the shapes of their islands.
import math { pi, tau }
import random
import ./sea { Sea }

pub data Spot { x: F64, y: F64 }

const names: List<List<Text>> = [
  ["Cradle Bay", "Glow Reef", "Turtle Cay", "Moon Atoll"],
  ["Otter Cove", "The Tangles", "Selkie Rock", "Urchin Bank", "Fog Head"],
  ["Last Light", "Lone Peak", "Petrel Isle", "The Smokes", "Tern Rock", "Far Haven"],
  ["Thaw Bay", "Blue Berg", "Krill Bank", "The Teeth", "Skua Floe", "Still Cape", "World's End"],
]

pub fn place_name(sea: Sea, stop: Int) -> Text { names[Int(sea)][stop] }

// Where a stop is, in percent of the chart's width and height. The stops zigzag from west to east,
// which leaves room for their whales on a narrow screen.
pub fn spot(sea: Sea, stop: Int) -> Spot {
  Spot {
    x: 10.0 + 80.0 * F64(stop) / F64(sea.stops),
    y: (if is_northern(sea, stop) { 37.0 } else { 63.0 }) + 3.0 * F64(stop * 5 + Int(sea)).sin(),
  }
}

pub fn is_northern(sea: Sea, stop: Int) -> Bool { (stop + Int(sea)) % 2 == 1 }

// The stop after the Elder's that's nearest to a point, or none if that's off the chart. The point
// and the chart's size are in pixels.
pub fn nearest_stop(sea: Sea, point: Spot, width: F64, height: F64) -> Int? {
  if not (0.0 <= point.x <= width and 0.0 <= point.y <= height) { return none }
  List.filled_by(sea.stops, index => index + 1).min_by(stop => {
    Spot { x, y } = spot(sea, stop)
    (x * width / 100.0 - point.x).hypot(y * height / 100.0 - point.y).to_int_clamped()
  })
}

// The SVG path of the leg that arrives at this stop, on a chart that's 100 by 100.
pub fn leg(sea: Sea, stop: Int) -> Text {
  from = spot(sea, stop - 1)
  to = spot(sea, stop)
  middle = (from.x + to.x) / 2.0
  "M{from.x} {from.y}C{middle} {from.y} {middle} {to.y} {to.x} {to.y}"
}

// The SVG path of a ragged ring round the origin. Rings that share a seed nest like a chart's depth
// lines, and the wider ones are smoother.
pub fn contour(seed: Int, radius: F64) -> Text {
  var rng = random.new(seed)
  ripples = List.filled_by(14, _ => (rng.float(), tau * rng.float()))
  points = List.filled_by(120, step => {
    angle = pi * F64(step) / 60.0
    reach = radius + raggedness(ripples, angle, radius)
    "{(1.8 * reach * angle.cos()).to_fixed(1)} {(reach * angle.sin()).to_fixed(1)}"
  })

  "M{points.join("L")}Z"
}

fn raggedness(ripples: [(F64, F64)], angle: F64, radius: F64) -> F64 {
  var total = 0.0
  for index, (strength, phase) in ripples {
    waves = F64(index + 2)
    height = strength * radius.sqrt() * 2.6 / waves / (1.0 + waves * radius / 500.0)
    total += height * (waves * angle + phase + radius / 90.0).sin()
  }

  total
}
