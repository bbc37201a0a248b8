// The terminal is silent, so a note spreads over the floor as a ring of its color, and so does the
// opening of a door.
import ./crossing { Crossing }
import ./palette { Percent, Rgb }
import ./room { Figure, Spot }

pub const frame_time = 70ms
pub const max_radius = 7
const note_radius = 3

// A ring is this many tiles from its source, counted in steps.
pub type Radius = Int where 1 <= it <= max_radius

pub type Ripple { source: Spot, color: Rgb, radius: Radius, strength: Percent }

// The rings that the latest turn set off, as they are at this radius.
pub fn after_turn(now: Crossing, radius: Radius) -> List<Ripple> {
  var rings = List<Ripple>()
  for figure in Figure.all {
    if radius <= note_radius
        and now.step_on(now.turn(), figure) is some(step)
        and step.note is some(note) {
      color = palette.note_color(note)
      rings.push(Ripple { source: step.to, color, radius, strength: 36 - 9 * radius })
    }
  }

  for index, door in now.room.doors {
    if now.opened_on[index] == now.turn() {
      rings.push(Ripple {
        source: door.spot,
        color: palette.gold,
        radius,
        strength: 56 - 7 * radius,
      })
    }
  }

  rings
}

pub fn tint(paper: Rgb, spot: Spot, rings: [Ripple]) -> Rgb {
  var tinted = paper
  for ring in rings {
    distance = (spot.x - ring.source.x).abs() + (spot.y - ring.source.y).abs()
    if distance == ring.radius { tinted = tinted.mix(ring.color, ring.strength) }
  }

  tinted
}
