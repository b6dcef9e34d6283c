// The shapes of the openings in the wall. Each is convex, and both of its sheets fill it.
import math { pi, tau }
import ./point { Point, polar }
import ./polygon { Polygon }

pub type Frame = chapel | lancet | rose

// The y of the lowest edge, which is the same for every frame.
pub const sill = 270.0

pub const rose_radius = 270.0

// The outline, pushed out by `margin` on every side.
pub fn Frame.outline(self, margin: F64 = 0.0) -> Polygon {
  match self {
    :chapel => arch(220.0 + margin, -30.0, 0.0, sill + margin)
    :lancet => arch(220.0 + margin, 40.0, 108.0, sill + margin)
    :rose => Polygon {
      corners: List.filled_by(60, i => polar(tau * F64(i) / 60.0, rose_radius + margin)),
    }
  }
}

const arc_steps = 16

// Two arcs rise from the sides at the height `spring`, and meet at the top. Each has its center
// `offset` past the middle, so 0 gives a round arch, and more gives a sharper one.
fn arch(half_width: F64, spring: F64, offset: F64, bottom: F64) -> Polygon {
  radius = half_width + offset
  sweep = (offset / radius).acos()
  left = List.filled_by(arc_steps + 1, step => {
    Point { x: offset, y: spring } + polar(pi + sweep * F64(step) / F64(arc_steps), radius)
  })

  right = left[..arc_steps].reversed().map(corner => corner.mirrored())
  base = Point { x: half_width, y: bottom }
  Polygon { corners: left + right + [base, base.mirrored()] }
}
