// What makes flat color look like glass. The drawings refer to these by their ids.
import random
import ../geometry/point { Point }

const tile = 280.0

// A streak or a bubble in hand-blown glass.
data Flaw { center: Point, width: F64, height: F64 }

// Each flaw lies wholly inside the tile, so that none is cut off where the tile repeats.
fn flaws(count: Size, width: F64, height: F64) -> List<Flaw> {
  var rng = random.new(count), found = List<Flaw>()
  for _ in 0..count {
    scale = 0.4 + 0.6 * rng.float()
    (across, down) = (width * scale, height * scale)
    center = Point {
      x: across + (tile - 2.0 * across) * rng.float(),
      y: down + (tile - 2.0 * down) * rng.float(),
    }

    found.push(Flaw { center, width: across, height: down })
  }

  found
}

pub view Textures() {
  <svg class="textures" aria-hidden="true">
    <radialGradient id="sheen" cx="0.42" cy="0.36" r="0.8">
      <stop offset="0" stop-color="#fff" stop-opacity="0.2"/>
      <stop offset="0.5" stop-color="#fff" stop-opacity="0"/>
      <stop offset="0.5" stop-color="#000" stop-opacity="0"/>
      <stop offset="1" stop-color="#000" stop-opacity="0.24"/>
    </radialGradient>
    <radialGradient id="streak">
      <stop offset="0" stop-color="#fff" stop-opacity="0.085"/>
      <stop offset="1" stop-color="#fff" stop-opacity="0"/>
    </radialGradient>
    <pattern
      id="grain"
      width={tile}
      height={tile}
      patternUnits="userSpaceOnUse"
      patternTransform="rotate(18)"
    >
      <g fill="url(#streak)"><Flaws flaws={flaws(70, 13.0, 55.0)}/></g>
      <g fill="#fff" opacity="0.2"><Flaws flaws={flaws(45, 1.5, 2.4)}/></g>
    </pattern>
  </svg>
}

view Flaws(flaws: [Flaw]) {
  for i, flaw in flaws key i {
    <ellipse cx={flaw.center.x} cy={flaw.center.y} rx={flaw.width} ry={flaw.height}/>
  }
}
