// The wall and the floor around the window, and the light that the finished window casts.
import ../game
import ../geometry/floor { skirting }
import ../geometry/frame { Frame, sill }
import ../geometry/overlap { Overlap }
import ../logic/glass { Blend, mix }
import ./svg

// The room runs well past the drawing's box on every side, and the stage crops it.
const reach = 2400.0

pub view Room() {
  <svg class="layer room" viewBox={svg.window_box} aria-hidden="true">
    <pattern id="ashlar" width="300" height="124" patternUnits="userSpaceOnUse">
      <rect width="300" height="124" fill="#34313f"/>
      <path d="M0 0h170v62h-170zM230 62h70v62h-70zM0 62h90v62h-90z" fill="#383544"/>
      <path
        d="M0 1h300M0 62h300M1 0v62M170 0v62M90 62v62M230 62v62"
        stroke="#23212c"
        stroke-width="2.5"
      />
    </pattern>
    <radialGradient id="gloom" gradientUnits="userSpaceOnUse" cx="0" cy="140" r="900">
      <stop offset="0.2" stop-color="#0b0b12" stop-opacity="0"/>
      <stop offset="1" stop-color="#0b0b12" stop-opacity="0.9"/>
    </radialGradient>
    <rect x={-reach} y={-reach} width={2.0 * reach} height={reach + skirting} fill="url(#ashlar)"/>
    <rect class="floor" x={-reach} y={skirting} width={2.0 * reach} height={reach}/>
    <path class="tiles" d={floor.dark_tiles().map(tile => svg.path(tile)).join("")}/>
    <rect class="skirting" x={-reach} y={skirting - 16.0} width={2.0 * reach} height="16"/>
    <rect x={-reach} y={-reach} width={2.0 * reach} height={2.0 * reach} fill="url(#gloom)"/>
  </svg>
  <Stonework frame={game.id.frame}/>
}

view Stonework(frame: Frame) {
  <svg class="layer stonework" viewBox={svg.window_box} aria-hidden="true">
    <path class="hood" d={svg.path(frame.outline(38.0))}/>
    <path class="joints" d={joints(frame)}/>
    <path class="reveal" d={svg.path(frame.outline(14.0))}/>
    if frame != :rose {
      <rect class="hood" x="-280" y={sill + 14.0} width="560" height="26" rx="3"/>
    }
  </svg>
}

// The joints between the stones of the arch, at every other corner of its outline.
fn joints(frame: Frame) -> Text {
  (inner, outer) = (frame.outline(14.0).corners, frame.outline(38.0).corners)
  List.filled_by(inner.size / 2, i => "M{svg.points([inner[2 * i], outer[2 * i]])}").join("")
}

// Until the window is finished, it lets in only a pale gleam.
pub view Gleam() {
  <svg class="layer gleam" viewBox={svg.window_box} aria-hidden="true">
    <path d={svg.path(floor.cast(game.id.frame.outline()))}/>
  </svg>
}

pub view Sunlight() {
  live pieces = game.design.overlaps

  <svg class="layer shafts" viewBox={svg.window_box} aria-hidden="true">
    for i, piece in @pieces key i {
      <path
        d={svg.path(floor.shaft(piece.room.center, max(piece.room.radius, 0.0)))}
        fill={blend_in(piece).color}
      />
    }
  </svg>
  <svg
    class="layer sunlight"
    viewBox={svg.window_box}
    role="img"
    aria-label="The window's colors, cast across the floor"
  >
    <g>
      for i, piece in @pieces key i {
        <path d={svg.path(floor.cast(piece.outline))} fill={blend_in(piece).color}/>
      }
    </g>
  </svg>
}

fn blend_in(piece: Overlap) -> Blend {
  solution = game.design.puzzle.solution
  mix(solution[piece.front], solution[piece.back])
}
