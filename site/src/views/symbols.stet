// The symbol of each glass, and the badge that shows a blend as two of them.
import ../geometry/overlap { badge_radius }
import ../geometry/point { Point }
import ../geometry/polygon { Circle }
import ../logic/board { Standing }
import ../logic/glass { Blend, Glass, Symbol }
import ./svg

// Where a badge's tick or cross goes, with its outline.
const verdict = Circle { center: Point { x: 13.5, y: -13.5 }, radius: 8.0 }

// Each fits a square of 20 around the origin.
table drawing(symbol: Symbol) -> Str {
  :heart => "M0 9C-6 4.5-9.5 1-9.5-3.2A5 5 0 0 1 0-5.2A5 5 0 0 1 9.5-3.2C9.5 1 6 4.5 0 9Z"
  :star  => "M0-9.6L2.9-3.2 9.9-2.4 4.7 2.3 6.1 9.2 0 5.7-6.1 9.2-4.7 2.3-9.9-2.4-2.9-3.2Z"
  :moon  => "M2.5-9A9.2 9.2 0 1 0 9 3.6A7.4 7.4 0 0 1 2.5-9Z"
  :ring  => "M0-9A9 9 0 1 0 0 9A9 9 0 1 0 0-9ZM0-4.6A4.6 4.6 0 1 1 0 4.6A4.6 4.6 0 1 1 0-4.6Z"
}

// No two glasses have the same drawing.
claim every a: Glass {
  every b: Glass { a == b or drawing(a.symbol) != drawing(b.symbol) }
}

// A glass's symbol, for use inside a drawing.
pub view Mark(glass: Glass, x: F64 = 0.0, y: F64 = 0.0, scale: F64 = 1.0) {
  <path
    class="mark {glass.name}"
    data-symbol={glass.symbol.name}
    d={drawing(glass.symbol)}
    transform="translate({x} {y}) scale({scale})"
  />
}

// Each glass has its own corner of the label, so that notes can be compared at a glance.
pub fn note_spot(glass: Glass) -> Point {
  Point { x: 20.0 * F64(Int(glass) % 2) - 10.0, y: 20.0 * F64(Int(glass) / 2) - 10.0 }
}

// A dark disc, ringed with the blend's color, that has the symbols of its two glasses.
pub view Badge(blend: Blend, letter: Str = "", standing: Standing = :open) {
  live y = if letter.is_empty() { 0.0 } else { 4.0 }

  <circle class="disc" r={badge_radius - 1.5} stroke={blend.color}/>
  <text y="-7.5">{letter}</text>
  <Mark glass={blend.first} x={-9.0} y={@y} scale={0.85}/>
  <Mark glass={blend.second} x={9.0} y={@y} scale={0.85}/>
  if standing != :open {
    <g class="verdict" transform={svg.moved_to(verdict.center)}>
      <circle r={verdict.radius - 1.0}/>
      <path d={if standing == :made { "M-4 0l3 3 5-6" } else { "M-3-3l6 6m0-6l-6 6" }}/>
    </g>
  }
}

// A disc of one glass, with its symbol.
pub view Roundel(glass: Glass) {
  <g class="roundel">
    <circle r="17" fill={glass.color}/>
    <Mark glass={glass} scale={1.1}/>
  </g>
}
