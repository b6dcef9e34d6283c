import codec

// The distance between two colors, by the "redmean" estimate of how different they look. Black and
// white are about 765 apart.
fn difference(one: Str, other: Str) -> F64 {
  (a, b) = (channels(one), channels(other))
  red = (a[0] + b[0]) / 512.0
  squares = List.filled_by(3, i => (a[i] - b[i]).powi(2))
  ((2.0 + red) * squares[0] + 4.0 * squares[1] + (3.0 - red) * squares[2]).sqrt()
}

fn channels(color: Str) -> List<F64> {
  bytes = codec.from_hex(color[1..]) else panic("a color is written as #rrggbb")
  bytes.map(byte => F64(byte))
}

test "no two blends look alike" {
  for a in Blend.all {
    for b in Blend.all { expect a == b or difference(a.color, b.color) > 130.0 }
  }
}

test "the glasses mix as paints do" {
  expect mix(:gold, :ruby) == :orange
  expect mix(:gold, :cobalt) == :green
  expect mix(:cobalt, :ruby) == :violet
  expect mix(:pearl, :ruby) == :pink
}
