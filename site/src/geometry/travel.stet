// How the keyboard gets from one pane to another.
import ./overlap { Overlap }
import ./pattern { Pattern }

pub type Arrow = left | right | up | down

// Left and right go through a sheet in reading order. If all four arrows went by direction, some
// panes, such as the middle of a rose, would never be the best match, and couldn't be reached.
pub fn next_pane(pattern: Pattern, from: Size, arrow: Arrow) -> Size {
  panes = pattern.panes_of(pattern.side_of(from))
  match arrow {
    :left => panes[(from - panes[0] - 1).floor_mod(panes.size)]
    :right => panes[(from - panes[0] + 1) % panes.size]
    :up => nearest(pattern, from, -1.0)
    :down => nearest(pattern, from, 1.0)
  }
}

// The nearest pane below this one, or above it if `sign` is negative. At the edge, it stays put.
fn nearest(pattern: Pattern, from: Size, sign: F64) -> Size {
  start = pattern.outline_of(from).centroid()
  ahead = pattern.panes_of(pattern.side_of(from))
    .map(pane => (pane, pattern.outline_of(pane).centroid() - start))
    .filter(((_, offset)) => offset.y * sign > 0.4 * offset.length())

  (pane, _) = ahead.min_by(((_, offset)) => offset.length() + offset.x.abs()) else return from
  pane
}

// The pane on the other sheet that covers most of this one.
pub fn pane_across(overlaps: [Overlap], from: Size) -> Size {
  largest = overlaps.filter(piece => piece.has(from)).max_by(piece => piece.outline.area())
    else panic("both sheets fill the frame")
  if from == largest.front { largest.back } else { largest.front }
}
