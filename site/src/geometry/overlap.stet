// The pieces that the two sheets cut each other into, when they're seen together.
import ./pattern { Pattern }
import ./polygon { Circle, Polygon }

// A clue is drawn as a round badge of this radius, with its letter and its two symbols.
pub const badge_radius = 23.0

// A badge has to clear the lead around it too.
const readable_radius = badge_radius + 3.0

// `room` is a circle inside the piece.
pub data Overlap { front: Size, back: Size, outline: Polygon, room: Circle }

// Area wouldn't do as the test, since a long sliver can have plenty.
pub fn Overlap.is_readable(self) -> Bool {
  claim if result { @room.radius > @badge().radius }

  @room.radius >= readable_radius
}

pub fn Overlap.has(self, pane: Size) -> Bool { pane == @front or pane == @back }

pub fn Overlap.badge(self) -> Circle { Circle { center: @room.center, radius: badge_radius } }

pub spec fn Overlap.joins_the_sheets(self, pattern: Pattern) -> Bool {
  @front < pattern.front.panes.size <= @back < pattern.pane_count()
}

pub fn overlaps_of(pattern: Pattern) -> List<Overlap> {
  claim every piece in result { piece.joins_the_sheets(pattern) }

  var found = List<Overlap>()
  for front in pattern.panes_of(:front) {
    for back in pattern.panes_of(:back) {
      // The front's leads are straight, so its panes are convex.
      outline = pattern.outline_of(back).within(pattern.outline_of(front))
      if outline.area() > 0.001 {
        found.push(Overlap { front, back, outline, room: outline.roomiest() })
      }
    }
  }

  found
}

// Every pane has to be able to take a clue. And since two sheets can settle into nearly the same
// pattern, which makes a dull window, several panes have to straddle two on the other sheet.
pub fn suits_a_puzzle(pattern: Pattern) -> Bool {
  readable = overlaps_of(pattern).filter(piece => piece.is_readable())
  for pane in 0..pattern.pane_count() {
    if not readable.any(piece => piece.has(pane)) { return false }
  }

  readable.size >= max(pattern.front.panes.size, pattern.back.panes.size) + 5
}
