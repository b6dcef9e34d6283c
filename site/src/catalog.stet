// The windows that can be played. Each is made from its name, so it's the same for everyone.
import random { Rng }
import ./geometry/frame { Frame }
import ./geometry/overlap
import ./geometry/pattern { Pattern }
import ./logic/solver { Foresight }

pub const windows_per_frame = 18

pub type Number = Int where 1 <= it <= windows_per_frame

pub data WindowId { frame: Frame, number: Number }

pub const first = WindowId { frame: :chapel, number: 1 }

pub fn windows_of(frame: Frame) -> List<WindowId> {
  List.filled_by(windows_per_frame, i => WindowId { frame, number: i + 1 })
}

pub fn all() -> List<WindowId> { Frame.all.flat_map(frame => windows_of(frame)) }

// The form that's used in an address and in storage, such as "rose-3".
pub fn WindowId.slug(self) -> Text { "{@frame.name}-{@number}" }

pub fn WindowId.from_slug(slug: Str) -> WindowId? { all().first_where(id => id.slug() == slug) }

// Larger frames take more looking ahead, and so do the windows after the first six of each.
pub fn WindowId.foresight(self) -> Foresight {
  Int(@frame) + (if @number > 6 { 1 } else { 0 })
}

// The pattern has a stream of its own, so that it can be drawn without setting the puzzle.
pub fn WindowId.pattern(self) -> Pattern {
  var rng = random.stream(@seed(), 0)
  loop {
    pattern = Pattern(@frame, edit rng)
    if overlap.suits_a_puzzle(pattern) { return pattern }
  }
}

pub fn WindowId.puzzle_rng(self) -> Rng { random.stream(@seed(), 1) }

fn WindowId.seed(self) -> Int { 1000 * Int(@frame) + @number }
