// The window that's being played.
import ./catalog { WindowId }
import ./design { Design }
import ./geometry/pattern { Side }
import ./logic/board { Board }

pub var id = catalog.first
pub var design = Design(@id)
pub var board = Board(@design.puzzle)

// The sheet that's on top, and takes the clicks, while the two are together.
pub var side = Side.front
