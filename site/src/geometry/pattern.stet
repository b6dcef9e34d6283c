// The two sheets of a window. The front has straight leads and the back has curved ones, so they
// can be told apart when one is seen through the other.
import random { Rng }
import ./frame { Frame, sill }
import ./point { Point }
import ./polygon { Polygon }
import ./sheet { Sheet, Style }
import ./sites

pub type Side = front | back

pub fn Side.other(self) -> Side {
  if self == :front { :back } else { :front }
}

// The front's panes are numbered first, and then the back's.
pub data Pattern { frame: Frame, front: Sheet, back: Sheet }

pub fn Pattern.new(frame: Frame, edit rng: Rng) -> Pattern {
  folds: Size = rng.between(4, 8)
  focus = if frame == :rose { Point {} } else { Point { y: sill * (1.1 * rng.float() - 0.1) } }
  front = cut_sheet(frame, :straight, folds, edit rng)
  Pattern { frame, front, back: cut_sheet(frame, :petals(focus), folds, edit rng) }
}

fn cut_sheet(frame: Frame, style: Style, folds: Size, edit rng: Rng) -> Sheet {
  opening = frame.outline()
  loop {
    var centers = scatter(frame, opening, folds, edit rng)
    for _ in 0..rng.between(1, 3) { centers = sites.relaxed(opening, centers) }
    if Sheet.cut(opening, sites.in_reading_order(centers), style) is some(sheet) { return sheet }
  }
}

fn scatter(frame: Frame, opening: Polygon, folds: Size, edit rng: Rng) -> List<Point> {
  match frame {
    :chapel => sites.mirrored(edit rng, opening, rng.between(7, 8))
    :lancet => sites.mirrored(edit rng, opening, rng.between(11, 13))
    :rose => sites.rotated(edit rng, folds, 14.ceil_div(folds))
  }
}

pub fn Pattern.pane_count(self) -> Size { @front.panes.size + @back.panes.size }

pub fn Pattern.side_of(self, pane: Size) -> Side {
  if pane < @front.panes.size { :front } else { :back }
}

pub fn Pattern.panes_of(self, side: Side) -> List<Size> {
  List.filled_by(@pane_count(), pane => Size(pane)).filter(pane => @side_of(pane) == side)
}

pub fn Pattern.outline_of(self, pane: Size) -> read Polygon {
  first_back = @front.panes.size
  if pane < first_back { @front.panes[pane] } else { @back.panes[pane - first_back] }
}

// The pairs of panes that share an edge, on both sheets.
pub fn Pattern.edges(self) -> List<(Size, Size)> {
  first_back = @front.panes.size
  @front.leads.map(lead => lead.panes)
    + @back.leads.map(lead => (lead.panes.0 + first_back, lead.panes.1 + first_back))
}

// The course of the edge that two panes share, if they do.
pub fn Pattern.lead_between(self, a: Size, b: Size) -> List<Point>? {
  index = try @edges().find((min(a, b), max(a, b)))
  (@front.leads + @back.leads)[index].line
}
