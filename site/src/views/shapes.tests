// Helpers that read shapes back from the page.
import test_tabs { BrowserTab }
import ../geometry/point { Point }
import ../geometry/polygon { Polygon }

// Reads the pairs of numbers in a text, whatever is between them.
fn points_of(written: Str) -> List<Point> {
  var text: Text = written
  for mark in ["translate(", ")", "M", "Z", ","] { text = text.replace(mark, " ") }
  numbers = text.words().list().filter_map(word => word.to_float())
  List.filled_by(numbers.size / 2, i => Point { x: numbers[2 * i], y: numbers[2 * i + 1] })
}

pub fn points_in(tab: BrowserTab, target: Str, attribute: Str) -> List<Point> {
  points_of(tab.attribute(target, attribute) else panic("there's no such attribute"))
}

pub fn shape(tab: BrowserTab, target: Str) -> Polygon {
  Polygon { corners: points_in(tab, target, "d") }
}

// The closed shapes of a path that has several.
pub fn shapes_in(tab: BrowserTab, target: Str) -> List<Polygon> {
  path = tab.attribute(target, "d") else panic("a path has a d")
  path.split('Z')
    .list()
    .filter(part => not part.is_empty())
    .map(part => Polygon { corners: points_of(part) })
}
