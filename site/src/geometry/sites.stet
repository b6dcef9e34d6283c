// A sheet starts as a few sites. Each grows into a pane, which takes the glass that's nearer to it
// than to any other. The sites are placed symmetrically, so the pattern looks designed.
import math { tau }
import random { Rng }
import ./frame { rose_radius, sill }
import ./point { Point, polar }
import ./polygon { Polygon }

// Sites for an arch, with a few on its axis and the rest in pairs.
pub fn mirrored(edit rng: Rng, opening: Polygon, count: Size) -> List<Point> {
  pairs = (count - rng.between(2, 3)) / 2
  var sites = List<Point>()
  while sites.size < 2 * pairs {
    site = Point { x: sill * rng.float(), y: sill * (2.0 * rng.float() - 1.0) }
    if opening.depth_of(site) > 0.0 { sites.extend([site, site.mirrored()]) }
  }

  while sites.size < count {
    sites.push(Point { y: 0.85 * sill * (2.0 * rng.float() - 1.0) })
  }

  sites
}

// Sites for a rose, with one in the middle and `rings` of `folds` each around it. A ring either
// lies on the rose's spokes, or halfway between them, or comes with its mirror image.
pub fn rotated(edit rng: Rng, folds: Size, rings: Size) -> List<Point> {
  wedge = tau / F64(folds)
  var sites: List<Point> = [Point {}], left: Int = rings
  while left > 0 {
    radius = rose_radius * (0.3 + 0.65 * rng.float())
    turn = 0.1 + 0.3 * rng.float()
    turns: List<F64> = if left >= 2 and rng.chance(0.4) {
      [turn, -turn]
    } else {
      [0.5 * F64(rng.below(2))]
    }

    for offset in turns {
      for fold in 0..folds {
        sites.push(polar(wedge * (F64(fold) + offset) - tau / 4.0, radius))
      }
    }

    left -= turns.size
  }

  sites
}

// The part of the opening that's nearest to one site.
pub fn cell(opening: Polygon, sites: [Point], index: Size) -> Polygon {
  site = sites[index]
  var part = copy opening
  for i, other in sites {
    if i != index { part = part.cut(site.toward(other, 0.5), site - other) }
  }

  part
}

// Moves each site to the middle of its cell, which evens out the panes' sizes.
pub fn relaxed(opening: Polygon, sites: [Point]) -> List<Point> {
  List.filled_by(sites.size, index => cell(opening, sites, index).centroid())
}

// From the top down, and then from the left. The rounding keeps a mirrored pair level.
pub fn in_reading_order(sites: [Point]) -> List<Point> {
  sites.sorted_by(site => (site.y.round().to_int_clamped(), site.x.round().to_int_clamped()))
}
