// What it means for a move to leave a rope threaded as it was. This is only for claims to use.

import ./grid { Axis, Point, Side, Site, is_before, shoelace, side_of }
import ./scenery { Corner, Scenery, Shift }
import ./sweep { Node }

// Says that one path became another by a slide along x and then one along y, which both kept the
// sides. The scenery has already made its shift.
pub spec fn is_swept(path: [Node], moved: [Node], scenery: Scenery, shift: Shift) -> Bool {
  opaque

  path.size >= 2
    and moved.size >= 2
    and any halfway: List<Node> { is_swept_by(path, halfway, moved, scenery, shift) }
}

pub spec fn is_swept_by(
  path: [Node],
  halfway: [Node],
  moved: [Node],
  scenery: Scenery,
  shift: Shift,
) -> Bool {
  require path.size >= 2, moved.size >= 2

  (start, end) = (moved[0].site, moved[moved.size - 1].site)
  by_ends = max(path[0].site.at.steps_to(start.at), path[path.size - 1].site.at.steps_to(end.at))
  first = Slide { scenery, shift, start, end, distance: max(shift.distance, by_ends), axis: :x }
  first.keeps_sides(path, halfway) and Slide { ..first, axis: :y }.keeps_sides(halfway, moved)
}

// The part of a move that's along one axis. `scenery`, `start` and `end` are where things end up,
// and nothing goes further than `distance` along either axis.
pub spec data Slide {
  scenery: Scenery,
  shift: Shift,
  start: Site,
  end: Site,
  distance: Int,
  axis: Axis,
}

pub spec fn Slide.across(self) -> Axis {
  if @axis is :x { :y } else { :x }
}

// Where a corner is when this slide begins. The one along y comes second.
pub spec fn Slide.before(self, corner: Size) -> Site {
  require corner < @scenery.corners.size

  was = @shift.was.get(corner - @shift.first) else @scenery.corners[corner].at
  Site {
    id: corner,
    at: if @axis is :x { was } else { Point { x: @scenery.corners[corner].at.x, y: was.y } },
  }
}

// Where a corner or an end is when this slide is over.
pub spec fn Slide.after(self, site: Site) -> Site {
  goal = if site.id == @start.id {
    @start.at
  } else if site.id == @end.id {
    @end.at
  } else {
    @scenery.corners.get(site.id)?.at else site.at
  }

  Site {
    ..site,
    at: if @axis is :x { Point { ..site.at, x: goal.x } } else { Point { ..site.at, y: goal.y } },
  }
}

// Says that a site is between two others on an axis.
pub spec fn is_level(a: Site, site: Site, b: Site, across: Axis) -> Bool {
  is_before(a, site, across) == is_before(site, b, across)
}

// Says that a site and a span could meet, if each went the whole distance toward the other.
pub spec fn Slide.could_meet(self, a: Site, b: Site, site: Site) -> Bool {
  opaque

  (along, gap) = (site.at.along(@axis), 2 * @distance)
  height = (b.at.along(@across()) - a.at.along(@across())).abs()
  site.id != a.id
    and site.id != b.id
    and is_level(a, site, b, @across())
    and grid.overlap(a.at.along(@axis), b.at.along(@axis), along - gap, along + gap)
    and shoelace(a.at, b.at, site.at).abs() <= gap * height
}

// Says that every bend, and every corner that a span could meet, is still on the same side of the
// same stretch of rope. So a bend has only let go if the rope now passes clear of it, and a corner
// that would have got through the rope has become a bend.
pub spec fn Slide.keeps_sides(self, path: [Node], moved: [Node]) -> Bool {
  opaque

  path.size >= 2
    and moved.size >= 2
    and moved[0].site == @after(path[0].site)
    and moved[moved.size - 1].site == @after(path[path.size - 1].site)
    and any places: List<Int> { @keeps_sides_at(path, moved, places) }
}

// `places` says how far along the new path each old node is, so that one lap around a post can't
// stand in for another.
pub spec fn Slide.keeps_sides_at(self, path: [Node], moved: [Node], places: [Int]) -> Bool {
  opaque

  places.size == path.size
    and (every i, node in path { @passes(moved, places[i], node.site, node.side) })
    and every i in 1..path.size {
      (a, b) = (path[i - 1].site, path[i].site)
      places[i - 1] <= places[i] and every corner in 0..@scenery.corners.size {
        site = @before(corner)
        if @could_meet(a, b, site) {
          any place in places[i - 1]..=places[i] {
            @passes(moved, place, site, side_of(a, b, site))
          }
        }
      }
    }
}

// Says that the new path has a site on the given side, either as the bend at `place` or as
// something that the span before that goes past.
pub spec fn Slide.passes(self, moved: [Node], place: Int, was: Site, side: Side) -> Bool {
  is_on_side(moved, place, @after(was), side, @across())
}

pub spec fn is_on_side(moved: [Node], place: Int, site: Site, side: Side, across: Axis) -> Bool {
  opaque

  b = moved.get(place) else return false
  if b.site == site and b.side == side { return true }
  a = moved.get(place - 1) else return false
  is_level(a.site, site, b.site, across) and side_of(a.site, b.site, site) == side
}

// Says that the shift's distance is true.
pub spec fn is_bounded(shift: Shift, corners: [Corner]) -> Bool {
  shift.distance >= 0 and every i, corner in corners {
    if shift.has(i) {
      shift.was[i - shift.first].steps_to(corner.at) <= shift.distance
    }
  }
}
