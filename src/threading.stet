// What it means for a move to leave a rope threaded as it was. This is only for claims to use.

import ./grid { Axis, Point, Side, Site, is_before, shoelace, side_of }
import ./scenery { Corner, Shift }
import ./sweep { Node }

// The part of a move that's along one axis. `corners`, `start` and `end` are where things end up,
// and nothing goes further than `distance` along either axis.
pub spec data Slide {
  corners: List<Corner>,
  shift: Shift,
  start: Site,
  end: Site,
  distance: Int,
  axis: Axis,
}

pub spec fn Slide.across(self) -> Axis {
  if @axis is :x { :y } else { :x }
}

// Where a corner is when this slide begins. The one along y comes second.
pub spec fn Slide.before(self, corner: Size) -> Site {
  require corner < @corners.size

  was = @shift.was.get(corner - @shift.first) else @corners[corner].at
  Site {
    id: corner,
    at: if @axis is :x { was } else { Point { x: @corners[corner].at.x, y: was.y } },
  }
}

// Where a corner or an end is when this slide is over.
pub spec fn Slide.after(self, site: Site) -> Site {
  goal = if site.id == @start.id {
    @start.at
  } else if site.id == @end.id {
    @end.at
  } else {
    @corners.get(site.id)?.at else site.at
  }

  Site {
    ..site,
    at: if @axis is :x { Point { ..site.at, x: goal.x } } else { Point { ..site.at, y: goal.y } },
  }
}

// Says that a site is between two others on an axis.
pub spec fn is_level(a: Site, site: Site, b: Site, across: Axis) -> Bool {
  is_before(a, site, across) == is_before(site, b, across)
}

// Says that a site and a span could meet, if each went the whole distance toward the other.
pub spec fn Slide.could_meet(self, a: Site, b: Site, site: Site) -> Bool {
  opaque

  (along, gap) = (site.at.along(@axis), 2 * @distance)
  height = (b.at.along(@across()) - a.at.along(@across())).abs()
  site.id != a.id
    and site.id != b.id
    and is_level(a, site, b, @across())
    and grid.overlap(a.at.along(@axis), b.at.along(@axis), along - gap, along + gap)
    and shoelace(a.at, b.at, site.at).abs() <= gap * height
}

// Says that the shift's distance is true.
pub spec fn is_bounded(shift: Shift, corners: [Corner]) -> Bool {
  shift.distance >= 0 and every i, corner in corners {
    if shift.has(i) {
      shift.was[i - shift.first].steps_to(corner.at) <= shift.distance
    }
  }
}
