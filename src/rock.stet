// Solids that touch or overlap are one rock to a player, however the level has it cut up.

import ./gap
import ./grid { Site }
import ./scenery { Scenery }

// The solids of one rock. It may be a whole level, so it's only explored as far as it has to be.
pub type Rock { found: Set<Size> = Set(), unexplored: Deque<Size> = Deque() }

pub fn Rock.new() -> Rock { Rock {} }

// Tests whether a corner's own rock is between it and a site that's outside the scenery. What's
// been found of that rock is kept, since the next corner is likely to be on it too.
pub fn Rock.hides(edit self, corner: Size, site: Site, scenery: Scenery) -> Bool {
  own = scenery.corners[corner].solid
  if not @found.has(own) {
    self = Rock()
    @add(own)
  }

  in_the_way = Set.of(solids_between(scenery.site(corner), site, scenery))
  if in_the_way.is_empty() { return false }
  if in_the_way.any(solid => @found.has(solid)) { return true }
  while @unexplored.pop_front() is some(solid) {
    touching = neighbors(solid, scenery)
    for other in touching { @add(other) }
    if touching.any(other => in_the_way.has(other)) { return true }
  }

  false
}

fn Rock.add(edit self, solid: Size) {
  if @found.has(solid) { return }
  @found.add(solid)
  @unexplored.push_back(solid)
}

// Returns the solid of each edge that the line from a to b crosses. Which of the edges that meet at
// a it crosses is only a matter of their nudges, so those are left out. If it goes into a rock
// there, it still has to come out.
pub fn solids_between(a: Site, b: Site, scenery: Scenery) -> List<Size> {
  scenery.near(a.at, b.at, 0).filter_map(edge => {
    (from, to) = (scenery.site(edge), scenery.site(scenery.corners[edge].next))
    is_crossed = grid.area(from.at, to.at, a.at) != 0 and grid.crosses(a, b, from, to)
    if is_crossed { scenery.corners[edge].solid } else { none }
  })
}

// Returns the solid of each edge that touches this solid's outline.
fn neighbors(solid: Size, scenery: Scenery) -> List<Size> {
  (first, count) = (scenery.solids[solid].first, scenery.solids[solid].polygon.vertices.size)
  scenery.corners[first..first + count].flat_map(a => {
    b = scenery.corners[a.next]
    scenery.near(a.at, b.at, 2).filter_map(edge => {
      c = scenery.corners[edge]
      is_touching = c.solid != solid
        and gap.between(a.place, b.place, c.place, scenery.corners[c.next].place) < gap.least
      if is_touching { c.solid } else { none }
    })
  })
}
