// The solid polygons that a rope wraps around and bodies bump into.

part proofs/scenery

import math { tau }
import ./box_tree { Bounds, BoxTree, Reach }
import ./clearance
import ./grid { Point, Side, Site, Vec }
import ./speed { Velocity, top_speed }

pub type Friction = F64 where 0.0 <= it <= 10.0
pub type Sharpness = F64 where 0.0 <= it <= 1e6

// A corner of a polygon, in millimeters from the polygon's origin. Its sharpness is how fast it
// saws the rope, and at 0 it does no harm.
pub data Vertex { x: grid.Coordinate, y: grid.Coordinate, sharpness: Sharpness = 0.0 }

// A piece of scenery. It may be concave, go around either way, and touch or overlap others.
pub data Polygon {
  // Where it starts out in the world. It also turns about this point.
  origin: Point = Point { x: 0, y: 0 },
  vertices: List<Vertex>,
  // Its coefficient of friction, for both the rope and the bodies.
  friction: Friction = 0.0,
}

// Each case has the polygon's index.
pub type BadPolygon = too_few_vertices(Size) | outside_world(Size) | touches_itself(Size)

// Rounding moves each corner of a turned polygon by up to 0.71 mm, which could turn a thinner part
// inside out.
const min_thickness = 2.0

// Each corner is also the start of an edge, which goes to `next` and has the solid on its left.
pub data Corner {
  solid: Size,
  previous: Size,
  next: Size,
  sharpness: Sharpness,
  // Forces use the exact place, and the rope's path uses the nearest point of the grid.
  place: Vec,
  at: Point,
}

// Where a polygon's origin is, and how many radians it has turned from x toward y.
pub data Pose { origin: Vec, angle: F64 }

fn Pose.turn(self) -> Vec { Vec { x: @angle.cos(), y: @angle.sin() } }

fn Vertex.placed(self, origin: Vec, turn: Vec) -> Vec { origin + @point().place().rotate(turn) }

// This keeps a solid from turning far in one tick, which a sweep couldn't follow.
pub type Spin = F64 where -100.0 <= it <= 100.0

// How a solid is told to move, in millimeters and radians per second.
pub data Drive { velocity: Velocity = Vec.zero(), spin: Spin = 0.0 }

pub type BadDrive =
  | no_such_solid
  // Its speed, plus the speed that the spin gives its farthest corner, is over the top speed.
  | too_fast

// A polygon's corners are numbered from `first`, in the order of its vertices.
pub data Solid {
  first: Size,
  polygon: Polygon,
  pose: Pose,
  drive: Drive = Drive {},
  is_held: Bool = false,
}

pub spec fn Solid.size(self) -> Int { @polygon.vertices.size }

// The point of the grid where a vertex is, as the game would work it out from the solid's pose.
pub spec fn Solid.point_of(self, vertex: Int) -> Point? {
  point_at(try @polygon.vertices.get(vertex), @pose)
}

spec fn point_at(vertex: Vertex, pose: Pose) -> Point? {
  opaque

  grid.nearest(vertex.placed(pose.origin, pose.turn()))
}

pub spec fn Solid.vertex_after(self, vertex: Int) -> Int {
  if vertex + 1 < @size() { vertex + 1 } else { 0 }
}

pub spec fn Solid.has(self, corner: Int) -> Bool { @first <= corner < @first + @size() }

// Where a run of corners was before it moved, and the farthest that any went along an axis.
pub data Shift { first: Size = 0, was: List<Point> = [], distance: Int = 0 }

// Returns a box around where the corners were, or none if there weren't any.
pub fn Shift.bounds(self) -> Bounds? {
  claim (result is none) == @was.is_empty()
  claim if result is some(bounds) {
    every at in @was { bounds.holds(at, 0) }
  }

  start = try @was.first()
  var bounds = Bounds.around(start, start)
  for at in @was { bounds = bounds.joined(Bounds.around(at, at)) }
  bounds
}

// A corner's index is also its id as a Site.
pub type Scenery {
  pub readonly solids: List<Solid>,
  pub readonly corners: List<Corner>,
  edges: BoxTree,
  // Each solid that's being driven, and the greatest speed that its corners can have.
  pub readonly moving: Map<Size, F64> = Map(),
}
  // The corners and their edges are just those of the polygons, where their poses put them.
  claim every index, solid in @solids { is_outlined(solid, index, @corners) }
  claim every index, corner in @corners { is_in_place(corner, index, @solids) }

  // The tree is never out of date.
  claim @edges.items().size == @corners.size
  claim every index, corner in @corners {
    corner.next < @corners.size
      and @edges.items()[index].holds(corner.at, 0)
      and @edges.items()[index].holds(@corners[corner.next].at, 0)
  }

// Says that an edge joins each of a solid's vertices to the next, in one direction or the other.
spec fn is_outlined(solid: Solid, index: Int, corners: [Corner]) -> Bool {
  solid.first + solid.size() <= corners.size
    and every i in solid.first..solid.first + solid.size() {
      after = solid.first + solid.vertex_after(i - solid.first)
      corners[i].solid == index and (are_linked(corners, i, after) or are_linked(corners, after, i))
    }
}

spec fn are_linked(corners: [Corner], from: Int, to: Int) -> Bool {
  corners.get(from)?.next == to and corners.get(to)?.previous == from
}

// Says that a corner and its neighbors belong to one solid, and that it's where its vertex is.
spec fn is_in_place(corner: Corner, index: Int, solids: [Solid]) -> Bool {
  solid = solids.get(corner.solid) else return false
  solid.has(index)
    and solid.has(corner.next)
    and solid.has(corner.previous)
    and corner.next != index
    and corner.previous != index
    and solid.point_of(index - solid.first) == corner.at
}

pub fn Scenery.new(polygons: [Polygon]) -> Scenery fails BadPolygon {
  claim if succeeds { result.is_made_of(polygons) }

  var solids = polygons.map(polygon => Solid {
    first: 0,
    polygon,
    pose: Pose { origin: polygon.origin.place(), angle: 0.0 },
  })

  var corners = List<Corner>()
  order = neighbors_together(polygons)
  for done, index in order {
    // The solids so far have their corners, and every corner belongs to one of them.
    invariant every k in 0..done { is_outlined(solids[order[k]], order[k], corners) }
    invariant every i, corner in corners {
      is_in_place(corner, i, solids) and order[..done].has(corner.solid)
    }

    solids[index].first = corners.size
    corners.append(corners_of(solids[index], index))
  }

  edges = BoxTree(edge_bounds(corners, 0, corners.size))
  scenery = Scenery { solids, corners, edges }
  for index, corner in scenery.corners {
    if scenery.touches_own_solid(index) { fail :touches_itself(corner.solid) }
  }

  scenery
}

// Returns the polygons' indexes in the order that their corners are kept in. The tree is only quick
// if edges that are near each other in that order are near in the world too.
fn neighbors_together(polygons: [Polygon]) -> List<Size> {
  claim every index in result { index < polygons.size }
  claim every index in 0..polygons.size { result.has(index) }
  claim every i in 0..result.size, j in 0..i { result[i] != result[j] }

  keys = polygons.map(z_order)
  var order: List<Size> = List.filled_by(polygons.size, index => index)
  order.sort_by_int(index => keys[index])
  order
}

// Interleaves the bits of the x and y where a polygon starts. That's its Morton code.
fn z_order(polygon: Polygon) -> Int {
  start = polygon.vertices.first() else Vertex { x: 0, y: 0 }
  x = polygon.origin.x + start.x + 2 * grid.extent
  y = polygon.origin.y + start.y + 2 * grid.extent
  var key = 0
  for bit in reverse 0..29 { key = 4 * key + 2 * ((y >> bit) & 1) + ((x >> bit) & 1) }
  key
}

pub spec fn Scenery.is_made_of(self, polygons: [Polygon]) -> Bool {
  @solids.size == polygons.size
    and every i, solid in @solids { identical(solid.polygon, polygons[i]) }
}

pub spec fn Scenery.has_polygons_of(self, other: Scenery) -> Bool {
  @solids.size == other.solids.size
    and every i, solid in @solids { identical(solid.polygon, other.solids[i].polygon) }
}

fn corners_of(solid: Solid, number: Size) -> List<Corner> fails BadPolygon {
  claim if succeeds { result.size == solid.size() >= 3 }
  claim if succeeds {
    every i, corner in result { corner.solid == number and solid.point_of(i) == corner.at }
  }

  claim if succeeds {
    (every i, corner in result { is_in_ring(solid, i, corner.previous, corner.next) })
      or (every i, corner in result { is_in_ring(solid, i, corner.next, corner.previous) })
  }

  (polygon, first, turn) = (solid.polygon, solid.first, solid.pose.turn())
  count = polygon.vertices.size
  if count < 3 { fail :too_few_vertices(number) }

  stride = if is_counterclockwise(polygon.vertices) { 1 } else { count - 1 }
  var corners = List<Corner>()
  for index, vertex in polygon.vertices {
    invariant corners.size == index
    invariant every i, corner in corners {
      if stride == 1 {
        is_in_ring(solid, i, corner.previous, corner.next)
      } else {
        is_in_ring(solid, i, corner.next, corner.previous)
      }
    }

    place = vertex.placed(solid.pose.origin, turn)
    corners.push(Corner {
      solid: number,
      previous: first + (index + count - stride) % count,
      next: first + (index + stride) % count,
      sharpness: vertex.sharpness,
      place,
      at: grid.nearest(place) else fail :outside_world(number),
    })
  }

  corners
}

// Says that `before` and `after` are the corners on either side of a vertex, in the polygon's
// order.
spec fn is_in_ring(solid: Solid, vertex: Int, before: Int, after: Int) -> Bool {
  solid.has(before)
    and solid.vertex_after(before - solid.first) == vertex
    and after == solid.first + solid.vertex_after(vertex)
}

fn Vertex.point(self) -> Point { Point { x: @x, y: @y } }

fn is_counterclockwise(vertices: [Vertex]) -> Bool {
  var area: i128 = 0
  for index in 2..vertices.size {
    area += grid.area(vertices[0].point(), vertices[index - 1].point(), vertices[index].point())
  }

  area > 0
}

fn edge_bounds(corners: [Corner], first: Size, count: Size) -> List<Bounds> {
  claim result.size == count
  claim every i, bounds in result {
    corner = corners[first + i]
    bounds.holds(corner.at, 0) and bounds.holds(corners[corner.next].at, 0)
  }

  corners[first..first + count].map(corner => Bounds.around(corner.at, corners[corner.next].at))
}

// Tests whether an edge crosses another edge of its solid, or all but touches another corner.
fn Scenery.touches_own_solid(self, edge: Size) -> Bool {
  start = @corners[edge]
  @near(start.at, @corners[start.next].at, 2).any(other => {
    corner = @corners[other]
    if corner.solid != start.solid or other == edge or other == start.next { return false }
    (@nearest_on_edge(edge, corner.place) - corner.place).length() < min_thickness
      or @crosses_edge(@site(edge), @site(start.next), other)
  })
}

pub fn Scenery.drive(edit self, solid: Int, drive: Drive) fails BadDrive {
  edit driven = @solids.get(solid) else fail :no_such_solid
  var radius = 0.0
  for vertex in driven.polygon.vertices { radius = max(radius, vertex.point().place().length()) }
  fastest = drive.velocity.length() + drive.spin.abs() * radius
  if fastest > top_speed { fail :too_fast }

  // Only the solids that are moving have `is_held` brought up to date by the next tick.
  (driven.drive, driven.is_held) = (drive, driven.is_held and fastest > 0.0)
  if fastest > 0.0 { @moving[solid] = fastest } else { _ = @moving.swap_remove(solid) }
}

// A solid that's held counts as standing still, whatever its drive.
pub fn Scenery.set_held(edit self, solid: Size, is_held: Bool) { @solids[solid].is_held = is_held }

// Returns the velocity of a place on the solid that a corner belongs to.
pub fn Scenery.velocity_at(self, corner: Size, place: Vec) -> Vec {
  solid = @solids[@corners[corner].solid]
  if solid.is_held { return Vec.zero() }
  solid.drive.velocity + (place - solid.pose.origin).perpendicular() * solid.drive.spin
}

// Returns where a solid's drive would take it. The angle stays between -pi and pi.
pub fn Solid.pose_after(self, seconds: F64) -> Pose {
  angle = @pose.angle + @drive.spin * seconds
  Pose {
    origin: @pose.origin + @drive.velocity * seconds,
    angle: angle - tau * (angle / tau).round(),
  }
}

// Moves a solid. If that would take it outside the world, nothing changes and the result is none.
pub fn Scenery.move(edit self, solid: Size, pose: Pose) -> Shift? {
  claim if result is none { identical(self, old self) }
  claim if result is some(shift) { is_shifted(old @corners, @corners, shift) }
  claim if result is not none {
    identical(@solids, (old @solids).with_item_at(solid, Solid { ..old @solids[solid], pose }))
  }

  first = @solids[solid].first
  turn = pose.turn()
  places = @solids[solid].polygon.vertices.map(vertex => vertex.placed(pose.origin, turn))
  points = places.filter_map(grid.nearest)
  if points.size < places.size { return none }

  var shift = Shift { first }
  spec before = @corners
  proof stands_apart(self, solid)
  prove every i, at in points { point_at(@solids[solid].polygon.vertices[i], pose) == at }
  for index, edit corner in @corners[first..first + places.size] {
    invariant shift.first == first and shift.was.size == index and shift.distance >= 0
    invariant every i, was in before {
      now = @corners[i]
      now.solid == was.solid
        and now.next == was.next
        and now.previous == was.previous
        and now.at == if shift.has(i) { points[i - first] } else { was.at }
    }

    invariant every i, was in shift.was {
      was == before[first + i].at and was.steps_to(points[i]) <= shift.distance
    }

    shift.was.push(corner.at)
    shift.distance = max(shift.distance, corner.at.steps_to(points[index]))
    (corner.place, corner.at) = (places[index], points[index])
  }

  prove shift.was.size == @solids[solid].size()
  prove every i, was in before {
    shift.has(was.next) == shift.has(i) and shift.has(was.previous) == shift.has(i)
  }

  @solids[solid].pose = pose
  @edges.replace(first, edge_bounds(@corners, first, places.size))
  shift
}

// Says that just the shift's corners have moved, each by no more than its distance, and that no
// edge joins one of them to a corner that stayed.
pub spec fn is_shifted(before: [Corner], after: [Corner], shift: Shift) -> Bool {
  before.size == after.size and shift.distance >= 0 and every i, was in before {
    now = after[i]
    now.next == was.next
      and now.previous == was.previous
      and shift.has(was.next) == shift.has(i)
      and shift.has(was.previous) == shift.has(i)
      and if shift.has(i) {
        shift.was[i - shift.first] == was.at and was.at.steps_to(now.at) <= shift.distance
      } else {
        now.at == was.at
      }
  }
}

pub spec fn Shift.has(self, corner: Int) -> Bool { @first <= corner < @first + @was.size }

pub fn Scenery.site(self, corner: Size) -> Site { Site { id: corner, at: @corners[corner].at } }

pub fn Scenery.friction_at(self, corner: Size) -> Friction {
  @solids[@corners[corner].solid].polygon.friction
}

// Returns the corners whose edges may come within `reach` of the segment from a to b.
pub fn Scenery.near(self, a: Point, b: Point, reach: Reach) -> List<Size> {
  claim every i, corner in @corners {
    if Bounds { low: corner.at, high: corner.at }.touches(a, b, reach) { result.has(i) }
  } by {
    box_tree.larger_box_touches(
      Bounds { low: corner.at, high: corner.at },
      @edges.items()[i],
      a,
      b,
      reach,
    )
  }

  claim every i in result { i < @corners.size }
  claim every i in 0..result.size, j in 0..i { result[i] != result[j] }

  @edges.near(a, b, reach)
}

// `away` points from an edge to some place, and is as long as the distance between them.
pub data Contact { edge: Size, away: Vec }

// Returns the edges that are closer to `center` than `distance`. Outside the world there are none.
pub fn Scenery.contacts(self, center: Vec, distance: F64) -> List<Contact> {
  at = grid.nearest(center) else return []
  reach = (distance + 2.0).to_int() else panic("a distance is finite")
  @near(at, at, reach).filter_map(edge => {
    away = center - @nearest_on_edge(edge, center)
    if away.length() < distance { Contact { edge, away } } else { none }
  })
}

fn Scenery.nearest_on_edge(self, edge: Size, place: Vec) -> Vec {
  start = @corners[edge]
  grid.nearest_on_segment(start.place, @corners[start.next].place, place)
}

fn Scenery.crosses_edge(self, a: Site, b: Site, edge: Size) -> Bool {
  claim result == clearance.crosses_edge(a, b, edge, @corners)

  grid.crosses(a, b, @site(edge), @site(@corners[edge].next))
}

// Tests whether a straight span crosses an edge.
pub fn Scenery.blocks(self, a: Site, b: Site) -> Bool {
  claim result == not clearance.is_open(a, b, @corners)

  proof finds_crossed_edges(self, a, b)
  @near(a.at, b.at, 0).any(edge => @crosses_edge(a, b, edge))
}

// Tests whether a rope can bend at a corner with the solid on the given side. The rope has to turn
// that way, and the corner has to point into the bend, with both of its edges inside.
pub fn Scenery.holds_bend(self, before: Site, bend: Site, after: Site, side: Side) -> Bool {
  claim result == clearance.wraps(before, bend, after, side, @corners)

  (previous, next) = (@site(@corners[bend.id].previous), @site(@corners[bend.id].next))
  bend == @site(bend.id)
    and before.id != bend.id
    and bend.id != after.id
    and before.id != after.id
    and grid.side_of(before, bend, after) == side
    and grid.side_of(previous, bend, next) is :left
    and [previous, next].all(
      far_end => (far_end.id == before.id or grid.side_of(before, bend, far_end) == side)
        and (far_end.id == after.id or grid.side_of(bend, after, far_end) == side)
    )
}

// Tests whether a site is inside any solid, by counting the edges that pass to the right of it.
pub fn Scenery.contains(self, site: Site) -> Bool {
  var crossings = List.filled(@solids.size, 0)
  for edge in @near(site.at, Point { x: grid.extent, y: site.at.y }, 0) {
    (start, end) = (@site(edge), @site(@corners[edge].next))
    is_rising = grid.is_before(start, site, :y)
    if is_rising == grid.is_before(end, site, :y) { continue }
    if is_rising == (grid.side_of(start, end, site) is :left) {
      crossings[@corners[edge].solid] += 1
    }
  }

  crossings.any(count => count % 2 == 1)
}
