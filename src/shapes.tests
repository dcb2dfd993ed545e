// Shorthand for the tests of several modules.

import math { tau }
import random
import ./body { Body }
import ./cord { Cord }
import ./grid { Coordinate, Point, Vec }
import ./piece { Piece }
import ./route
import ./scenery { Friction, Polygon, Scenery, Sharpness, Vertex }

pub fn point(x: Coordinate, y: Coordinate) -> Point { Point { x, y } }

pub fn vec(x: F64, y: F64) -> Vec { Vec { x, y } }

pub fn heading(angle: F64) -> Vec { vec(angle.cos(), angle.sin()) }

pub fn rounded(place: Vec) -> Point {
  point(place.x.round().to_int_clamped(), place.y.round().to_int_clamped())
}

pub fn polygon(corners: [(Int, Int)]) -> Polygon {
  Polygon { vertices: corners.map(((x, y)) => Vertex { x, y }) }
}

// Its corners go counterclockwise from the bottom left, and its origin is in the middle.
pub fn block(
  left: Int,
  bottom: Int,
  right: Int,
  top: Int,
  friction: Friction = 0.0,
  sharpness: Sharpness = 0.0,
) -> Polygon {
  origin = point((left + right) / 2, (bottom + top) / 2)
  corners = [(left, bottom), (right, bottom), (right, top), (left, top)]
  vertices = corners.map(((x, y)) => Vertex { x: x - origin.x, y: y - origin.y, sharpness })
  Polygon { origin, vertices, friction }
}

// A block whose origin is the world's.
pub fn slab(left: Int, bottom: Int, right: Int, top: Int) -> Polygon {
  polygon([(left, bottom), (right, bottom), (right, top), (left, top)])
}

// The same solid, with its vertices going around the other way.
pub fn backward(solid: Polygon) -> Polygon {
  Polygon { ..solid, vertices: solid.vertices.reversed() }
}

// The corners of a wheel around the origin, rounded to whole millimeters.
pub fn rim(radius: F64, count: Size) -> List<(Int, Int)> {
  List.filled_by(count, i => {
    angle = tau * F64(i) / F64(count)
    (x, y) = (radius * angle.cos(), radius * angle.sin())
    (x.round().to_int_clamped(), y.round().to_int_clamped())
  })
}

// A route that goes clockwise twice around a post at the origin, and then across its top.
pub fn laps() -> List<Point> {
  lap = [point(-200, 200), point(200, 200), point(200, -200), point(-200, -200)]
  lap[..] + lap + lap[..2]
}

pub fn any_way(edit rng: random.Rng, size: F64) -> Vec {
  vec(2.0 * rng.float() - 1.0, 2.0 * rng.float() - 1.0) * size
}

// Every power of ten between the two is as likely as any other.
pub fn spread(edit rng: random.Rng, low: F64, high: F64) -> F64 {
  low * (high / low).pow(rng.float())
}

pub const gravity = Vec { x: 0.0, y: -9810.0 }

pub const nylon = Cord { stiffness: 20_000.0, damping: 0.04, strength: 20_000.0, toughness: 2000.0 }
pub const steel = Cord { ..nylon, stiffness: 1e8, strength: 1e9 }
pub const stiffest = Cord { ..steel, stiffness: 1e9, damping: 0.0 }

pub fn weight(x: F64, y: F64, mass: F64 = 80.0, radius: F64 = 100.0) -> Body {
  Body {
    position: vec(x, y),
    velocity: Vec.zero(),
    mass,
    radius,
    drag: 0.0,
    control: :push(Vec.zero()),
  }
}

pub fn anchor(x: F64, y: F64) -> Body { Body { ..weight(x, y), control: :steer(Vec.zero()) } }

pub fn climber(x: F64, y: F64) -> Body { weight(x, y, 80.0, 200.0) }

pub fn piton(x: F64, y: F64) -> Body { Body { ..anchor(x, y), radius: 50.0 } }

// Three spans of 1000 mm each, which go up one side of a beam, across it and down the other.
pub fn three_spans() -> (Piece, Scenery) {
  scenery = Scenery([polygon([(0, 0), (1000, 0), (500, -100)])])
  path =
    route.lay(scenery, point(0, -1000), [point(-500, 500), point(1500, 500), point(1000, -1000)])
  (Piece([anchor(0.0, -1000.0), anchor(1000.0, -1000.0)], path, scenery, 0.0, 3000.0), scenery)
}
