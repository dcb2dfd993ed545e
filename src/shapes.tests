// Shorthand for the tests of several modules.

import math { tau }
import random
import ./body { Body }
import ./grid { Coordinate, Point, Vec }
import ./scenery { Friction, Polygon, Sharpness, Vertex }

pub fn point(x: Coordinate, y: Coordinate) -> Point { Point { x, y } }

pub fn vec(x: F64, y: F64) -> Vec { Vec { x, y } }

pub fn polygon(corners: [(Int, Int)]) -> Polygon {
  Polygon { vertices: corners.map(((x, y)) => Vertex { x, y }) }
}

// Its corners go counterclockwise from the bottom left, and its origin is in the middle.
pub fn block(
  left: Int,
  bottom: Int,
  right: Int,
  top: Int,
  friction: Friction = 0.0,
  sharpness: Sharpness = 0.0,
) -> Polygon {
  origin = point((left + right) / 2, (bottom + top) / 2)
  corners = [(left, bottom), (right, bottom), (right, top), (left, top)]
  vertices = corners.map(((x, y)) => Vertex { x: x - origin.x, y: y - origin.y, sharpness })
  Polygon { origin, vertices, friction }
}

// The same solid, with its vertices going around the other way.
pub fn backward(solid: Polygon) -> Polygon {
  Polygon { ..solid, vertices: solid.vertices.reversed() }
}

// The corners of a wheel around the origin, rounded to whole millimeters.
pub fn rim(radius: F64, count: Size) -> List<(Int, Int)> {
  List.filled_by(count, i => {
    angle = tau * F64(i) / F64(count)
    (x, y) = (radius * angle.cos(), radius * angle.sin())
    (x.round().to_int_clamped(), y.round().to_int_clamped())
  })
}

// Every power of ten between the two is as likely as any other.
pub fn spread(edit rng: random.Rng, low: F64, high: F64) -> F64 {
  low * (high / low).pow(rng.float())
}

pub const gravity = Vec { x: 0.0, y: -9810.0 }

pub fn weight(x: F64, y: F64, mass: F64 = 80.0, radius: F64 = 100.0) -> Body {
  Body {
    position: vec(x, y),
    velocity: Vec.zero(),
    mass,
    radius,
    drag: 0.0,
    control: :push(Vec.zero()),
  }
}

pub fn anchor(x: F64, y: F64) -> Body { Body { ..weight(x, y), control: :steer(Vec.zero()) } }
