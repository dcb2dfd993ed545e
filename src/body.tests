import ./scenery { Drive }
import ./shapes { anchor, block, gravity, point, polygon, vec, weight }
import ./speed { top_speed }

fn coast(edit body: Body, scenery: Scenery, ticks: Int, down: Vec = gravity) {
  for _ in 0..ticks {
    body.accelerate(down)
    body.rub(scenery)
    target = body.position + body.velocity * tick_seconds
    body.position = make_room(scenery, target, body.radius) else panic("there's room")
  }
}

test "gravity, a push and drag change a free body's speed, but not a steered one's" {
  var body = Body { ..weight(0.0, 0.0), control: :push(vec(160.0, 0.0)) }
  coast(edit body, Scenery([]), 1000)
  expect (body.velocity - vec(2000.0, -9810.0)).length() < 1e-6

  body.drag = 10.0
  coast(edit body, Scenery([]), 3000)
  expect (body.velocity - vec(200.0, -981.0)).length() < 1e-6

  var piton = anchor(0.0, 0.0)
  piton.accelerate(gravity, vec(1e6, 0.0))
  coast(edit piton, Scenery([]), 10)
  expect piton.position == Vec.zero()
}

test "no force takes a body past the top speed" {
  var body = weight(0.0, 0.0, 0.001)
  body.accelerate(gravity, vec(3e9, -7e8))
  expect body.velocity.length().is_near(top_speed, 0.001)
}

test "a body lands, and slides over the seams of a tiled floor without a bump" {
  tiles = Scenery(List.filled_by(20, i => block(300 * i, -100, 300 * i + 300, 0)))
  var body = Body { ..weight(0.0, 500.0), velocity: vec(3001.0, 0.0) }
  coast(edit body, tiles, 1500)
  expect body.position.y.is_near(100.0, 0.1) and body.velocity.x.is_near(3001.0, 1.0)
}

test "friction holds a body on a gentle slope, and only slows it on a steep one" {
  floor = Scenery([block(-9000, -100, 9000, 0, 0.5)])
  var body = weight(0.0, 100.0)
  coast(edit body, floor, 1000, vec(4900.0, -10000.0))
  expect body.position == vec(0.0, 100.0)
  coast(edit body, floor, 1000, vec(6000.0, -10000.0))
  expect body.velocity.x.is_near(1000.0, 1e-6)
}

test "there's no room in a gap that's too narrow, or outside the world" {
  walls = Scenery([block(-500, 0, -80, 900), block(80, 0, 500, 900)])
  expect make_room(walls, vec(0.0, 400.0), 100.0) is none
  expect make_room(walls, vec(40.0, 400.0), 50.0) == vec(30.0, 400.0)
  expect make_room(walls, vec(0.0, -2e8), 100.0) is none
}

test "a turning solid drags a body at the speed of the place that it touches" {
  var wheel = Scenery([block(4000, 1000, 6000, 3000, 10.0)])
  wheel.drive(0, Drive { spin: 0.5 })
  var body = Body { ..weight(5000.0, 3100.0), velocity: vec(0.0, -1000.0) }
  body.rub(wheel)
  expect body.velocity == vec(-500.0, 0.0)
}

test "a body that's only just clear of a solid isn't drawn onto it" {
  floor = Scenery([block(-900, -100, 900, 0)])
  expect make_room(floor, vec(0.0, 100.0005), 100.0) == vec(0.0, 100.0005)
}

test "a body that's wedged in a turning solid moves with the place that it touches" {
  var crack = Scenery([polygon([(0, 0), (100, 4000), (900, -100), (-900, -100), (-100, 4000)])])
  crack.drive(0, Drive { spin: 0.5 })
  var body = Body { ..weight(0.0, 2000.0, 80.0, 50.0), velocity: vec(-1000.0, -3000.0) }
  body.rub(crack)

  // It may follow either wall.
  expect crack.contacts(body.position, 50.0)
    .any(contact => body.velocity == crack.velocity_at(contact.edge, body.position - contact.away))
}
