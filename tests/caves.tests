// Plays random caves through the library's exports, and checks the rules in NOTES.md from outside.

import math { tau }
import random
import /rope { End, Rope, Setup }
import /src/body { Body }
import /src/cord { Cord }
import /src/grid { Vec }
import /src/judge { Spot }
import /src/scenery { Drive, Polygon, Vertex }
import /src/shapes { anchor, any_way, block, gravity, nylon, point, vec, weight }
import /src/wear { WornSpot }
import /src/winch { WinchCommand }
import ./play { corners_of, length_of, most_tension, origin_of, run, state_of }

// A lumpy rock, which may be concave, but always has its origin well inside it.
fn rock(edit rng: random.Rng, x: Int, y: Int) -> Polygon {
  count = rng.between(4, 8)
  vertices = List.filled_by(count, i => {
    (angle, radius) = (tau * F64(i) / F64(count), F64(rng.between(200, 600)))
    Vertex {
      x: (radius * angle.cos()).to_int_clamped(),
      y: (radius * angle.sin()).to_int_clamped(),
      sharpness: rng.float() * 3.0,
    }
  })

  Polygon { origin: point(x, y), vertices, friction: rng.float() }
}

// A walled room of rocks and flush tiles, with both bodies in the open air above them.
fn cave(edit rng: random.Rng) -> Setup {
  var scenery =
    List.filled_by(10, _ => rock(edit rng, rng.between(-3000, 3000), rng.between(-4500, -900)))
  for i in -4..4 {
    scenery.push(block(1000 * i, -6000, 1000 * i + 1000, -5000, 0.4))
  }

  scenery.extend([block(-5000, -6000, -4000, 3000), block(4000, -6000, 5000, 3000)])
  Setup {
    scenery,
    gravity,
    cord: nylon,
    length: 20_000,
    paid_out: rng.between(3500, 7000),
    winch: if rng.chance(0.5) { anchor(-500.0, 0.0) } else { weight(-500.0, 0.0, 40.0) },
    load: weight(F64(rng.between(0, 3000)), 0.0, 80.0, F64(rng.between(10, 250))),
  }
}

fn give_a_command(edit game: Rope, edit rng: random.Rng) {
  match rng.below(4) {
    0 => game.run_winch(WinchCommand { speed: F64(rng.between(-3000, 3000)), max_pull: 3000.0 })
    1 => game.control(:load, :push(any_way(edit rng, 2500.0)))
    else => {
      pace = if rng.chance(0.1) { 20_000.0 } else { 1200.0 }
      game.drive(rng.below(10), Drive {
        velocity: any_way(edit rng, pace),
        spin: F64(rng.between(-4, 4)),
      })
    }
  }
}

fn spot(place: Vec) -> Spot {
  Spot { x: place.x.round().to_int_clamped(), y: place.y.round().to_int_clamped() }
}

// Returns a solid's origin and its corners, worked out from its pose as a game would.
fn placed(game: Rope, setup: Setup, solid: Size) -> (Spot, List<Spot>) {
  pose = state_of(game, solid).pose
  turn = vec(pose.angle.cos(), pose.angle.sin())
  corners =
    setup.scenery[solid].vertices.map(v => pose.origin + vec(F64(v.x), F64(v.y)).rotate(turn))
  (spot(pose.origin), corners.map(spot))
}

fn spots_of(game: Rope, end: End) -> List<Spot> { game.path(end).map(p => spot(p.at.place())) }

fn turns(game: Rope, setup: Setup) -> List<F64> {
  path = spots_of(game, :load)
  List.filled_by(
    setup.scenery.size,
    solid => judge.turns_around(path, placed(game, setup, solid).0),
  )
}

// No worn spot is bearing more than it can, and if the rope has parted, it had to.
fn expect_fair_strength(game: Rope, strength: F64) {
  (path, spots) = (game.path(:load), game.worn_spots())
  for i in 1..path.size {
    for worn in spots.filter(worn => path[i - 1].mark <= F64(worn.mark) <= path[i].mark) {
      expect path[i - 1].tension <= strength * (1.0 - worn.wear)
    }
  }

  rupture = game.parting()?.rupture else return
  expect rupture.tension > strength * (1.0 - rupture.wear)
  expect rupture.wear == 0.0
    or spots.any(worn => worn.wear == rupture.wear and 0 <= rupture.mark - worn.mark <= 50)
}

fn expect_sound(game: Rope, setup: Setup) {
  lengths = game.lengths()
  expect lengths.on_winch + lengths.paid_out + lengths.cut_off == setup.length

  // The marks along the paths have to agree with the count.
  (near, far) = (game.path(:winch), game.path(:load))
  expect near[0].mark.floor() == F64(lengths.on_winch)
  expect near[near.size - 1].mark == F64(lengths.on_winch + lengths.paid_out)
  expect far[far.size - 1].mark == F64(setup.length)
  if game.parting() is not none { expect far[0].mark == F64(setup.length - lengths.cut_off) }

  expect_fair_strength(game, setup.cord.strength)
  expect_clear(game, setup)
}

fn expect_clear(game: Rope, setup: Setup) {
  for end in End.all {
    path = game.path(end)
    expect path.map(p => p.mark).is_sorted()
    expect path.all(p => 0.0 <= p.tension <= setup.cord.strength)
    body = game.body(end)
    for solid in 0..setup.scenery.size {
      outline = placed(game, setup, solid).1
      expect not judge.passes_through(spots_of(game, end), outline)

      // Rounding both the body and the corners to the grid can cost 1.42 mm.
      expect judge.distance_to(outline, spot(body.position)) >= 0.9 * body.radius - 1.42
    }
  }
}

test "in a cave of moving rocks, no rope is lost, enters a solid or gets past one" {
  set_time_limit(120s)
  var rng = random.new(each(0..12))
  setup = cave(edit rng)
  var game = Rope(setup), before = turns(game, setup)
  for frame in 0..1500 {
    if frame % 40 == 0 { give_a_command(edit game, edit rng) }
    _ = game.step(4)
    if frame % 5 == 0 { expect_sound(game, setup) }
    if game.parting() is not none { continue }

    after = turns(game, setup)
    for solid, count in after { expect (count - before[solid]).abs() < 0.4 }
    before = after
  }
}

// Returns the bodies' energy of motion and height, in joules. A body's velocity is the one for the
// coming millisecond, so it goes with the position halfway through that.
fn energy(game: Rope) -> F64 {
  End.all.sum(end => {
    body = game.body(end)
    halfway = body.position + body.velocity * 0.0005
    body.mass * (body.velocity.length_squared() / 2.0 - gravity.dot(halfway)) / 1e6
  })
}

test "when nothing is driven, the bodies never have more energy than they began with" {
  set_time_limit(120s)
  var rng = random.new(each(100..112))
  var game = Rope(cave(edit rng))
  start = energy(game)
  for _ in 0..500 {
    _ = game.step(10)
    expect energy(game) <= start + 0.1
  }
}

test "the frame rate makes no difference" {
  var rng = random.new(each(200..203))
  var slow = Rope(cave(edit rng))
  var fast = copy slow
  for _ in 0..20 {
    var twin = copy rng
    give_a_command(edit slow, edit rng)
    give_a_command(edit fast, edit twin)
    _ = slow.step(100)
    for milliseconds in [0, 1, 16, 17, 33, 33] { _ = fast.step(u32(milliseconds)) }
  }

  expect slow.path(:load) == fast.path(:load) and slow.body(:load) == fast.body(:load)
  expect slow.parting() == fast.parting() and slow.worn_spots() == fast.worn_spots()
}

fn either(edit rng: random.Rng, low: F64, usual: F64, high: F64) -> F64 {
  [low, usual, high][rng.below(3)]
}

test "the rules hold with every number at either end of its range" {
  set_time_limit(120s)
  var rng = random.new(each(300..340))
  is_placing = each(false, true)
  var setup = cave(edit rng)
  setup.gravity = vec(0.0, -either(edit rng, 0.0, 9810.0, 1e7))
  setup.cord = Cord {
    stiffness: either(edit rng, 1.0, 20_000.0, 1e9),
    damping: either(edit rng, 0.0, 0.04, 10.0),
    strength: either(edit rng, 1.0, 1e12, 1e12),
    toughness: either(edit rng, 1e-6, 1e12, 1e12),
  }

  for edit solid in setup.scenery { solid.friction = either(edit rng, 0.0, 0.5, 10.0) }
  setup.winch.mass = either(edit rng, 0.001, 80.0, 1e9)
  setup.load.mass = either(edit rng, 0.001, 80.0, 1e9)
  setup.load.drag = either(edit rng, 0.0, 0.0, 1000.0)
  if rng.chance(0.2) {
    (setup.load.position, setup.paid_out) = (setup.winch.position, 0)
    if rng.chance(0.5) { setup.length = 0 }
  }

  var game = Rope(setup)
  for _ in 0..10 {
    speed = either(edit rng, -100_000.0, 0.0, 100_000.0)
    game.run_winch(WinchCommand { speed, max_pull: either(edit rng, 0.0, 3000.0, 1e9) })
    game.control(:load, :push(any_way(edit rng, either(edit rng, 0.0, 1000.0, 7e8))))
    game.drive(rng.below(10), Drive {
      velocity: any_way(edit rng, 25_000.0),
      spin: either(edit rng, -100.0, 0.0, 100.0),
    })

    for end in End.all.filter(_ => is_placing) {
      position = game.body(end).position + any_way(edit rng, either(edit rng, 0.0, 1.0, 2000.0))
      game.place(end, position, any_way(edit rng, either(edit rng, 0.0, 1.0, 70_000.0))) catch _ {}
    }

    _ = game.step(20)
    expect_sound(game, setup)
  }
}

test "at a parting, each piece lies where the rope did, for as far as it reaches" {
  set_time_limit(120s)
  var rng = random.new(each(400..412))
  var setup = cave(edit rng)
  setup.cord.strength = 60_000.0
  var game = Rope(setup)

  // The bodies fall among the rocks, and then stay there while the winch snaps the rope.
  game.control(:winch, :push(Vec.zero()))
  run(edit game, 3000)
  for end in End.all { game.control(end, :steer(Vec.zero())) }
  game.run_winch(WinchCommand { speed: -5000.0, max_pull: 1e6 })
  _ = game.step(1)
  whole = corners_of(game, :load)
  for _ in 0..2000 {
    if game.step(1) is not none { break }
  }

  expect game.parting() is not none

  (lengths, near, far) = (game.lengths(), corners_of(game, :winch), corners_of(game, :load))
  expect near == whole.first_items(near.size) and far == whole.last_items(far.size)
  expect length_of(game, :winch).is_near(F64(lengths.paid_out), 20.0)
  expect length_of(game, :load).is_near(F64(lengths.cut_off), 20.0)
  expect_sound(game, setup)
}

test "a solid says that it's held just when it hasn't gone as far as it was driven" {
  set_time_limit(120s)
  var rng = random.new(each(500..512))
  var setup = cave(edit rng)
  setup.load.radius = 10.0
  var game = Rope(setup)
  _ = game.step(1500)
  for _ in 0..6 {
    // The rocks close in on the load.
    starts = List.filled_by(10, solid => origin_of(game, solid))
    velocities = starts.map(start => (game.body(:load).position - start) * F64(rng.between(1, 8)))
    for solid, velocity in velocities { game.drive(solid, Drive { velocity }) }
    for _ in 0..100 {
      before = List.filled_by(10, solid => origin_of(game, solid))
      _ = game.step(1)
      for solid, velocity in velocities {
        game.drive(solid, Drive { velocity })
        missed = (before[solid] + velocity * 0.001 - origin_of(game, solid)).length()
        expect game.solid(solid)?.is_held == (missed > 1e-6)
      }
    }
  }
}

// Tests whether two paths between the same places are threaded alike among the solids.
fn go_the_same_way(a: [Spot], b: [Spot], game: Rope, setup: Setup) -> Bool {
  List
    .filled_by(setup.scenery.size, solid => placed(game, setup, solid).0)
    .all(origin => judge.turns_around(a, origin).is_near(judge.turns_around(b, origin), 0.01))
}

// The winch's piece ends beside a span of its old path, and is threaded as that was up to there.
fn expect_lies_along(was: [Spot], game: Rope, setup: Setup) {
  now = spots_of(game, :winch)
  expect List
    .filled_by(was.size - 1, i => i)
    .any(
      i => judge.distance_to(was[i..i + 2], now[now.size - 1]) < 13.0
        and go_the_same_way(now + was[i + 1..], was, game, setup)
    )
}

// It's somewhere near the loose end, and may be out of reach or in a rock.
fn any_spare(game: Rope, edit rng: random.Rng) -> Body {
  if rng.chance(0.3) { return game.body(:load) }

  path = game.path(:winch)
  at = path[path.size - 1].at.place() + any_way(edit rng, 1000.0)
  Body {
    ..weight(at.x, at.y, either(edit rng, 1.0, 80.0, 300.0), F64(rng.between(10, 150))),
    velocity: any_way(edit rng, 3000.0),
  }
}

// Returns how close a straight line comes to the scenery.
fn gap_beside(line: [Spot], game: Rope, setup: Setup) -> F64 {
  var gap = F64.infinity()
  for solid in 0..setup.scenery.size {
    outline = placed(game, setup, solid).1
    if judge.passes_through(line, outline) { return 0.0 }
    for end in line { gap = min(gap, judge.distance_to(outline, end)) }
    for corner in outline { gap = min(gap, judge.distance_to(line, corner)) }
  }

  gap
}

fn try_to_tie_on(edit game: Rope, setup: Setup, load: Body) {
  before = copy game
  near = game.path(:winch)
  (loose_end, center) = (near[near.size - 1].at.place(), spot(load.position))
  is_in_reach = (load.position - loose_end).length() <= load.radius + 1000.0
  gap = gap_beside([spot(loose_end), center], game, setup)
  game.tie_on(load) catch refusal {
    expect match refusal {
      :not_loose => game.parting() is none
      :no_room => load != game.body(:load)
        and gap_beside([center, center], game, setup) < 0.9 * load.radius + 1.42
      :too_far => not is_in_reach
      :blocked => is_in_reach and gap < 4.0
      :short_by(missing) => is_in_reach and missing > 0
    }

    expect_same(game, before)
    return
  }

  expect is_in_reach and gap > 1.0
  expect game.body(:load) == load and game.parting() is none
  route = spots_of(before, :winch) + [center]
  expect go_the_same_way(spots_of(game, :load), route, game, setup)

  // No span is stretched, and if the winch paid out, it left under a millimeter of slack.
  path = game.path(:load)
  places = path.map(node => node.at.place())
  for i in 1..path.size {
    expect path[i].mark - path[i - 1].mark > (places[i] - places[i - 1]).length() - 1.42
  }

  extra = game.lengths().paid_out - before.lengths().paid_out
  expect extra == 0 or (extra > 0 and path.sum(node => node.slack) < 1.0)
  expect game.lengths().cut_off == before.lengths().cut_off

  // With everything stopped, even the least stretch would show as a tension.
  expect pull_when_stopped(game) < 0.01
}

fn try_to_cut(edit game: Rope, setup: Setup, edit rng: random.Rng) {
  (before, lengths) = (copy game, game.lengths())
  end = lengths.on_winch + lengths.paid_out
  mark = end - rng.between(-50, if rng.chance(0.2) { lengths.paid_out + 50 } else { 300 })
  game.cut(mark) catch _ {
    expect not (lengths.on_winch < mark < end)
    expect_same(game, before)
    return
  }

  expect game.lengths().cut_off == lengths.cut_off + end - mark
  expect game.body(:load) == before.body(:load)
  expect_lies_along(spots_of(before, :winch), game, setup)
  if before.parting() is not none {
    expect game.parting() == before.parting() and game.path(:load) == before.path(:load)
  }
}

fn try_to_let_go(edit game: Rope, setup: Setup) {
  before = copy game
  game.let_go() catch _ {
    expect before.parting() is not none
    expect_same(game, before)
    return
  }

  expect game.body(:load) == before.body(:load) and game.lengths() == before.lengths()
  expect_lies_along(spots_of(before, :winch), game, setup)
}

fn expect_same(game: Rope, other: Rope) {
  expect End.all.all(end => game.path(end) == other.path(end) and game.body(end) == other.body(end))
  expect game.lengths() == other.lengths() and game.parting() == other.parting()
  expect game.worn_spots() == other.worn_spots()
}

// Tests whether any millimeter of a spot is on the winch's rope or on the load's piece.
fn is_left(worn: WornSpot, game: Rope) -> Bool {
  (lengths, far) = (game.lengths(), game.path(:load))
  List
    .filled_by(50, i => F64(worn.mark + i) + 0.5)
    .any(
      mark => mark < F64(lengths.on_winch + lengths.paid_out)
        or (not far.is_empty() and far[0].mark < mark < far[far.size - 1].mark)
    )
}

fn work_the_ends(edit game: Rope, setup: Setup, edit rng: random.Rng) {
  before = copy game
  match rng.below(if game.parting() is none { 20 } else { 5 }) {
    0 => try_to_let_go(edit game, setup)
    1 => try_to_cut(edit game, setup, edit rng)
    else => try_to_tie_on(edit game, setup, any_spare(game, edit rng))
  }

  expect game.worn_spots() == before.worn_spots().filter(worn => is_left(worn, game))
  expect game.body(:winch) == before.body(:winch)
  for solid in 0..setup.scenery.size { expect game.solid(solid) == before.solid(solid) }
}

test "the rules hold however often the rope is let go, cut, broken and tied on" {
  set_time_limit(120s)
  var rng = random.new(each(600..640))
  var setup = cave(edit rng)
  setup.cord.toughness = either(edit rng, 100.0, 2000.0, 2000.0)
  var game = Rope(setup)
  for frame in 0..200 {
    if frame % 5 == 0 { give_a_command(edit game, edit rng) }
    for _ in 0..rng.below(4) { work_the_ends(edit game, setup, edit rng) }
    expect_clear(game, setup)

    before = copy game
    broke = game.step(30)
    expect broke == if before.parting() is none { game.parting() } else { none }
    expect_clear(game, setup)
    (spots, lengths, near) = (game.worn_spots(), game.lengths(), game.path(:winch))
    for was in before.worn_spots() {
      expect spots.any(worn => worn.mark == was.mark and worn.wear >= was.wear)
    }

    expect lengths.on_winch + lengths.paid_out + lengths.cut_off == setup.length
    expect near[0].mark.floor() == F64(lengths.on_winch)
    expect near[near.size - 1].mark == F64(setup.length - lengths.cut_off)
    if before.parting() is none { expect_fair_strength(game, setup.cord.strength) }
  }
}

// Returns the path that's on an end's body, with that body last.
fn spots_toward(game: Rope, end: End) -> List<Spot> {
  if end is :winch { spots_of(game, end).reversed() } else { spots_of(game, end) }
}

// Returns the length of each span of a tied rope, without rounding to the grid.
fn spans_of(game: Rope, setup: Setup) -> List<F64> {
  bends = corners_of(game, :load).map(corner => {
    pose = state_of(game, corner.solid).pose
    vertex = setup.scenery[corner.solid].vertices[corner.vertex]
    pose.origin + vec(F64(vertex.x), F64(vertex.y)).rotate(vec(pose.angle.cos(), pose.angle.sin()))
  })

  places = [game.body(:winch).position][..] + bends + [game.body(:load).position]
  List.filled_by(places.size - 1, i => (places[i + 1] - places[i]).length())
}

// Returns how much longer its path is than what's paid out.
fn excess_of(game: Rope, setup: Setup) -> F64 {
  spans_of(game, setup).sum() - F64(game.lengths().paid_out)
}

// Returns the tension that the most stretched span would have at rest, with no knots to soften it.
fn hardest_pull(game: Rope, setup: Setup) -> F64 {
  path = game.path(:load)
  var hardest = 0.0
  for i, length in spans_of(game, setup) {
    rope = path[i + 1].mark - path[i].mark
    hardest = max(hardest, setup.cord.stiffness * (length - rope) / max(rope, 0.001))
  }

  hardest
}

// Tests whether a path is threaded as if its end had gone back along `was`, and then straight on.
fn has_doubled_back(now: [Spot], was: [Spot], game: Rope, setup: Setup) -> Bool {
  for i in reverse 1..was.size {
    (a, b) = (was[i - 1], was[i])
    for k in 0..=64 {
      turn = Spot { x: a.x + (b.x - a.x) * k / 64, y: a.y + (b.y - a.y) * k / 64 }
      leg = [turn, now[now.size - 1]]
      is_open = (k == 0 or gap_beside(leg, game, setup) > 0.0)
      if is_open and go_the_same_way(now, was[..i] + leg, game, setup) { return true }
    }
  }

  false
}

fn try_to_place(edit game: Rope, setup: Setup, edit rng: random.Rng) {
  (before, end) = (copy game, End.all[rng.below(2)])
  (body, was) = (game.body(end), spots_toward(game, end))
  position = body.position + any_way(edit rng, either(edit rng, 30.0, 800.0, 5000.0))
  (velocity, center) = (any_way(edit rng, 3000.0), spot(position))
  is_open = gap_beside([spot(body.position), center], game, setup) >= 5.0
  game.place(end, position, velocity) catch refusal {
    expect match refusal {
      :no_room => gap_beside([center, center], game, setup) < 0.9 * body.radius + 1.42
      :blocked => not is_open and game.parting() is none
      :short_by(missing) => game.parting() is none and missing > 0
    }

    expect_same(game, before)
    return
  }

  kept = if body.control is :steer(steered) { steered } else { velocity }
  other: End = if end is :winch { :load } else { :winch }
  expect game.body(end) == Body { ..body, position, velocity: kept }
  expect game.body(other) == before.body(other) and game.parting() == before.parting()
  expect game.worn_spots() == before.worn_spots()
  for solid in 0..setup.scenery.size { expect game.solid(solid) == before.solid(solid) }

  now = spots_toward(game, end)
  if game.parting() is none {
    expect_paid_for(game, before, setup)
  } else {
    expect game.lengths() == before.lengths() and game.path(other) == before.path(other)
    expect now.is_empty() == was.is_empty()
    if now.is_empty() { return }

    (path, old_path) = (game.path(end), before.path(end))
    (first, last) = (path[0].mark, path[path.size - 1].mark)
    expect first == old_path[0].mark and last == old_path[old_path.size - 1].mark
    expect length_of(game, end) <= last - first + 12.0
    if now[0] != was[0] {
      expect not is_open
        or length_of(before, end) + (position - body.position).length() > last - first - 3.0
      return
    }
  }

  expect if is_open {
    go_the_same_way(now, was + [center], game, setup)
  } else {
    has_doubled_back(now, was, game, setup)
  }
}

// The winch has paid out just enough that the stretch hasn't grown, and nothing pulls any harder.
fn expect_paid_for(game: Rope, before: Rope, setup: Setup) {
  (stretch, excess) = (max(excess_of(before, setup), 0.0), excess_of(game, setup))
  extra = game.lengths().paid_out - before.lengths().paid_out
  expect excess <= stretch + 1e-5 and (extra == 0 or (extra > 0 and excess > stretch - 1.0))
  expect game.lengths().cut_off == before.lengths().cut_off

  most = most_tension(before)
  expect game.path(:load).all(node => node.tension <= most)
  expect pull_when_stopped(game) <= hardest_pull(before, setup) + 0.01
}

// Returns the most tension that the rope's stretch gives, once everything has been stopped.
fn pull_when_stopped(game: Rope) -> F64 {
  var frozen = copy game
  frozen.run_winch(WinchCommand {})
  for end in End.all { frozen.control(end, :steer(Vec.zero())) }
  for solid in 0..10 { frozen.drive(solid, Drive {}) }
  if frozen.step(1) is some(parting) { return parting.rupture.tension }
  most_tension(frozen)
}

test "the rules hold wherever the bodies are placed, tied or loose" {
  set_time_limit(120s)
  var rng = random.new(each(700..740))
  var setup = cave(edit rng)
  setup.length = rng.between(setup.paid_out, 30_000)
  var game = Rope(setup)
  for frame in 0..150 {
    if frame % 5 == 0 { give_a_command(edit game, edit rng) }
    if rng.chance(0.3) { work_the_ends(edit game, setup, edit rng) }
    for _ in 0..rng.below(3) { try_to_place(edit game, setup, edit rng) }
    expect_clear(game, setup)

    (lengths, near) = (game.lengths(), game.path(:winch))
    expect near[0].mark.floor() == F64(lengths.on_winch)
    expect near[near.size - 1].mark == F64(setup.length - lengths.cut_off)
    _ = game.step(30)
    expect_clear(game, setup)
  }
}
