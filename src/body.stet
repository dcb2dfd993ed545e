// The round bodies on the ends of the rope, and how they meet the scenery.

import ./grid { Vec, flush }
import ./scenery { Contact, Scenery }
import ./speed { Velocity, limited, tick_seconds }

// Lengths are in millimeters, but newtons are defined by meters.
pub const millimeters_per_meter = 1000.0

pub type Force = Vec where it.length() <= 1e9
pub type Mass = F64 where 0.001 <= it <= 1e9

// A body has to be much wider than the grid to keep the rope's end out of the rock.
export const min_radius = 10.0

pub type Radius = F64 where min_radius <= it <= 1e6
pub type Drag = F64 where 0.0 <= it <= 1000.0

// How the game moves a body. With `push`, gravity and the rope move it, along with a force in
// newtons. With `steer`, it keeps the given velocity whatever pulls on it, so an anchor is steered
// at zero.
pub type Control = push(Force) | steer(Velocity)

// A disc that doesn't spin or bounce. The rope is tied to its center.
pub data Body {
  // These are in millimeters, seconds and kilograms.
  position: Vec,
  velocity: Velocity,
  mass: Mass,
  radius: Radius,
  // How quickly the air slows it, as a share of its speed per second.
  drag: Drag,
  control: Control,
}

// Returns how much speed the body gains when a newton acts on it for a tick.
fn Body.mobility(self) -> F64 {
  if @control is :steer(_) { return 0.0 }
  millimeters_per_meter * tick_seconds / @mass * @share_after_drag()
}

// Drag takes its share of all that a body gains in a tick, so that it favors no force over another.
fn Body.share_after_drag(self) -> F64 { 1.0 / (1.0 + @drag * tick_seconds) }

pub fn Body.obey(edit self, control: Control) {
  @control = control
  if control is :steer(velocity) { @velocity = velocity }
}

// Applies a tick of everything but the scenery. `pull` is the rope's, in newtons.
pub fn Body.accelerate(edit self, gravity: Vec, pull: Vec = Vec.zero()) {
  @velocity = limited(@free_velocity(gravity) + pull * @mobility())
}

// Returns the velocity that it would have after a tick with no rope, no scenery and no top speed.
fn Body.free_velocity(self, gravity: Vec) -> Vec {
  match @control {
    :steer(velocity) => velocity
    :push(force) => (@velocity + gravity * tick_seconds) * @share_after_drag() + force * @mobility()
  }
}

// The speed that a body gains along the rope in a tick is `gain`, plus `mobility` for each newton
// of tension.
pub data Response { gain: F64, mobility: F64 }

pub fn Response.at(self, tension: F64) -> F64 { @gain + @mobility * tension }

// Returns how it responds to a pull in some direction, so long as nothing hinders it.
pub fn Body.free_response(self, gravity: Vec, direction: Vec) -> Response {
  Response { gain: (@free_velocity(gravity) - @velocity).dot(direction), mobility: @mobility() }
}

// Returns how much of a free body's mobility a response has, which is 0 if it's steered or jammed.
pub fn Body.freedom(self, response: Response) -> F64 {
  if @control is :steer(_) { 0.0 } else { response.mobility / @mobility() }
}

// Returns how it really responds to about this much tension, among the things that it's touching.
pub fn Body.response(
  self,
  gravity: Vec,
  direction: Vec,
  tension: F64,
  scenery: Scenery,
) -> Response {
  // This much more changes a free body's speed by 0.00001 mm/s, which is still far above rounding.
  nudge = 1e-5 * @mass
  gain = @gain(gravity, direction, tension, scenery)

  // With friction, a harder pull can slow a body. The rope can't be solved for that.
  mobility = max(@gain(gravity, direction, tension + nudge, scenery) - gain, 0.0) / nudge
  Response { gain: gain - mobility * tension, mobility }
}

// Returns the speed that it would gain in a direction, if it were pulled that way for a tick.
pub fn Body.gain(self, gravity: Vec, direction: Vec, tension: F64, scenery: Scenery) -> F64 {
  var after = self
  after.accelerate(gravity, direction * tension)
  after.rub(scenery)
  (after.velocity - @velocity).dot(direction)
}

// Returns the joules of work that a force does over a move.
pub fn work(force: Vec, move: Vec) -> F64 { force.dot(move) / millimeters_per_meter }

fn Body.energy_at(self, velocity: Vec) -> F64 {
  @mass * (velocity / millimeters_per_meter).length_squared() / 2.0
}

// What a tick comes to for a body.
pub data Outcome {
  velocity: Vec,
  // The joules that it lost to drag, friction and impacts. A tick is too coarse to get those quite
  // right, so they may come out as a gain.
  heat: F64 = 0.0,
  // How far it was forced from its course by the game's steering, or by solids that closed on it.
  shove: Vec,
}

// Returns the outcome of a tick that ends with this pull. `earlier` is the body before it traveled.
pub fn Body.outcome(self, earlier: Body, gravity: Vec, pull: Vec, scenery: Scenery) -> Outcome {
  var after = self
  after.accelerate(gravity, pull)
  unhindered = after.velocity
  after.rub(scenery)

  strayed = @strayed_since(earlier)
  :push(push) = @control else return Outcome { velocity: after.velocity, shove: strayed }

  force = push + @weight(gravity)
  traveling = @energy_at(earlier.velocity) - @energy_at(@velocity) + work(force, strayed)

  has_touched = after.velocity != unhindered or strayed.length() > skin
  surfaces = if has_touched { @surfaces(strayed.length(), scenery) } else { [] }
  surface = surfaces.first() else Vec.zero()
  is_pinched = surfaces.any(other => other != surface)

  // Whatever hindered it worked against its average velocity over the surface. If its final
  // velocity seems to have been helped, that may be the work of the other solid that's pinching it.
  change = after.velocity - @velocity
  hindrance = change * (@mass / millimeters_per_meter / tick_seconds) - force - pull
  striking = work(hindrance, change * (tick_seconds / 2.0))
  sliding = work(hindrance, (surface - after.velocity) * tick_seconds)
  Outcome {
    velocity: after.velocity,
    heat: traveling + striking + if is_pinched { max(sliding, 0.0) } else { sliding },
    shove: if is_pinched { strayed } else { Vec.zero() },
  }
}

// As it traveled, it may have been pushed out of a solid, or stopped short.
fn Body.strayed_since(self, earlier: Body) -> Vec {
  @position - earlier.position - (earlier.velocity + @velocity) * (tick_seconds / 2.0)
}

// A climber gains up to half this many joules at a bend in the ground, and loses as much at others.
const negligible_gain = 0.002

// Being pushed out of a solid, or turned up a slope, can raise a body by more than it costs. So at
// the end of a tick, this slows one that has gained more than the rope's pull could have given it,
// unless a push or a moving solid may have. `traveled` is the body before it was accelerated.
pub fn Body.repay(
  edit self,
  earlier: Body,
  traveled: Body,
  gravity: Vec,
  pull: Vec,
  scenery: Scenery,
) {
  if @control != :push(Vec.zero()) { return }

  half_tick = tick_seconds / 2.0
  fallen = @position - earlier.position + (@velocity - earlier.velocity) * half_tick
  (before, after) = (work(pull, traveled.velocity * half_tick), work(pull, @velocity * half_tick))
  given = work(@weight(gravity), fallen) + max(before, after) + after
  gain = @energy_at(@velocity) - @energy_at(earlier.velocity) - given
  if gain <= negligible_gain { return }

  surfaces = @surfaces(traveled.strayed_since(earlier).length(), scenery)
  if surfaces.any(surface => surface != Vec.zero()) { return }

  // It would have the least energy if it had been falling from rest for half a tick. But beside a
  // solid, it can only be slowed along its course.
  var least = gravity * half_tick
  if not surfaces.is_empty() {
    course = @velocity.normalize_or_zero()
    least = course * least.dot(course).clamp(0.0, @velocity.length())
  }

  spare = @energy_at(@velocity - least)
  share = if gain < spare { (1.0 - gain / spare).sqrt() } else { 0.0 }
  @velocity = limited(least.mix(@velocity, share))
}

fn Body.weight(self, gravity: Vec) -> Vec { gravity * (@mass / millimeters_per_meter) }

// Returns the velocity of each surface that's within a gap of touching it.
fn Body.surfaces(self, gap: F64, scenery: Scenery) -> List<Vec> {
  contacts = scenery.contacts(@position, @radius + skin + gap)
  contacts.map(contact => scenery.velocity_at(contact.edge, @position - contact.away))
}

// A body that's this close to an edge is touching it.
const skin = 0.001

// A speed that's this low is only rounding.
const creep = 0.001

// Each pass over a body's contacts may undo some of the last, as when it's in a wedge.
const contact_passes = 8

// Tests whether a contact is on or behind the surface at a closer one. A squeezed body reaches the
// end of a flat wall, or a seam in it, before it's level with that, but it isn't in the way.
fn hides(closer: Contact, contact: Contact) -> Bool {
  distance = closer.away.length()
  distance < contact.away.length()
    and contact.away.dot(closer.away.normalize_or_zero()) >= distance - flush
}

// Stops the body from moving into whatever it's touching, and applies friction there.
pub fn Body.rub(edit self, scenery: Scenery) {
  nearby = scenery.contacts(@position, @radius + skin)
  touching = nearby.filter(contact => not nearby.any(other => hides(other, contact)))
  for _ in 0..contact_passes {
    for contact in touching {
      normal = contact.away.normalize_or_zero()
      surface = scenery.velocity_at(contact.edge, @position - contact.away)
      approach = (surface - @velocity).dot(normal)
      if approach <= 0.0 { continue }

      sliding = @velocity - surface + normal * approach
      grip = if @control is :steer(_) { 0.0 } else { scenery.friction_at(contact.edge) * approach }
      @velocity =
        limited(surface + sliding - sliding.normalize_or_zero() * min(grip, sliding.length()))
    }
  }

  // If it's still closing on something, it's wedged, and further passes would only slow it to a
  // stop.
  for contact in touching {
    surface = scenery.velocity_at(contact.edge, @position - contact.away)
    if (surface - @velocity).dot(contact.away.normalize_or_zero()) > creep {
      @velocity = limited(surface)
    }
  }
}

// Scenery may squeeze a body to this share of its radius, and no further.
const tightest_fit = 0.9

pub fn fits(scenery: Scenery, center: Vec, radius: Radius) -> Bool {
  grid.nearest(center) is not none and scenery.contacts(center, radius * tightest_fit).is_empty()
}

// Returns where a body ends up if it's put at `center` and the scenery pushes it out, or none if
// there's no room for it there. `center` mustn't be inside a solid.
pub fn make_room(scenery: Scenery, center: Vec, radius: Radius) -> Vec? {
  claim if result is some(place) { fits(scenery, place, radius) }

  // So a move that doesn't squeeze a body any further is never refused for want of room.
  claim if fits(scenery, center, radius) { result is not none }

  var place = center
  for _ in 0..contact_passes {
    deepest =
      scenery.contacts(place, radius - skin).min_by(contact => contact.away.length()) else break
    place += deepest.away.normalize_or_zero() * radius - deepest.away
  }

  if (place - center).length() <= radius / 2.0 and fits(scenery, place, radius) {
    place
  } else if fits(scenery, center, radius) {
    // Pushing it out of one solid only drove it too far into another.
    center
  } else {
    none
  }
}
