// The sound that one departure leaves at a point on the ground.
//
// A noise table gives the SEL of an endless, straight flyover. So a flight's SEL is the table's, at
// the flight's closest approach, corrected for the shape of the real path. Each short step of the
// climb adds the share of such a flyover's energy that it would give if intensity fell with the
// fourth power of distance, at its own thrust, speed and height. Under a straight path the shares
// add up to 1, and inside a turn they add up to more.
import math { pi }
import ./aircraft {
  Aircraft, Profile, ProfilePoint, in_short_steps, point_before, profile_at, reference_speed_kt,
  table_sel,
}

// A place on flat ground, in meters east and north of any origin.
pub data Point { x: F64, y: F64 }

pub fn Point.distance_to(self, other: Point) -> F64 { (other.x - @x).hypot(other.y - @y) }

// The corners of a ground track, from the start of the roll. Each differs from the one before.
pub type Route = List<Point> where it.size >= 2

// Every flight goes straight on for this far past its track's last point. If it stopped there, a
// track would seem quieter just because it was drawn shorter.
const run_out_m = 1e7

// Noise tables don't hold this close to an aircraft, so nobody is taken to be any closer.
const min_distance_m = 30.0

data Vector { x: F64, y: F64, z: F64 }

fn Vector.minus(self, other: Vector) -> Vector {
  Vector { x: @x - other.x, y: @y - other.y, z: @z - other.z }
}

fn Vector.times(self, scale: F64) -> Vector {
  Vector { x: @x * scale, y: @y * scale, z: @z * scale }
}

fn Vector.dot(self, other: Vector) -> F64 { @x * other.x + @y * other.y + @z * other.z }

// A straight piece of the path.
data Segment {
  start: Vector,
  direction: Vector,
  length: F64,
  first: ProfilePoint,
  last: ProfilePoint,
}

// One short step of a climb, which the route's corners may cut into segments. It's heard as a
// whole, so that a track's sound doesn't depend on how many points it was drawn with.
type Step { segments: List<Segment> }

// One aircraft type on one track.
pub type Flight { aircraft: read Aircraft, steps: List<Step> }

pub fn Flight.new(aircraft: read Aircraft, route: Route) -> Flight {
  profile = in_short_steps(aircraft.profile)
  steps = segments_of(profile, route)
    .chunks_by(segment => point_before(profile, segment.first.distance_m))
    .map(segments => Step { segments: copy segments })
  Flight { aircraft, steps }
}

// Cuts the path at each corner of the route and each point of the profile.
fn segments_of(profile: Profile, route: Route) -> List<Segment> {
  var segments = List<Segment>(), leg_start = 0.0
  for leg in 1..route.size {
    (from, to) = (route[leg - 1], route[leg])
    length = from.distance_to(to)
    heading = Vector { x: (to.x - from.x) / length, y: (to.y - from.y) / length, z: 0.0 }
    leg_end = leg_start + length + (if leg == route.size - 1 { run_out_m } else { 0.0 })
    inside = profile.filter(point => leg_start < point.distance_m < leg_end)

    var first = profile_at(profile, leg_start)
    for last in inside + [profile_at(profile, leg_end)] {
      offset = heading.times(first.distance_m - leg_start)
      start = Vector { x: from.x + offset.x, y: from.y + offset.y, z: first.height_m }
      run = heading.times(last.distance_m - first.distance_m)
      span = Vector { ..run, z: last.height_m - first.height_m }
      size = span.dot(span).sqrt()
      if size > 0.0 {
        segments.push(Segment {
          start,
          direction: span.times(1.0 / size),
          length: size,
          first,
          last,
        })
      }

      first = last
    }

    leg_start = leg_end
  }

  segments
}

// Returns the sound exposure at a place as an energy, which is 10^(SEL / 10).
pub fn Flight.energy_at(self, place: Point) -> F64 {
  listener = Vector { x: place.x, y: place.y, z: 0.0 }
  closest = @closest_approach(listener)
  distance = max(closest, min_distance_m)
  log_distance = distance.log10()

  var energy = 0.0
  for step in @steps {
    (share, flown_m) = step.heard_by(listener, distance) else continue
    state = profile_at(@aircraft.profile, flown_m)
    duration = reference_speed_kt / (step.speed_from_rest_kt() else state.speed_kt)
    level = table_sel(@aircraft.noise, state.thrust, log_distance)
      - lateral_attenuation_db(ground_distance(closest, state.height_m), state.height_m)
    energy += share * duration * energy_of(level)
  }

  energy
}

// Returns the distance from the listener to the nearest point of the path.
fn Flight.closest_approach(self, listener: Vector) -> F64 {
  var squared = F64.infinity()
  for step in @steps {
    for segment in step.segments {
      offset = listener.minus(segment.start)
      along = offset.dot(segment.direction).clamp(0.0, segment.length)
      line = offset.minus(segment.direction.times(along))
      squared = min(squared, line.dot(line))
    }
  }

  squared.sqrt()
}

// Returns how far to the side a flyover at this distance and height is. A higher one is overhead.
fn ground_distance(distance_m: F64, height_m: F64) -> F64 {
  max(distance_m * distance_m - height_m * height_m, 0.0).sqrt()
}

// Returns the step's share of a flyover at this distance, and how far along the track that sound
// comes from, on average. It's none if the share is too small to tell from rounding.
fn Step.heard_by(self, listener: Vector, distance: F64) -> (F64, F64)? {
  var total = 0.0, moment = 0.0
  for segment in @segments {
    offset = listener.minus(segment.start)
    along = offset.dot(segment.direction)
    aside = offset.minus(segment.direction.times(along))
    side = max(aside.dot(aside).sqrt(), min_distance_m) / distance
    (from, to) = (-along / distance, (segment.length - along) / distance)
    share = flyover_share(side, from, to)
    if share <= 0.0 { continue }

    center = along + distance * flyover_moment(side, from, to) / share
    part = (center / segment.length).clamp(0.0, 1.0)
    total += share
    moment += share * (segment.first.distance_m * (1.0 - part) + segment.last.distance_m * part)
  }

  if total > 0.0 { (total, moment / total) } else { none }
}

// At rest the sound would last forever, so a step from there goes at its mean speed.
fn Step.speed_from_rest_kt(self) -> F64? {
  (first, last) = (@segments[0].first, @segments[@segments.size - 1].last)
  if first.speed_kt < 1.0 { (first.speed_kt + last.speed_kt) / 2.0 } else { none }
}

// Integrates 1 / (side² + s²)² over s, from `from` to `to`, and scales it so that an endless line
// with a side of 1 gives 1.
fn flyover_share(side: F64, from: F64, to: F64) -> F64 {
  // Nearly in line with the segment, the full formula would lose its digits.
  if side < 0.001 * max(from, -to) { return (from.powi(-3) - to.powi(-3)) / 3.0 * (2.0 / pi) }
  (a, b) = (from / side, to / side)
  (b / (1.0 + b * b) + b.atan() - a / (1.0 + a * a) - a.atan()) / (pi * side * side * side)
}

// Integrates s / (side² + s²)² over s, on the same scale.
fn flyover_moment(side: F64, from: F64, to: F64) -> F64 {
  (to - from) * (to + from) / (pi * (side * side + from * from) * (side * side + to * to))
}

// The ground absorbs sound that skims it on the way from a low aircraft. This is the formula of
// SAE AIR 5662, without its term for where the engines are mounted.
fn lateral_attenuation_db(ground_m: F64, height_m: F64) -> F64 {
  elevation = height_m.atan2(ground_m).to_degrees()
  if elevation > 50.0 { return 0.0 }
  reach = if ground_m > 914.0 { 1.0 } else { 1.089 * (1.0 - (-0.00274 * ground_m).exp()) }
  reach * (1.137 - 0.0229 * elevation + 9.72 * (-0.142 * elevation).exp())
}

const ln_10 = 2.302585092994046

pub fn energy_of(decibels: F64) -> F64 { (decibels * (ln_10 / 10.0)).exp() }
pub fn decibels_of(energy: F64) -> F64 { 10.0 * energy.log10() }
