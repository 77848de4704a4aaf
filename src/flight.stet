// The sound that one departure leaves at a point on the ground.
//
// A noise table gives the SEL of an endless, straight flyover. So a flight's SEL is the table's, at
// the flight's closest approach, corrected for the shape of the real path. Each straight segment
// adds the share of such a flyover's energy that it would give if intensity fell with the fourth
// power of distance, at its own thrust and speed. Under a straight path the shares add up to 1, and
// inside a turn they add up to more.
import math { pi }
import ./aircraft { Aircraft, ProfilePoint, profile_at, reference_speed_kt, table_sel }

// A place on flat ground, in meters east and north of any origin.
pub data Point { x: F64, y: F64 }

pub fn Point.distance_to(self, other: Point) -> F64 { (other.x - @x).hypot(other.y - @y) }

// The corners of a ground track, from the start of the roll. Each differs from the one before.
pub type Route = List<Point> where it.size >= 2

// Every flight goes straight on for this far past its track's last point. If it stopped there, a
// track would seem quieter just because it was drawn shorter.
const run_out_m = 1e7

// Noise tables don't hold this close to an aircraft, so nobody is taken to be any closer.
const min_distance_m = 30.0

data Vector { x: F64, y: F64, z: F64 }

fn Vector.minus(self, other: Vector) -> Vector {
  Vector { x: @x - other.x, y: @y - other.y, z: @z - other.z }
}

fn Vector.times(self, scale: F64) -> Vector {
  Vector { x: @x * scale, y: @y * scale, z: @z * scale }
}

fn Vector.dot(self, other: Vector) -> F64 { @x * other.x + @y * other.y + @z * other.z }

data Segment {
  start: Vector,
  direction: Vector,
  length: F64,
  first: ProfilePoint,
  last: ProfilePoint,
}

// One aircraft type on one track.
pub type Flight { aircraft: read Aircraft, segments: List<Segment> }

// Cuts the path into straight segments, at each corner of the route and each point of the profile.
pub fn Flight.new(aircraft: read Aircraft, route: Route) -> Flight {
  var segments = List<Segment>(), leg_start = 0.0
  for leg in 1..route.size {
    (from, to) = (route[leg - 1], route[leg])
    length = from.distance_to(to)
    heading = Vector { x: (to.x - from.x) / length, y: (to.y - from.y) / length, z: 0.0 }
    leg_end = leg_start + length + (if leg == route.size - 1 { run_out_m } else { 0.0 })
    inside = aircraft.profile.filter(point => leg_start < point.distance_m < leg_end)

    var first = profile_at(aircraft.profile, leg_start)
    for last in inside + [profile_at(aircraft.profile, leg_end)] {
      offset = heading.times(first.distance_m - leg_start)
      start = Vector { x: from.x + offset.x, y: from.y + offset.y, z: first.height_m }
      run = heading.times(last.distance_m - first.distance_m)
      span = Vector { ..run, z: last.height_m - first.height_m }
      size = span.dot(span).sqrt()
      if size > 0.0 {
        segments.push(Segment {
          start,
          direction: span.times(1.0 / size),
          length: size,
          first,
          last,
        })
      }

      first = last
    }

    leg_start = leg_end
  }

  Flight { aircraft, segments }
}

// Returns the sound exposure at a place as an energy, which is 10^(SEL / 10).
pub fn Flight.energy_at(self, place: Point) -> F64 {
  listener = Vector { x: place.x, y: place.y, z: 0.0 }
  closest = @closest_approach(listener)
  distance = max(closest.dot(closest).sqrt(), min_distance_m)
  log_distance = distance.log10()

  var energy = 0.0
  for segment in @segments {
    offset = listener.minus(segment.start)
    along = offset.dot(segment.direction)
    aside = offset.minus(segment.direction.times(along))
    side = max(aside.dot(aside).sqrt(), min_distance_m)
    share = flyover_share(side / distance, -along / distance, (segment.length - along) / distance)

    part = (along / segment.length).clamp(0.0, 1.0)
    thrust = segment.first.thrust + (segment.last.thrust - segment.first.thrust) * part
    duration = reference_speed_kt / segment.speed_kt(part)
    energy += share * duration * energy_of(table_sel(@aircraft.noise, thrust, log_distance))
  }

  energy * energy_of(-lateral_attenuation_db(closest.x.hypot(closest.y), closest.z.abs()))
}

// Returns the line from the nearest point of the path to the listener.
fn Flight.closest_approach(self, listener: Vector) -> Vector {
  var closest = Vector { x: F64.infinity(), y: 0.0, z: 0.0 }
  for segment in @segments {
    offset = listener.minus(segment.start)
    along = offset.dot(segment.direction).clamp(0.0, segment.length)
    line = offset.minus(segment.direction.times(along))
    if line.dot(line) < closest.dot(closest) { closest = line }
  }

  closest
}

// Returns the speed at a part of the way along. The roll starts from rest, where the sound would
// last forever, so on the ground it's the segment's mean speed.
fn Segment.speed_kt(self, part: F64) -> F64 {
  is_rolling = @first.height_m == 0.0 and @last.height_m == 0.0 or @first.speed_kt == 0.0
  @first.speed_kt + (@last.speed_kt - @first.speed_kt) * (if is_rolling { 0.5 } else { part })
}

// Integrates 1 / (side² + s²)² over s, from `from` to `to`, and scales it so that an endless line
// with a side of 1 gives 1.
fn flyover_share(side: F64, from: F64, to: F64) -> F64 {
  // Nearly in line with the segment, the full formula would lose its digits.
  if side < 0.001 * max(from, -to) { return (from.powi(-3) - to.powi(-3)) / 3.0 * (2.0 / pi) }
  (a, b) = (from / side, to / side)
  (b / (1.0 + b * b) + b.atan() - a / (1.0 + a * a) - a.atan()) / (pi * side * side * side)
}

// The ground absorbs sound that skims it on the way from a low aircraft. This is the formula of
// SAE AIR 5662, without its term for where the engines are mounted.
fn lateral_attenuation_db(ground_m: F64, height_m: F64) -> F64 {
  elevation = height_m.atan2(ground_m).to_degrees()
  if elevation > 50.0 { return 0.0 }
  reach = if ground_m > 914.0 { 1.0 } else { 1.089 * (1.0 - (-0.00274 * ground_m).exp()) }
  reach * (1.137 - 0.0229 * elevation + 9.72 * (-0.142 * elevation).exp())
}

const ln_10 = 2.302585092994046

pub fn energy_of(decibels: F64) -> F64 { (decibels * (ln_10 / 10.0)).exp() }
pub fn decibels_of(energy: F64) -> F64 { 10.0 * energy.log10() }
