// What's known of an aircraft type: how it climbs, and how loud it is.
import ./curve { Curve, Knot, interpolate }

pub data Aircraft { name: Text, profile: Profile, noise: NoiseTable }

// Every thrust in the profile is at least half of some thrust in the noise table, and at most one
// and a half times some thrust, give or take the rounding of a float's last digit.
pub spec fn stays_near_its_table(aircraft: Aircraft) -> Bool {
  every point in aircraft.profile {
    (any setting in aircraft.noise { point.thrust >= 0.5 * setting.thrust })
      and (any setting in aircraft.noise { point.thrust <= 1.5 * setting.thrust * (1.0 + 1e-15) })
  }
}

// The state of a flight at some distance along its track, measured from the start of its roll.
pub data ProfilePoint { distance_m: F64, height_m: F64, speed_kt: F64, thrust: F64 }

// The points start at distance 0, and are in order.
pub type Profile = List<ProfilePoint> where it.size >= 2

// Returns the index of the last point that the flight has reached at this distance.
pub fn point_before(profile: Profile, distance_m: F64) -> Size {
  profile[1..].partition_point(point => point.distance_m <= distance_m)
}

// Between two points the acceleration is steady, so it's the square of the speed that's
// interpolated. Beyond its last point, a profile keeps that point's height, speed and thrust.
pub fn profile_at(profile: Profile, distance_m: F64) -> ProfilePoint {
  at = point_before(profile, distance_m)
  before = profile[at]
  after = profile.get(at + 1) else return ProfilePoint { ..before, distance_m }
  part = (distance_m - before.distance_m) / (after.distance_m - before.distance_m)
  ProfilePoint {
    distance_m,
    height_m: before.height_m + (after.height_m - before.height_m) * part,
    speed_kt: (before.speed_kt.powi(2) * (1.0 - part) + after.speed_kt.powi(2) * part).sqrt(),
    thrust: before.thrust + (after.thrust - before.thrust) * part,
  }
}

// Returns the same climb, with points added so that little changes from each to the next.
pub fn in_short_steps(profile: Profile) -> Profile {
  var points: List<ProfilePoint> = [profile[0]]
  for i in 1..profile.size { add_steps(profile, profile[i - 1], profile[i], edit points) }
  points
}

// Adds the points after `first`, up to `last`, by halving the way between them.
fn add_steps(
  profile: Profile,
  first: ProfilePoint,
  last: ProfilePoint,
  edit points: List<ProfilePoint>,
) {
  if is_short_step(first, last) { return points.push(last) }
  middle = profile_at(profile, (first.distance_m + last.distance_m) / 2.0)
  add_steps(profile, first, middle, edit points)
  add_steps(profile, middle, last, edit points)
}

fn is_short_step(first: ProfilePoint, last: ProfilePoint) -> Bool {
  if last.distance_m - first.distance_m <= 1.0 { return true }

  // The ground absorbs less as a flight rises, most quickly at first. Without the 20 m, no height
  // would be close to 0.
  are_close(first.speed_kt, last.speed_kt)
    and are_close(first.height_m + 20.0, last.height_m + 20.0)
}

fn are_close(a: F64, b: F64) -> Bool { max(a, b) <= 1.5 * min(a, b) }

// Noise tables are for a straight, level flyover at this speed.
pub const reference_speed_kt = 160.0

// The sound exposure level (SEL) at one thrust setting, by the log10 of the distance in meters.
pub data NoiseCurve { thrust: F64, sel_by_log_distance: Curve }

// The curves are in order of thrust.
pub type NoiseTable = List<NoiseCurve> where it.size >= 1

// Returns the SEL in dB. It's interpolated, or extrapolated, in thrust and in the log of distance.
pub fn table_sel(noise: NoiseTable, thrust: F64, log_distance: F64) -> F64 {
  if noise.size == 1 { return noise[0].sel_by_log_distance.at(log_distance) }
  lower = noise[1..noise.size - 1].partition_point(setting => setting.thrust <= thrust)
  interpolate(noise[lower].knot(log_distance), noise[lower + 1].knot(log_distance), thrust)
}

fn NoiseCurve.knot(self, log_distance: F64) -> Knot {
  Knot { x: @thrust, y: @sel_by_log_distance.at(log_distance) }
}
