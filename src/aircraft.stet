// What's known of an aircraft type: how it climbs, and how loud it is.
import ./curve { Curve, Knot, interpolate }

pub data Aircraft { name: Text, profile: Profile, noise: NoiseTable }

// The state of a flight at some distance along its track, measured from the start of its roll.
pub data ProfilePoint { distance_m: F64, height_m: F64, speed_kt: F64, thrust: F64 }

// The points start at distance 0, and are in order.
pub type Profile = List<ProfilePoint> where it.size >= 2

// Beyond its last point, a profile keeps that point's height, speed and thrust.
pub fn profile_at(profile: Profile, distance_m: F64) -> ProfilePoint {
  next = profile[1..].partition_point(point => point.distance_m <= distance_m) + 1
  before = profile[next - 1]
  after = profile.get(next) else return ProfilePoint { ..before, distance_m }
  part = (distance_m - before.distance_m) / (after.distance_m - before.distance_m)
  ProfilePoint {
    distance_m,
    height_m: before.height_m + (after.height_m - before.height_m) * part,
    speed_kt: before.speed_kt + (after.speed_kt - before.speed_kt) * part,
    thrust: before.thrust + (after.thrust - before.thrust) * part,
  }
}

// Noise tables are for a straight, level flyover at this speed.
pub const reference_speed_kt = 160.0

// The sound exposure level (SEL) at one thrust setting, by the log10 of the distance in meters.
pub data NoiseCurve { thrust: F64, sel_by_log_distance: Curve }

// The curves are in order of thrust.
pub type NoiseTable = List<NoiseCurve> where it.size >= 1

// Returns the SEL in dB. It's interpolated, or extrapolated, in thrust and in the log of distance.
pub fn table_sel(noise: NoiseTable, thrust: F64, log_distance: F64) -> F64 {
  if noise.size == 1 { return noise[0].sel_by_log_distance.at(log_distance) }
  lower = noise[1..noise.size - 1].partition_point(setting => setting.thrust <= thrust)
  interpolate(noise[lower].knot(log_distance), noise[lower + 1].knot(log_distance), thrust)
}

fn NoiseCurve.knot(self, log_distance: F64) -> Knot {
  Knot { x: @thrust, y: @sel_by_log_distance.at(log_distance) }
}
