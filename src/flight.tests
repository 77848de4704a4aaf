import random
import ./samples { climbing_jet, jet }

fn sel(aircraft: Aircraft, corners: [(F64, F64)], x: F64, y: F64) -> F64 {
  route: Route = corners.map(((east, north)) => Point { x: east, y: north })
  decibels_of(Flight(aircraft, route).energy_at(Point { x, y }))
}

fn level_jet(height_m: F64, speed_kt: F64 = 160.0, thrust: F64 = 50.0) -> Aircraft {
  jet([(0.0, height_m, speed_kt, thrust), (1000.0, height_m, speed_kt, thrust)])
}

const eastward = [(0.0, 0.0), (3000.0, 0.0)]

test "a level flyover gives the table's SEL, even beyond the track's last point" {
  expect sel(level_jet(1000.0), eastward, 1e5, 0.0).is_near(75.0, 0.001)
  expect sel(level_jet(100.0, thrust: 100.0), eastward, 1e5, 0.0).is_near(95.0, 0.001)
  expect sel(level_jet(800.0), eastward, 1e5, 600.0).is_near(75.0, 0.001)
}

test "half the speed doubles the energy, and half the path halves it" {
  expect sel(level_jet(1000.0, speed_kt: 80.0), eastward, 1e5, 0.0).is_near(78.01, 0.001)
  expect sel(level_jet(1000.0), eastward, 0.0, 0.0).is_near(71.99, 0.001)
}

test "the ground absorbs 10.86 dB of the sound that runs along it" {
  expect sel(level_jet(0.0), eastward, 1e5, 1000.0).is_near(75.0 - 10.857, 0.001)
}

test "a flight that passes on both sides is heard twice" {
  out_and_back = [(0.0, 0.0), (2e5, 0.0), (2e5, 1200.0), (0.0, 1200.0)]
  expect sel(level_jet(800.0), out_and_back, 1e5, 600.0).is_near(78.01, 0.001)
}

test "a climb is heard in line with the runway, ahead and behind, and fades with distance" {
  ahead = [0.0, 1000.0, 4000.0, 9000.0, 20000.0].map(x => sel(climbing_jet(), eastward, x, 0.0))
  behind = [-500.0, -5000.0, -5e4, -5e5].map(x => sel(climbing_jet(), eastward, x, 0.0))
  expect (ahead + behind).all(level => level.is_finite())
  expect ahead[1] > ahead[2] > ahead[3] > ahead[4]
  expect behind[0] > behind[1] > behind[2] > behind[3]
}

// A flight that goes east for 5 km and then north, and speeds up steadily between its profile's
// points. Returns where it is, its speed and its thrust.
fn turning_state(aircraft: Aircraft, flown: F64) -> (Vector, F64, F64) {
  from = aircraft.profile.last_where(point => point.distance_m <= flown) else panic("one is at 0")
  to = aircraft.profile.first_where(point => point.distance_m > flown)
    else ProfilePoint { ..from, distance_m: F64.infinity() }
  part = (flown - from.distance_m) / (to.distance_m - from.distance_m)
  height = from.height_m * (1.0 - part) + to.height_m * part
  (
    Vector { x: min(flown, 5000.0), y: max(flown - 5000.0, 0.0), z: height },
    (from.speed_kt.powi(2) * (1.0 - part) + to.speed_kt.powi(2) * part).sqrt(),
    from.thrust * (1.0 - part) + to.thrust * part,
  )
}

const turn = [(0.0, 0.0), (5000.0, 0.0), (5000.0, 1000.0)]

// Returns that flight's SEL, by adding up its path 2 m at a time.
fn added_up_sel(aircraft: Aircraft, x: F64, y: F64) -> F64 {
  var moments = List<(F64, F64, F64)>(), nearest = F64.infinity(), flown = 0.0
  while flown < 1e6 {
    step = if flown < 30000.0 { 2.0 } else { flown / 100.0 }
    (from, from_speed, _) = turning_state(aircraft, flown)
    (to, to_speed, _) = turning_state(aircraft, flown + step)
    (middle, _, thrust) = turning_state(aircraft, flown + step / 2.0)
    (travel, line) = (to.minus(from), middle.minus(Vector { x, y, z: 0.0 }))
    (length, range) = (travel.dot(travel).sqrt(), line.dot(line).sqrt())
    nearest = min(nearest, (from.x - x).hypot(from.y - y).hypot(from.z))

    // Nobody is closer than 30 m to the line of flight.
    squared = max(range.powi(2), (line.dot(travel) / length).powi(2) + 900.0)
    moments.push((length * 320.0 / (from_speed + to_speed) / squared.powi(2), thrust, middle.z))
    flown += step
  }

  // Each moment counts as part of a level flyover at its own height and thrust.
  distance = max(nearest, 30.0)
  sum = moments.sum(((weight, thrust, height)) => {
    ground = max(nearest.powi(2) - height.powi(2), 0.0).sqrt()
    level = table_sel(aircraft.noise, thrust, distance.log10())
    weight * 10.0.pow((level - lateral_attenuation_db(ground, height)) / 10.0)
  })

  10.0 * (sum * distance.powi(3) * 2.0 / pi).log10()
}

type Coordinate = Int where -20_000 <= it <= 20_000
type Nearby = Int where -3000 <= it <= 3000

test "the formula for each segment agrees with adding up the path in 2 m steps" (
  x: Coordinate,
  y: Coordinate,
) {
  // The path climbs 1 in 10 from a height of 100 m to 2,100 m.
  aircraft = jet([(0.0, 100.0, 160.0, 50.0), (20000.0, 2100.0, 160.0, 50.0)])
  expect sel(aircraft, turn, F64(x), F64(y)).is_near(added_up_sel(aircraft, F64(x), F64(y)), 0.05)
}

test "so does a takeoff from rest, whose speed and thrust change" (x: Nearby, y: Nearby) {
  expected = added_up_sel(climbing_jet(), F64(x), F64(y))
  expect sel(climbing_jet(), turn, F64(x), F64(y)).is_near(expected, 0.1)
}

test "so does the slow start of the roll, heard from just behind it" {
  expect sel(climbing_jet(), turn, -14.0, -27.0)
    .is_near(added_up_sel(climbing_jet(), -14.0, -27.0), 0.1)
}

test "a flight's sound depends on its path, and not on which points of it are listed" (
  x: Nearby,
  y: Nearby,
  listed_m: List<u16>,
) {
  corners = Set.of(listed_m + [0, 5000, 6000]).keys().sorted().map(flown => {
    (place, _, _) = turning_state(climbing_jet(), F64(flown))
    (place.x, place.y)
  })

  expected = sel(climbing_jet(), turn, F64(x), F64(y))
  expect sel(climbing_jet(), corners, F64(x), F64(y)).is_near(expected, 0.001)
}

test "nobody is closer than 30 m" {
  // The table's first piece falls by 15 dB for each tenfold distance, from 90 dB at 100 m.
  expect sel(level_jet(each(0.1, 29.0, 30.0)), eastward, 1e5, 0.0).is_near(97.843, 0.001)
  expect sel(level_jet(31.0), eastward, 1e5, 0.0).is_near(97.630, 0.001)
}

test "a track is as loud with a point every 100 m along the runway as without" {
  dotted = List.filled_by(31, i => (100.0 * F64(i), 0.0))
  (x, y) = each((-600.0, 0.0), (0.0, 400.0))
  expect sel(climbing_jet(), dotted, x, y).is_near(sel(climbing_jet(), eastward, x, y), 0.001)
}

test "a flight that turns back overhead is about as loud on each side of a street" {
  // The roll is nearer to the first place, and the flight's return is nearer to the second.
  turning_back = [(0.0, 0.0), (5000.0, 0.0), (5000.0, 3000.0), (0.0, 3000.0)]
  levels = [1660.0, 1680.0].map(y => sel(climbing_jet(), turning_back, 1000.0, y))
  expect levels[0].is_near(levels[1], 0.5)
}

test "away from the aircraft, the level never jumps from one place to the next" (seed: Int) {
  var rng = random.new(seed)
  turns = List.filled_by(2, _ => Point { x: 8e3 * rng.float() - 4e3, y: 4e3 * rng.float() })
  aircraft = climbing_jet()
  flight = Flight(aircraft, [Point { x: 0.0, y: 0.0 }, Point { x: 3000.0, y: 0.0 }] + turns)

  // This walks north from beside the runway, 4 m at a time.
  x = 4000.0 * rng.float() - 1000.0
  levels = List.filled_by(1000, i => decibels_of(flight.energy_at(Point { x, y: 4.0 * F64(i) })))
  for i in 1..levels.size {
    if levels[i] < 90.0 { expect levels[i].is_near(levels[i - 1], 0.5) }
  }
}
