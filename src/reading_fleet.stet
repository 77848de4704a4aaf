// Reads the aircraft types from profiles.csv and noise.csv.
import csv { Csv }
import ./aircraft { Aircraft, NoiseCurve, NoiseTable, Profile, ProfilePoint, stays_near_its_table }
import ./curve { Curve, Knot }
import ./sheet { Mistake, Name, Names, Source }

// These ranges are far wider than any real aircraft needs. They keep the arithmetic finite.
type Distance = F64 where 0.0 <= it <= 1e6, "must be 0 to 1,000,000"
type SlantDistance = F64 where 1.0 <= it <= 1e6, "must be 1 to 1,000,000"
type Speed = F64 where 0.0 <= it <= 1000.0, "must be 0 to 1,000"
type Thrust = F64 where 0.0 <= it <= 1e7, "must be 0 to 10,000,000"
pub type Decibels = F64 where 0.0 <= it <= 200.0, "must be 0 to 200"

data ProfileRow is Csv {
  aircraft: Name,
  distance_m: Distance,
  height_m: Distance,
  speed_kt: Speed,
  thrust: Thrust,
}

data NoiseRow is Csv { aircraft: Name, thrust: Thrust, distance_m: SlantDistance, sel_db: Decibels }

// Returns the aircraft types in the order of profiles.csv, and their names.
pub fn read_fleet(profiles_csv: Str, noise_csv: Str) -> (List<Aircraft>, Names) {
  claim if succeeds {
    every aircraft in result.0 { stays_near_its_table(aircraft) }
  }

  var names = Names("aircraft", "profiles.csv")
  profiles =
    sheet.rows<ProfileRow>("profiles.csv", profiles_csv).group_by(((_, row)) => row.aircraft)
  for name, _ in profiles { _ = names.number(name) }

  noise_rows = sheet.rows<NoiseRow>("noise.csv", noise_csv)
  for (source, row) in noise_rows { _ = names.find(source, row.aircraft) }
  tables = noise_rows.group_by(((_, row)) => row.aircraft)

  var fleet = List<Aircraft>()
  for name, rows in profiles {
    invariant every aircraft in fleet { stays_near_its_table(aircraft) }

    profile = read_profile(rows)
    table_rows = tables.get(name) else fail Mistake { message: "noise.csv: \"{name}\" has no rows" }
    noise = read_noise_table(table_rows)
    for i, point in profile { check_thrust(rows[i].0, name, point.thrust, noise) }
    fleet.push(Aircraft { name, profile, noise })
  }

  (fleet, names)
}

// A thrust that's far outside its table is probably in other units.
fn check_thrust(source: Source, name: Str, thrust: F64, noise: NoiseTable) {
  (lowest, highest) = (noise[0].thrust, noise[noise.size - 1].thrust)
  if noise.size == 1 and thrust != lowest {
    fail source.mistake("noise.csv has only one thrust for \"{name}\", and it isn't this one")
  }

  // Halving is exact, but 1.5 times 0.7 comes out just below 1.05, which has to be allowed.
  (least, most) = (0.5 * lowest, 1.5 * highest)
  if not (least <= thrust <= most * (1.0 + 1e-15)) {
    fail source.mistake(
      "the thrust of \"{name}\" must be {least} to {most.round_to(9)}, so check that its units are "
        + "those of noise.csv"
    )
  }
}

fn read_profile(rows: [(Source, ProfileRow)]) -> Profile {
  var points = List<ProfilePoint>()
  for (source, row) in rows {
    ProfileRow { distance_m, height_m, speed_kt, thrust, .. } = row
    if points.last() is some(before) {
      if distance_m <= before.distance_m { fail source.mistake("the distance has to increase") }
      if speed_kt < 1.0 {
        fail source.mistake("only a profile's first speed may be below 1")
      }
    } else if distance_m != 0.0 {
      fail source.mistake("a profile has to start at distance 0")
    }

    points.push(ProfilePoint { distance_m, height_m, speed_kt, thrust })
  }

  Profile.of(points) else fail rows[0].0.mistake("a profile needs at least two points")
}

fn read_noise_table(rows: [(Source, NoiseRow)]) -> NoiseTable {
  in_order = rows.sorted_by(((_, row)) => (row.thrust, row.distance_m))
  var curves = List<NoiseCurve>()
  for setting in in_order.chunks_by(((_, row)) => row.thrust) {
    for i in 1..setting.size {
      ((_, nearer), (source, row)) = (setting[i - 1], setting[i])
      if row.sel_db > nearer.sel_db and row.distance_m > nearer.distance_m {
        fail source.mistake("the SEL is higher than at a shorter distance")
      }
    }

    (source, first) = setting[0]
    knots = setting.map(((_, row)) => Knot { x: row.distance_m.log10(), y: row.sel_db })
    sel_by_log_distance = Curve.through(knots)
      else fail source.mistake("this thrust needs two or more distances, with none repeated")
    curves.push(NoiseCurve { thrust: first.thrust, sel_by_log_distance })
  }

  curves
}
