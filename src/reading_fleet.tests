import ./aircraft { table_sel }

const profiles = "aircraft,distance_m,height_m,speed_kt,thrust\n"
const noise = "aircraft,thrust,distance_m,sel_db\n"
const climb = "jet,0,0,0,90\njet,2000,0,150,90\n"
const table_rows = "jet,90,100,95\njet,90,1000,80\n"

fn problem(profile_rows: Str, noise_rows: Str) -> Text {
  _ = read_fleet(profiles + profile_rows, noise + noise_rows) catch e { return e.message }
  "none"
}

test "types may be interleaved, and a noise table may be in any order" {
  (fleet, _) = read_fleet(
    profiles + "jet,0,0,0,90\nprop,0,0,0,1\njet,2000,0,150,80\nprop,900,10,99,1\n",
    noise
      + "prop,1,1000,60\njet,90,1000,80\njet,70,1000,70\njet,90,100,95\njet,70,100,85\nprop,1,10,90\n",
  )
  expect fleet.map(aircraft => aircraft.name) == ["jet", "prop"]
  expect fleet[1].profile[1]
    == ProfilePoint { distance_m: 900.0, height_m: 10.0, speed_kt: 99.0, thrust: 1.0 }
  expect table_sel(fleet[0].noise, 80.0, 2.5) == 82.5
  expect table_sel(fleet[1].noise, 1.0, 2.0) == 75.0
}

test "mistakes in a profile" {
  expect problem(climb, table_rows) == "none"
  expect problem("jet,0,0,0,90\n", table_rows)
    == "profiles.csv: a profile needs at least two points, on line 2"
  expect problem("jet,5,0,0,90\n", table_rows)
    == "profiles.csv: a profile has to start at distance 0, on line 2"
  expect problem(climb + "jet,2000,9,150,90\n", table_rows)
    == "profiles.csv: the distance has to increase, on line 4"
  expect problem(climb + "jet,3000,9,0,90\n", table_rows)
    == "profiles.csv: only a profile's first speed may be below 1, on line 4"
  expect problem(climb + "jet,3000,-9,150,90\n", table_rows)
    == "profiles.csv: height_m: must be 0 to 1,000,000, on line 4"
  expect problem(climb + "jet,3000,9,150,80\n", table_rows)
    == `profiles.csv: noise.csv has only one thrust for "jet", and it isn't this one, on line 4`
}

test "mistakes in a noise table" {
  expect problem(climb + "prop,0,0,0,1\nprop,9,0,9,1\n", table_rows)
    == `noise.csv: "prop" has no rows`
  expect problem(climb, table_rows + "jat,90,2000,70\n")
    == `noise.csv: aircraft "jat" isn't in profiles.csv, on line 4`
  expect problem(climb, table_rows + "jet,90,2000,81\n")
    == "noise.csv: the SEL is higher than at a shorter distance, on line 4"
  expect problem(climb, table_rows + "jet,70,1000,70\n")
    == "noise.csv: this thrust needs two or more distances, with none repeated, on line 4"
  expect problem(climb, table_rows + "jet,90,1000,81\n")
    == "noise.csv: this thrust needs two or more distances, with none repeated, on line 2"
}

test "a speed of 1 is the lowest, and an SEL may stay the same with distance" {
  expect problem(climb + "jet,3000,9,1,90\n", table_rows + "jet,90,2000,80\n") == "none"
  expect problem(climb + "jet,3000,9,0.99,90\n", table_rows)
    == "profiles.csv: only a profile's first speed may be below 1, on line 4"
}

test "the ends of a thrust's range are as they'd be on paper" {
  fractions = "jet,0.5,100,90\njet,0.5,1000,70\njet,0.7,100,95\njet,0.7,1000,80\n"
  expect problem("jet,0,0,0,1.05\njet,2000,0,150,0.25\n", fractions) == "none"
  for thrust in ["1.05000000000001", "0.249999999999999", "70"] {
    expect problem("jet,0,0,0,{thrust}\njet,2000,0,150,0.5\n", fractions)
      == `profiles.csv: the thrust of "jet" must be 0.25 to 1.05, so check that its units are `
        + "those of noise.csv, on line 2"
  }
}

test "a table with one thrust keeps its own rule, however far off the profile is" {
  expect problem(climb + "jet,3000,9,150,0.9\n", table_rows)
    == `profiles.csv: noise.csv has only one thrust for "jet", and it isn't this one, on line 4`
}

type Digits = Int where 1 <= it <= 1_000_000
type Places = Int where 0 <= it <= 6

// The thrusts are worked out as whole numbers, and written with an exponent, so that a thrust at
// the end of its range is exactly there on paper, whatever a float makes of it.
test "a profile's thrusts may be from half of its table's lowest to 1.5 times its highest" (
  lowest: Digits,
  spread: Digits,
  places: Places,
) {
  highest = lowest + spread
  settings = [highest * 100, lowest * 100, (lowest + highest) * 50]
  (thrust, is_allowed) = each(
    (lowest * 50 - 1, false),
    (lowest * 50, true),
    (highest * 150, true),
    (highest * 150 + 1, false),
  )

  // A second type has the thrust at one point of its profile, and its own table judges it.
  (unit, odd_point) = ("e-{places + 2}", each(0..3))
  var profile_rows = Text(climb), noise_rows = Text(table_rows)
  for i, setting in settings {
    profile_rows += "prop,{i * 1000},0,100,{if i == odd_point { thrust } else { setting }}{unit}\n"
    noise_rows += "prop,{setting}{unit},100,90\nprop,{setting}{unit},1000,70\n"
  }

  message = problem(profile_rows, noise_rows)
  if is_allowed {
    expect message == "none"
  } else {
    expect message.starts_with(`profiles.csv: the thrust of "prop" must be `)
    expect message.ends_with(", on line {4 + odd_point}")
  }
}
