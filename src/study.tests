import ./samples { calm, town_and_village }

fn wind(from_deg: F64, knots: F64) -> Period {
  Period { ..calm(1), wind_from_deg: from_deg, wind_kt: knots }
}

test "a wind is named for where it comes from" {
  eastward = town_and_village().runways[0]
  expect eastward.tailwind_kt(wind(270.0, 8.0)).is_near(8.0, 1e-9)
  expect eastward.tailwind_kt(wind(90.0, 8.0)).is_near(-8.0, 1e-9)
  expect eastward.tailwind_kt(wind(360.0, 8.0)).is_near(0.0, 1e-9)
}

test "a runway is open up to its tailwind limit, and no further" {
  eastward = town_and_village().runways[0]
  expect eastward.is_open(wind(270.0, 5.0)) and not eastward.is_open(wind(270.0, 5.001))
  expect not eastward.is_open(wind(270.0, 5.000000002))
  expect eastward.is_open(wind(each(210.0, 330.0), 10.0))
  expect not eastward.is_open(wind(each(211.0, 329.0), 10.0))
  expect Runway { ..eastward, max_tailwind_kt: 0.0 }.is_open(wind(each(0.0, 180.0, 360.0), 30.0))
}

test "a capacity is rounded down, exactly" {
  expect Strip { name: "a", departures_per_hour: 100 }.capacity(calm(0.29)) == 29
  expect Strip { name: "a", departures_per_hour: 7.5 }.capacity(calm(1.3333)) == 9
  expect Strip { name: "a", departures_per_hour: 0 }.capacity(calm(8760)) == 0
}
