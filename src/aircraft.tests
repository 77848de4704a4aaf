import ./samples { climbing_jet }

test "a profile is interpolated, and holds its last point" {
  profile = climbing_jet().profile
  expect profile_at(profile, 0.0) == profile[0]
  expect profile_at(profile, 2000.0) == profile[1]
  expect profile_at(profile, 500.0).speed_kt == 80.0
  expect profile_at(profile, 7000.0)
    == ProfilePoint { distance_m: 7000.0, height_m: 500.0, speed_kt: 33_600.0.sqrt(), thrust: 95.0 }
  expect profile_at(profile, 90000.0) == ProfilePoint { ..profile[2], distance_m: 90000.0 }
}

test "a noise table is interpolated and extrapolated in thrust and in log distance" {
  noise = climbing_jet().noise
  expect table_sel(noise, 50.0, 3.0) == 75.0
  expect table_sel(noise, 75.0, 2.5) == 85.0
  expect table_sel(noise, 125.0, 5.0) == 42.5
  expect table_sel(noise, 0.0, 1.0) == 100.0
}

test "a table may have a single thrust setting" {
  expect table_sel([climbing_jet().noise[1]], 100.0, 3.0) == 80.0
}
