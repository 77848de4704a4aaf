// These tests run the real main on a simulated machine.
import server/scenarios { CommandResult, run_command, start_command, write_file }
import ./samples {
  banned_files, exit_files, three_places, three_runway_files, town_and_village_files,
}

fn with_study(scene: fn()) { with_files(town_and_village_files(), scene) }

// Runs a test's commands on a machine that has the sample study in the folder "s".
fn with_files(sample: Files, scene: fn()) {
  var files: List<(Str, [u8])> = [
    ("s/runways.csv", sample.runways),
    ("s/tracks.csv", sample.tracks),
    ("s/profiles.csv", sample.profiles),
    ("s/noise.csv", sample.noise),
    ("s/neighborhoods.csv", sample.neighborhoods),
    ("s/periods.csv", sample.periods),
    ("s/traffic.csv", sample.traffic),
    ("s/annoyance.csv", sample.annoyance),
  ]
  if sample.exits is some(exits) { files.push(("s/exits.csv", exits)) }
  if sample.bans is some(bans) { files.push(("s/bans.csv", bans)) }
  scenarios.run(main, autostart: false, files: files, scene)
}

test "a study is shared out" with scenarios {
  with_study(() => {
    result = run_command("s --cap 3.02")
    expect result.exit_code == 0 and result.stderr == ""
    expect result.stdout.contains("""
      calm    jet       09      east      90        80
      calm    jet       27      west      10        20
      """)
  })
}

test "a wrong command line or a missing file exits with 2" with scenarios {
  with_study(() => {
    for arguments in ["s", "--cap 1", "s --cap=-1", "s --cap 101", "s --cap 0.001", "s --cap NaN"] {
      result = run_command(arguments)
      expect result.exit_code == 2 and result.stdout == ""
    }

    expect run_command("x --cap 1") == CommandResult {
      exit_code: 2,
      stderr: "share-noise: \"x/runways.csv\": no such file or folder\n",
    }

    expect run_command("--help").stdout.contains("usage")
  })
}

test "a mistake in the study exits with 1" with scenarios {
  with_study(() => {
    write_file("s/traffic.csv", "period,aircraft,track,flights\ncalm,jet,north,1\n")
    expect run_command("s --cap 1") == CommandResult {
      exit_code: 1,
      stderr: "share-noise: traffic.csv: track \"north\" isn't in tracks.csv, on line 2\n",
    }
  })
}

test "a noise table that extrapolates to nonsense is a mistake" with scenarios {
  with_study(() => {
    write_file("s/noise.csv", "aircraft,thrust,distance_m,sel_db\njet,50,100,90\njet,50,100.1,20\n")
    expect run_command("s --cap 1") == CommandResult {
      exit_code: 1,
      stderr: "share-noise: noise.csv: the table for \"jet\" extrapolates to an impossible level in "
        + "\"Town\", from track \"east\"\n",
    }
  })
}

fn expect_refused(files: Files, message: Str) {
  with_files(files, () => {
    expect run_command("s --cap 3")
      == CommandResult { exit_code: 1, stderr: "share-noise: {message}\n" }
  })
}

test "ditto marks don't make a neighborhood vanish" with scenarios {
  neighborhoods = """
    neighborhood,x_m,y_m,population,source
    Southtown,0,-6000,20000,census
    Eastfield,7000,0,300,"
    Westgate,-7000,0,100,"

    """
  expect_refused(
    Files { ..three_runway_files(), neighborhoods },
    "neighborhoods.csv: a cell can't hold a line break, so a quote may be stray, on line 3",
  )
}

test "ditto marks don't make flights vanish" with scenarios {
  traffic = "period,aircraft,track,flights,source\r\n"
    + "calm,jet,east,25,radar\r\ncalm,jet,west,25,\"\r\ncalm,jet,south,40,\"\r\n"
  expect_refused(
    Files { ..three_runway_files(), traffic },
    "traffic.csv: a cell can't hold a line break, so a quote may be stray, on line 3",
  )
}

// Returns the three runways' study, with these thrusts in its profile. Its table's are 70 to 100.
fn with_thrusts(thrusts: [F64; 4]) -> Files {
  profiles = """
    aircraft,distance_m,height_m,speed_kt,thrust
    jet,0,0,0,{thrusts[0]}
    jet,1800,0,155,{thrusts[1]}
    jet,5000,470,170,{thrusts[2]}
    jet,30000,2900,280,{thrusts[3]}

    """
  Files { ..three_runway_files(), profiles }
}

test "a thrust in other units, or too far from its noise table, is refused" with scenarios {
  (thrusts, line) = each(([1.0, 1.0, 0.85, 0.8], 2), ([100.0, 150.1, 85.0, 80.0], 3))
  expect_refused(
    with_thrusts(thrusts),
    "profiles.csv: the thrust of \"jet\" must be 35 to 150, so check that its units are those of "
      + "noise.csv, on line {line}",
  )
}

test "thrusts at the ends of their range, and quotes on one line, are accepted" with scenarios {
  neighborhoods = "neighborhood,x_m,y_m,population,source\n"
    + "Southtown,0,-6000,20000,\"census, 2021\"\n"
    + "Eastfield,7000,0,300,\"\"\"\"\nWestgate,-7000,0,100,\"\"\"\"\n"
  with_files(Files { ..with_thrusts([150.0, 100.0, 85.0, 35.0]), neighborhoods }, () => {
    result = run_command("s --cap 3")
    expect result.exit_code == 0 and result.stdout.starts_with("""
      == Summary ==
      Departures      90 in 10 hours, with 25 moved
      Highly annoyed  6,809.5 people today, 6,293.9 as proposed (-7.6%)
      Largest rise    2.99 dB, with a cap of 3.00 dB

      == Allocation ==
      Period  Aircraft  Runway  Track  Today  Proposed
      calm    jet       09      east      25        10
      calm    jet       27      west      25        50
      calm    jet       18      south     40        30

      == Runway use ==
      Period  Strip  Today  Proposed  Capacity
      calm    09/27     50        60        60
      calm    18/36     40        30        60

      == Neighborhoods that gain ==
      Name       People  Today dB  Proposed dB  Change dB  Annoyed +/-
      Eastfield     300     49.85        45.95      -3.90        -23.4
      Southtown  20,000     56.83        55.58      -1.25       -498.2

      == Neighborhoods that lose ==
      Name      People  Today dB  Proposed dB  Change dB  Annoyed +/-
      Westgate     100     49.85        52.84      +2.99         +6.0
      """)
  })
}

// Returns the three runways' study, with runway 27 on this strip, and moved this far north.
fn with_runway_27(strip: Str, north_m: Int) -> Files {
  var files = three_runway_files()
  files.runways = files.runways.replace("27,09/27,1500,0", "27,{strip},1500,{north_m}")
  files.tracks = files.tracks.replace("west,27,-5000,0", "west,27,-5000,{north_m}")
  files
}

test "a strip that's spelled two ways doesn't get its capacity twice" with scenarios {
  (strip, north_m) = each(("27/09", 0), ("27R", 60))
  expect_refused(
    with_runway_27(strip, north_m),
    "runways.csv: runways \"09\" and \"27\" face each other, so they need the same strip, but have "
      + "\"09/27\" and \"{strip}\", on line 3",
  )
}

test "runways that are 61 m apart may have a strip each" with scenarios {
  with_files(with_runway_27("27R", 61), () => {
    result = run_command("s --cap 3")
    expect result.exit_code == 0 and result.stdout.starts_with("""
      == Summary ==
      Departures      90 in 10 hours, with 40 moved
      Highly annoyed  6,885.5 people today, 107.1 as proposed (-98.4%)
      Largest rise    2.92 dB, with a cap of 3.00 dB

      == Allocation ==
      Period  Aircraft  Runway  Track  Today  Proposed
      calm    jet       09      east      25        41
      calm    jet       27      west      25        49
      calm    jet       18      south     40         0

      == Runway use ==
      Period  Strip  Today  Proposed  Capacity
      calm    09/27     25        41        60
      calm    27R       25        49        60
      calm    18/36     40         0        60

      == Neighborhoods that gain ==
      Name       People  Today dB  Proposed dB  Change dB  Annoyed +/-
      Southtown  20,000     56.99        27.19     -29.80     -6,797.1

      == Neighborhoods that lose ==
      Name       People  Today dB  Proposed dB  Change dB  Annoyed +/-
      Westgate      100     51.03        53.95      +2.92         +5.8
      Eastfield     300     51.05        53.19      +2.15        +12.9
      """)
  })
}

// `tables` is all of the report that comes before the maps.
fn expect_report(files: Files, cap: Int, tables: Str, options: Str = "") {
  with_files(files, () => {
    result = run_command("s --cap {cap} {options}")
    expect result.exit_code == 0 and result.stdout.cut_text("\n\n== Map").0 == tables
  })
}

test "bans keep a type off a runway, and every type off a track at night" with scenarios {
  expect_report(banned_files(), 3, """
    == Summary ==
    Departures      21 in 6 hours, with 5 moved
    Highly annoyed  6,158.9 people today, 5,197.1 as proposed (-15.6%)
    Largest rise    2.90 dB, with a cap of 3.00 dB
    Restrictions    0 exits, 2 bans

    == Allocation ==
    Period  Aircraft  Runway  Track  Today  Proposed
    day     jet       09      east       2         0
    day     jet       18      south     12        14
    day     heavy     09      east       3         0
    day     heavy     27      west       1         4
    night   jet       09      east       2         2
    night   jet       27      west       1         1

    == Runway use ==
    Period  Strip  Today  Proposed  Capacity
    day     09/27      6         4        24
    day     18/36     12        14        24
    night   09/27      3         3        12

    == Neighborhoods that gain ==
    Name       People  Today dB  Proposed dB  Change dB  Annoyed +/-
    Eastfield  20,000     54.83        52.30      -2.54     -1,015.3

    == Neighborhoods that lose ==
    Name       People  Today dB  Proposed dB  Change dB  Annoyed +/-
    Westgate      900     50.94        53.84      +2.90        +52.1
    Southtown     100     53.99        54.66      +0.67         +1.3
    """)
}

test "a bans.csv with only its header adds a line to the summary, and no more" with scenarios {
  with_study(() => {
    plain = run_command("s --cap 3").stdout
    write_file("s/bans.csv", "period,aircraft,runway,track\n")
    expect run_command("s --cap 3").stdout
      == plain.replace("3.00 dB\n", "3.00 dB\nRestrictions    0 exits, 0 bans\n")
  })
}

test "a flight today that a ban forbids is refused" with scenarios {
  var files = banned_files()
  files.traffic += "night,jet,south,1\n"
  expect_refused(
    files,
    `traffic.csv: line 3 of bans.csv forbids the flights of "jet" from runway "18" on track `
      + `"south" in "night", on line 9`,
  )
}

test "a misspelled ban is refused" with scenarios {
  expect_refused(
    Files { ..banned_files(), bans: "period,aircraft,runway,track\n,haevy,18,\n" },
    `bans.csv: aircraft "haevy" isn't in profiles.csv, on line 2`,
  )
}

test "places are shared among the exits so that the fewest flights move" with scenarios {
  expect_report(exit_files(), 3, """
    == Summary ==
    Departures      61 in 10 hours, with 19 moved
    Highly annoyed  4,888.8 people today, 3,501.6 as proposed (-28.4%)
    Largest rise    2.90 dB, with a cap of 3.00 dB
    Restrictions    3 exits, 0 bans

    == Allocation ==
    Period  Aircraft  Exit  Runway  Track  Today  Proposed
    calm    jet       PORT  09      east      12        12
    calm    jet       LAKE  09      east      14         0
    calm    jet       LAKE  27      west       0        14
    calm    jet       HILL  27      west      20        25
    calm    jet       HILL  18      south     15        10

    == Runway use ==
    Period  Strip  Today  Proposed  Capacity
    calm    09/27     46        51        60
    calm    18/36     15        10        60

    == Neighborhoods that gain ==
    Name       People  Today dB  Proposed dB  Change dB  Annoyed +/-
    Eastfield  20,000     51.22        47.87      -3.35     -1,340.3
    Southtown   1,500     52.74        50.98      -1.76        -52.7

    == Neighborhoods that lose ==
    Name      People  Today dB  Proposed dB  Change dB  Annoyed +/-
    Westgate     100     50.08        52.98      +2.90         +5.8
    """)
}

fn two_exit_files() -> Files {
  Files {
    ..three_runway_files(),
    neighborhoods: three_places(20_000, 0, 100),
    exits: "exit,track\nLAKE,east\nLAKE,south\nHILL,south\nHILL,west\n",
    traffic: "period,aircraft,exit,track,flights\n"
      + "calm,jet,LAKE,east,20\ncalm,jet,HILL,south,3\ncalm,jet,HILL,west,30\n",
  }
}

test "a gain is found that needs flights to two exits to move at once" with scenarios {
  expect_report(two_exit_files(), 1, """
    == Summary ==
    Departures      53 in 10 hours, with 6 moved
    Highly annoyed  4,054.9 people today, 3,773.9 as proposed (-6.9%)
    Largest rise    0.41 dB, with a cap of 1.00 dB
    Restrictions    2 exits, 0 bans

    == Allocation ==
    Period  Aircraft  Exit  Runway  Track  Today  Proposed
    calm    jet       LAKE  09      east      20        17
    calm    jet       LAKE  18      south      0         3
    calm    jet       HILL  27      west      30        33
    calm    jet       HILL  18      south      3         0

    == Runway use ==
    Period  Strip  Today  Proposed  Capacity
    calm    09/27     50        50        60
    calm    18/36      3         3        60

    == Neighborhoods that gain ==
    Name       People  Today dB  Proposed dB  Change dB  Annoyed +/-
    Eastfield  20,000     50.08        49.37      -0.70       -281.8

    == Neighborhoods that lose ==
    Name      People  Today dB  Proposed dB  Change dB  Annoyed +/-
    Westgate     100     51.84        52.25      +0.41         +0.8

    == Neighborhoods with no change ==
    Name       People  Today dB  Proposed dB  Change dB  Annoyed +/-
    Southtown       0     45.78        45.78       0.00          0.0
    """)
}

test "exits, bans, capacities and tailwinds hold together" with scenarios {
  files = Files {
    ..banned_files(),
    runways: "runway,strip,x_m,y_m,heading_deg,max_tailwind_kt,departures_per_hour\n"
      + "09,09/27,-1500,0,90,5,10\n27,09/27,1500,0,270,5,10\n18,18/36,0,-500,180,5,2\n",
    neighborhoods: three_places(20_000, 100, 50),
    periods: "period,hours,wind_from_deg,wind_kt,penalty_db\neasterly,2,90,12,0\n",
    bans: "period,aircraft,runway,track\neasterly,heavy,27,west\n",
    exits: "exit,track\nPORT,east\nLAKE,east\nLAKE,south\nHILL,west\nHILL,south\nHILL,east\n",
    traffic: "period,aircraft,exit,track,flights\n"
      + "easterly,jet,HILL,east,2\neasterly,jet,HILL,south,4\n"
      + "easterly,heavy,PORT,east,3\neasterly,heavy,LAKE,east,3\n",
  }

  expect_report(files, 6, """
    == Summary ==
    Departures      12 in 2 hours, with 6 moved
    Highly annoyed  7,546.5 people today, 6,767.2 as proposed (-10.3%)
    Largest rise    5.69 dB, with a cap of 6.00 dB
    Restrictions    3 exits, 1 ban

    == Allocation ==
    Period    Aircraft  Exit  Runway  Track  Today  Proposed
    easterly  jet       HILL  09      east       2         5
    easterly  jet       HILL  18      south      4         1
    easterly  heavy     PORT  09      east       3         3
    easterly  heavy     LAKE  09      east       3         0
    easterly  heavy     LAKE  18      south      0         3

    == Runway use ==
    Period    Strip  Today  Proposed  Capacity
    easterly  09/27      8         8        20
    easterly  18/36      4         4         4

    == Neighborhoods that gain ==
    Name       People  Today dB  Proposed dB  Change dB  Annoyed +/-
    Eastfield  20,000     58.80        56.82      -1.98       -790.7
    Westgate       50     25.68        25.46      -0.22          0.0

    == Neighborhoods that lose ==
    Name       People  Today dB  Proposed dB  Change dB  Annoyed +/-
    Southtown     100     53.99        59.68      +5.69        +11.4
    """)
}

test "one exit that every track serves changes only the report's layout" with scenarios {
  with_study(() => {
    (_, plain) = run_command("s --cap 3").stdout.cut_text("== Runway use")
    write_file("s/exits.csv", "exit,track\nSEA,west\nSEA,east\n")
    write_file(
      "s/traffic.csv",
      "period,aircraft,exit,track,flights\ncalm,jet,SEA,east,90\ncalm,jet,SEA,west,10\n",
    )
    (start, rest) = run_command("s --cap 3").stdout.cut_text("== Runway use")
    expect start.contains("\nRestrictions    1 exit, 0 bans\n\n") and rest == plain
  })
}

test "a flight today on a track that doesn't serve its exit is refused" with scenarios {
  var files = exit_files()
  files.traffic = files.traffic.replace("PORT,west,0", "PORT,west,1")
  expect_refused(
    files,
    `traffic.csv: "jet" has flights in "calm" on track "west", which doesn't serve exit "PORT", `
      + "on line 6",
  )
}

test "an exit column is refused without an exits.csv" with scenarios {
  expect_refused(
    Files { ..two_exit_files(), exits: none },
    `traffic.csv: there's an "exit" column, but no exits.csv`,
  )
}

// The three runways, by day and by night, with hardly anyone to the west.
fn day_and_night_files() -> Files {
  Files {
    ..three_runway_files(),
    neighborhoods: three_places(20_000, 9000, 100),
    periods: "period,hours,wind_from_deg,wind_kt,penalty_db\nday,16,0,0,0\nnight,8,0,0,10\n",
    annoyance: "level_db,percent_annoyed\n10,0\n70,60\n",
    traffic: "period,aircraft,track,flights\n"
      + "day,jet,east,21\nday,jet,west,16\nnight,jet,east,4\nnight,jet,west,5\n",
  }
}

test "a small change is left out, and a large one is kept" with scenarios {
  expect_report(
    day_and_night_files(),
    10,
    """
      == Summary ==
      Departures      46 in 24 hours, with 21 moved
      Highly annoyed  9,611.6 people today, 9,246.9 as proposed (-3.8%)
      Largest rise    1.20 dB, with a cap of 10.00 dB
      Minimum move    10 flights

      == Allocation ==
      Period  Aircraft  Runway  Track  Today  Proposed
      day     jet       09      east      21         0
      day     jet       27      west      16        37
      night   jet       09      east       4         4
      night   jet       27      west       5         5

      == Runway use ==
      Period  Strip  Today  Proposed  Capacity
      day     09/27     37        37        96
      night   09/27      9         9        48

      == Neighborhoods that gain ==
      Name       People  Today dB  Proposed dB  Change dB  Annoyed +/-
      Eastfield  20,000     51.12        49.29      -1.83       -366.0

      == Neighborhoods that lose ==
      Name      People  Today dB  Proposed dB  Change dB  Annoyed +/-
      Westgate     100     51.46        52.66      +1.20         +1.2

      == Neighborhoods with no change ==
      Name       People  Today dB  Proposed dB  Change dB  Annoyed +/-
      Southtown   9,000     24.96        24.96       0.00          0.0
      """,
    "--min-move 10",
  )
}

test "a change of exactly the minimum is enough" with scenarios {
  (min_move, words) = each((4, "4 flights"), (1, "1 flight"))
  expect_report(
    day_and_night_files(),
    10,
    """
      == Summary ==
      Departures      46 in 24 hours, with 25 moved
      Highly annoyed  9,611.6 people today, 3,828.0 as proposed (-60.2%)
      Largest rise    2.84 dB, with a cap of 10.00 dB
      Minimum move    {words}

      == Allocation ==
      Period  Aircraft  Runway  Track  Today  Proposed
      day     jet       09      east      21         0
      day     jet       27      west      16        37
      night   jet       09      east       4         0
      night   jet       27      west       5         9

      == Runway use ==
      Period  Strip  Today  Proposed  Capacity
      day     09/27     37        37        96
      night   09/27      9         9        48

      == Neighborhoods that gain ==
      Name       People  Today dB  Proposed dB  Change dB  Annoyed +/-
      Eastfield  20,000     51.12        22.18     -28.93     -5,786.5

      == Neighborhoods that lose ==
      Name      People  Today dB  Proposed dB  Change dB  Annoyed +/-
      Westgate     100     51.46        54.30      +2.84         +2.8

      == Neighborhoods with no change ==
      Name       People  Today dB  Proposed dB  Change dB  Annoyed +/-
      Southtown   9,000     24.96        24.96       0.00          0.0
      """,
    "--min-move {min_move}",
  )
}

test "if no change is large enough, nothing kinder is found" with scenarios {
  expect_report(
    day_and_night_files(),
    10,
    """
      == Summary ==
      Departures      46 in 24 hours, with 0 moved
      Highly annoyed  9,611.6 people today, 9,611.6 as proposed (nothing kinder than today was found)
      Largest rise    0.00 dB, with a cap of 10.00 dB
      Minimum move    1,000 flights

      == Allocation ==
      Period  Aircraft  Runway  Track  Today  Proposed
      day     jet       09      east      21        21
      day     jet       27      west      16        16
      night   jet       09      east       4         4
      night   jet       27      west       5         5

      == Runway use ==
      Period  Strip  Today  Proposed  Capacity
      day     09/27     37        37        96
      night   09/27      9         9        48

      == Neighborhoods with no change ==
      Name       People  Today dB  Proposed dB  Change dB  Annoyed +/-
      Eastfield  20,000     51.12        51.12       0.00          0.0
      Southtown   9,000     24.96        24.96       0.00          0.0
      Westgate      100     51.46        51.46       0.00          0.0
      """,
    "--min-move 1000",
  )
}

test "small changes on two tracks don't add up to a large one" with scenarios {
  traffic = "period,aircraft,track,flights\n"
    + "day,jet,east,6\nday,jet,south,6\nday,jet,west,8\nnight,jet,east,10\nnight,jet,west,4\n"
  expect_report(
    Files { ..day_and_night_files(), traffic },
    10,
    """
      == Summary ==
      Departures      34 in 24 hours, with 10 moved
      Highly annoyed  11,893.3 people today, 9,417.2 as proposed (-20.8%)
      Largest rise    4.88 dB, with a cap of 10.00 dB
      Minimum move    10 flights

      == Allocation ==
      Period  Aircraft  Runway  Track  Today  Proposed
      day     jet       09      east       6         6
      day     jet       27      west       8         8
      day     jet       18      south      6         6
      night   jet       09      east      10         0
      night   jet       27      west       4        14

      == Runway use ==
      Period  Strip  Today  Proposed  Capacity
      day     09/27     14        14        96
      day     18/36      6         6        96
      night   09/27     14        14        48

      == Neighborhoods that gain ==
      Name       People  Today dB  Proposed dB  Change dB  Annoyed +/-
      Eastfield  20,000     53.52        41.11     -12.41     -2,481.1

      == Neighborhoods that lose ==
      Name      People  Today dB  Proposed dB  Change dB  Annoyed +/-
      Westgate     100     50.08        54.96      +4.88         +4.9

      == Neighborhoods with no change ==
      Name       People  Today dB  Proposed dB  Change dB  Annoyed +/-
      Southtown   9,000     45.00        45.00       0.00          0.0
      """,
    "--min-move 10",
  )
}

test "a small change to one exit can't join a large one to another" with scenarios {
  files = Files {
    ..day_and_night_files(),
    exits: "exit,track\nPORT,east\nPORT,west\nLAKE,east\nLAKE,west\nHILL,south\n",
    traffic: "period,aircraft,exit,track,flights\nday,jet,PORT,east,3\n"
      + "day,jet,LAKE,east,24\nday,jet,LAKE,west,20\nday,jet,HILL,south,5\n",
  }

  expect_report(
    files,
    10,
    """
      == Summary ==
      Departures      52 in 24 hours, with 24 moved
      Highly annoyed  10,627.6 people today, 8,730.6 as proposed (-17.8%)
      Largest rise    3.42 dB, with a cap of 10.00 dB
      Restrictions    3 exits, 0 bans
      Minimum move    10 flights

      == Allocation ==
      Period  Aircraft  Exit  Runway  Track  Today  Proposed
      day     jet       PORT  09      east       3         3
      day     jet       LAKE  09      east      24         0
      day     jet       LAKE  27      west      20        44
      day     jet       HILL  18      south      5         5

      == Runway use ==
      Period  Strip  Today  Proposed  Capacity
      day     09/27     47        47        96
      day     18/36      5         5        96

      == Neighborhoods that gain ==
      Name       People  Today dB  Proposed dB  Change dB  Annoyed +/-
      Eastfield  20,000     47.58        38.08      -9.50     -1,900.4

      == Neighborhoods that lose ==
      Name      People  Today dB  Proposed dB  Change dB  Annoyed +/-
      Westgate     100     46.28        49.70      +3.42         +3.4

      == Neighborhoods with no change ==
      Name       People  Today dB  Proposed dB  Change dB  Annoyed +/-
      Southtown   9,000     44.18        44.18       0.00          0.0
      """,
    "--min-move 10",
  )
}

test "flights are fitted on two nearly full strips, by changes of different sizes" with scenarios {
  files = Files {
    ..banned_files(),
    runways: "runway,strip,x_m,y_m,heading_deg,max_tailwind_kt,departures_per_hour\n"
      + "09,09/27,-1500,0,90,5,0.8\n27,09/27,1500,0,270,5,0.8\n18,18/36,0,-500,180,5,1.4\n",
    tracks: "track,runway,x_m,y_m\n"
      + "east,09,5000,0\nwest,27,-5000,0\nsouth,18,0,-5000\nmoor,18,-1400,-5000\n",
    neighborhoods: "neighborhood,x_m,y_m,population\nEastfield,7000,0,20000\nSouthtown,0,-6500,20000\n",
    periods: "period,hours,wind_from_deg,wind_kt,penalty_db\nday,10,0,0,0\n",
    annoyance: "level_db,percent_annoyed\n30,0\n45,9\n65,49\n",
    traffic: "period,aircraft,track,flights\n"
      + "day,jet,east,5\nday,jet,south,6\nday,heavy,south,3\nday,heavy,moor,5\n",
    bans: none,
  }

  with_files(files, () => {
    expect run_command("s --cap 1 --min-move 4").stdout.contains("""
      day     jet       09      east       5         0
      day     jet       27      west       0         4
      day     jet       18      south      6         0
      day     jet       18      moor       0         7
      day     heavy     27      west       0         4
      day     heavy     18      south      3         3
      day     heavy     18      moor       5         1
      """)
  })
}

test "a minimum move of 1 adds a line to the summary, and no more" with scenarios {
  with_files(each(banned_files(), exit_files()), () => {
    expect run_command("s --cap 3 --min-move 1").stdout
      == run_command("s --cap 3").stdout.replace(" bans\n", " bans\nMinimum move    1 flight\n")
  })
}

test "a minimum move is a whole number from 1 to 1,000,000" with scenarios {
  with_study(() => {
    for value in ["0", "2.5", "-1", "1000001", "99999999999999999999", "ten", "1,000", "1e3", ""] {
      result = run_command("s --cap 10 --min-move {value}")
      expect result.exit_code == 2 and result.stdout == "" and result.stderr.contains("--min-move")
    }

    expect run_command("s --cap 10 --min-move 1000000").exit_code == 0
    expect run_command("--help").stdout.contains("--min-move N")
  })
}

test "a reader that goes away ends the tool with 141" with scenarios {
  with_study(() => {
    process = start_command("s --cap 1")
    process.close_output()
    expect process.wait_for_exit(1m) == 141
  })
}

table OddCell | text: Str {
  blank       | ""
  zero        | "0"
  negative    | "-1"
  tiny        | "1e-300"
  fraction    | "0.0001"
  one         | "1"
  full_turn   | "360"
  thousand    | "1000"
  million     | "1000000"
  far         | "-100000000"
  billion     | "1000000000"
  huge        | "1e308"
  infinite    | "inf"
  quote       | "\""
}

// Replaces a cell below the header. The row and the column wrap round.
fn replace_cell(edit text: Text, row: Int, column: Int, cell: Str) {
  var rows = text.lines().map(line => line.split(',').map(each => Text(each)))
  edit cells = rows[1 + row % (rows.size - 1)]
  cells[column % cells.size] = cell
  text = rows.map(each => each.join(",")).join("\n")
}

type FileName = runways | tracks | profiles | noise | neighborhoods | periods | traffic | annoyance
data Damage { file: FileName, row: u8, column: u8, cell: OddCell }

test "odd cells give a plan or a mistake, and never a panic" (first: Damage, second: Damage?) {
  var files = town_and_village_files()
  for damage in [first, second else first] {
    (row, column, cell) = (damage.row, damage.column, damage.cell.text)
    match damage.file {
      :runways => replace_cell(edit files.runways, row, column, cell)
      :tracks => replace_cell(edit files.tracks, row, column, cell)
      :profiles => replace_cell(edit files.profiles, row, column, cell)
      :noise => replace_cell(edit files.noise, row, column, cell)
      :neighborhoods => replace_cell(edit files.neighborhoods, row, column, cell)
      :periods => replace_cell(edit files.periods, row, column, cell)
      :traffic => replace_cell(edit files.traffic, row, column, cell)
      :annoyance => replace_cell(edit files.annoyance, row, column, cell)
    }
  }

  study = read_study(files) catch _ { return }
  plan = share_out(study, 3, 4) catch _ { return }
  output = report(plan) + maps(plan)
  expect not output.contains("NaN") and plan.after.all(level => level.is_finite())
}
