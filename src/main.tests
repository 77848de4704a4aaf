// These tests run the real main on a simulated machine.
import server/scenarios { CommandResult, run_command, start_command, write_file }
import ./samples { town_and_village_files }

// Runs a test's commands on a machine that has the sample study in the folder "s".
fn with_study(scene: fn()) {
  sample = town_and_village_files()
  files: List<(Str, [u8])> = [
    ("s/runways.csv", sample.runways),
    ("s/tracks.csv", sample.tracks),
    ("s/profiles.csv", sample.profiles),
    ("s/noise.csv", sample.noise),
    ("s/neighborhoods.csv", sample.neighborhoods),
    ("s/periods.csv", sample.periods),
    ("s/traffic.csv", sample.traffic),
    ("s/annoyance.csv", sample.annoyance),
  ]
  scenarios.run(main, autostart: false, files: files, scene)
}

test "a study is shared out" with scenarios {
  with_study(() => {
    result = run_command("s --cap 3.02")
    expect result.exit_code == 0 and result.stderr == ""
    expect result.stdout.contains("""
      calm    jet       09      east      90        80
      calm    jet       27      west      10        20
      """)
  })
}

test "a wrong command line or a missing file exits with 2" with scenarios {
  with_study(() => {
    for arguments in ["s", "--cap 1", "s --cap=-1", "s --cap 101", "s --cap 0.001", "s --cap NaN"] {
      result = run_command(arguments)
      expect result.exit_code == 2 and result.stdout == ""
    }

    expect run_command("x --cap 1") == CommandResult {
      exit_code: 2,
      stderr: "share-noise: \"x/runways.csv\": no such file or folder\n",
    }

    expect run_command("--help").stdout.contains("usage")
  })
}

test "a mistake in the study exits with 1" with scenarios {
  with_study(() => {
    write_file("s/traffic.csv", "period,aircraft,track,flights\ncalm,jet,north,1\n")
    expect run_command("s --cap 1") == CommandResult {
      exit_code: 1,
      stderr: "share-noise: traffic.csv: track \"north\" isn't in tracks.csv, on line 2\n",
    }
  })
}

test "a noise table that extrapolates to nonsense is a mistake" with scenarios {
  with_study(() => {
    write_file("s/noise.csv", "aircraft,thrust,distance_m,sel_db\njet,50,100,90\njet,50,100.1,20\n")
    expect run_command("s --cap 1") == CommandResult {
      exit_code: 1,
      stderr: "share-noise: noise.csv: the table for \"jet\" extrapolates to an impossible level in "
        + "\"Town\", from track \"east\"\n",
    }
  })
}

test "a reader that goes away ends the tool with 141" with scenarios {
  with_study(() => {
    process = start_command("s --cap 1")
    process.close_output()
    expect process.wait_for_exit(1m) == 141
  })
}
