import ./reading { Files, read_study }
import ./samples { banned_files }

fn problem(files: Files) -> Text {
  _ = read_study(files) catch e { return e.message }
  "none"
}

fn with_bans(rows: Str) -> Files {
  Files { ..banned_files(), bans: "period,aircraft,runway,track\n{rows}" }
}

test "bans are read as a spreadsheet saves them, and may overlap" {
  bans = "\u{feff}track, runway ,why,aircraft,period\r\n"
    + " ,18,short, heavy,\r\n,,,,\r\nsouth,18,,heavy,night\r\n"
  expect read_study(Files { ..banned_files(), bans }).bans == [
    Ban { period: none, aircraft: 1, runway: 2, track: none },
    Ban { period: 1, aircraft: 1, runway: 2, track: 2 },
  ]
}

test "a ban on a runway leaves the other direction of its strip open" {
  var files = with_bans(",heavy,27,\n")
  files.traffic = files.traffic.replace("heavy,west,1", "heavy,west,0")
  study = read_study(files)
  expect study.is_banned(0, 1, 1) and not study.is_banned(0, 1, 0)
}

test "mistakes in the bans" {
  (rows, message) = each(
    ("dusk,,18,\n", `period "dusk" isn't in periods.csv, on line 2`),
    (",,18/36,\n", `runway "18/36" isn't in runways.csv, on line 2`),
    (",,,north\n", `track "north" isn't in tracks.csv, on line 2`),
    ("night,heavy,,\n", `the ban of "heavy" in "night" needs a runway or a track, on line 2`),
    ("night,heavy,09,west\n", `track "west" isn't on runway "09", on line 2`),
    (
      "night,jet,18,south\n,heavy,18,\nnight, jet,18,south\n",
      `the ban of "jet" from runway "18" on track "south" in "night" is listed twice, on line 4`,
    ),
    (",\"\n,\",18,\n", "a cell can't hold a line break, so a quote may be stray, on line 2"),
  )
  expect problem(with_bans(rows)) == "bans.csv: {message}"
}

test "a bans.csv with no rows still needs its header" {
  bans = each("", ",heavy,18,\n", "periods,aircraft,runway,track\n")
  expect problem(Files { ..banned_files(), bans })
    == "bans.csv: period: there's no column with this name"
}

test "a flight today is refused by the first ban that matches it" {
  expect problem(with_bans("night,heavy,27,\n\n,heavy,,west\nday,,27,\n"))
    == `traffic.csv: line 4 of bans.csv forbids the flights of "heavy" from runway "27" on track `
      + `"west" in "day", on line 5`
}
