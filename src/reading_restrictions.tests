import ./reading { Files, read_study }
import ./samples { banned_files, exit_files }

fn problem(files: Files) -> Text {
  _ = read_study(files) catch e { return e.message }
  "none"
}

fn with_bans(rows: Str) -> Files {
  Files { ..banned_files(), bans: "period,aircraft,runway,track\n{rows}" }
}

test "bans are read as a spreadsheet saves them, and may overlap" {
  bans = "\u{feff}track, runway ,why,aircraft,period\r\n"
    + " ,18,short, heavy,\r\n,,,,\r\nsouth,18,,heavy,night\r\n"
  expect read_study(Files { ..banned_files(), bans }).bans == [
    Ban { period: none, aircraft: 1, runway: 2, track: none },
    Ban { period: 1, aircraft: 1, runway: 2, track: 2 },
  ]
}

test "a ban on a runway leaves the other direction of its strip open" {
  var files = with_bans(",heavy,27,\n")
  files.traffic = files.traffic.replace("heavy,west,1", "heavy,west,0")
  study = read_study(files)
  expect study.is_banned(0, 1, 1) and not study.is_banned(0, 1, 0)
}

test "mistakes in the bans" {
  (rows, message) = each(
    ("dusk,,18,\n", `period "dusk" isn't in periods.csv, on line 2`),
    (",,18/36,\n", `runway "18/36" isn't in runways.csv, on line 2`),
    (",,,north\n", `track "north" isn't in tracks.csv, on line 2`),
    ("night,heavy,,\n", `the ban of "heavy" in "night" needs a runway or a track, on line 2`),
    ("night,heavy,09,west\n", `track "west" isn't on runway "09", on line 2`),
    (
      "night,jet,18,south\n,heavy,18,\nnight, jet,18,south\n",
      `the ban of "jet" from runway "18" on track "south" in "night" is listed twice, on line 4`,
    ),
    (",\"\n,\",18,\n", "a cell can't hold a line break, so a quote may be stray, on line 2"),
  )
  expect problem(with_bans(rows)) == "bans.csv: {message}"
}

test "a bans.csv with no rows still needs its header" {
  bans = each("", ",heavy,18,\n", "periods,aircraft,runway,track\n")
  expect problem(Files { ..banned_files(), bans })
    == "bans.csv: period: there's no column with this name"
}

test "a flight today is refused by the first ban that matches it" {
  expect problem(with_bans("night,heavy,27,\n\n,heavy,,west\nday,,27,\n"))
    == `traffic.csv: line 4 of bans.csv forbids the flights of "heavy" from runway "27" on track `
      + `"west" in "day", on line 5`
}

test "exits are in the order that they first appear, and their flights add up" {
  exits = "\u{feff}track, exit\r\nwest, HILL\r\n,\r\neast,PORT\r\nsouth,HILL\r\n"
    + "east,LAKE\r\neast,SPARE\r\n"
  study = read_study(Files { ..exit_files(), exits })
  expect study.today == [[[26, 20, 15]]]
    and study.exits == [
      Exit { name: "HILL", tracks: [1, 2], today: [[[0, 20, 15]]] },
      Exit { name: "PORT", tracks: [0], today: [[[12, 0, 0]]] },
      Exit { name: "LAKE", tracks: [0], today: [[[14, 0, 0]]] },
      Exit { name: "SPARE", tracks: [0], today: [[[0, 0, 0]]] },
    ]
}

test "mistakes in the exits" {
  (rows, message) = each(
    ("", "there are no rows"),
    ("A,north\n", `track "north" isn't in tracks.csv, on line 2`),
    (" ,east\n", "exit: can't be blank, on line 2"),
    ("A,east\nB,east\nA,east\n", `track "east" is listed twice for exit "A", on line 4`),
    ("A,east\nB,south\n", `track "west" serves no exit`),
    ("\",east\n\",west\n", "a cell can't hold a line break, so a quote may be stray, on line 2"),
  )
  expect problem(Files { ..exit_files(), exits: "exit,track\n{rows}" }) == "exits.csv: {message}"
}

test "mistakes in the traffic's exits, even in a row of no flights" {
  (row, message) = each(
    ("calm,jet,SEA,east,0", `exit "SEA" isn't in exits.csv`),
    ("calm,jet, ,east,0", "exit: can't be blank"),
    ("calm,jet,PORT,west,0", `"jet" to exit "PORT" on track "west" in "calm" is listed twice`),
  )
  var files = exit_files()
  files.traffic += row
  expect problem(files) == "traffic.csv: {message}, on line 7"
}

test "the traffic has an exit column just if there's an exits.csv" {
  expect problem(Files {
    ..exit_files(),
    traffic: "period,aircraft,track,flights\ncalm,jet,east,1",
  }) == "traffic.csv: exit: there's no column with this name, on line 2"

  traffic = each(
    exit_files().traffic,  // Two of its rows differ only in their exits.
    "\u{feff}\n exit ,period,aircraft,track,flights\n,calm,jet,east,1\n",
  )
  expect problem(Files { ..exit_files(), exits: none, traffic })
    == `traffic.csv: there's an "exit" column, but no exits.csv`
}
