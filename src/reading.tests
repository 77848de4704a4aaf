import random
import ./samples { town_and_village, town_and_village_files }

// Returns the message for the sample files after a change to them.
fn problem(change: fn(edit Files)) -> Text {
  var files = town_and_village_files()
  change(edit files)
  _ = read_study(files) catch e { return e.message }
  "none"
}

test "the files give the study" {
  study = read_study(town_and_village_files())
  expected = town_and_village()
  expect study.strips == expected.strips and study.runways == expected.runways
  expect study.periods == expected.periods and study.today == expected.today
  expect study.annoyance == expected.annoyance
  expect study.tracks[1] == Track {
    name: "west",
    runway: 1,
    route: [Point { x: 0.0, y: 0.0 }, Point { x: -3000.0, y: 0.0 }],
  }

  expect study.neighborhoods[1]
    == Neighborhood { name: "Village", place: Point { x: -20000.0, y: 0.0 }, population: 100 }
}

test "a track may list the start of the roll, or repeat a point" {
  var files = town_and_village_files()
  files.tracks += "turn,09,0,0\nturn,09,2000,0\nturn,09,2000,0\nturn,09,3000,900\n"
  expect read_study(files).tracks[2].route.map(point => point.x) == [0.0, 2000.0, 3000.0]
}

test "mistakes in runways and tracks" {
  expect problem(files => files.runways += "09,b,0,0,90,5,10\n")
    == `runways.csv: runway "09" is listed twice, on line 4`
  expect problem(files => files.runways += "09X,09/27,0,0,90,5,11\n")
    == "runways.csv: runways on the same strip need the same departures_per_hour, on line 4"
  expect problem(files => files.tracks += "north,36,0,1000\n")
    == `tracks.csv: runway "36" isn't in runways.csv, on line 4`
  expect problem(files => files.tracks += "east,27,9000,0\n")
    == "tracks.csv: a track can have only one runway, on line 4"
  expect problem(files => files.tracks += each("back,27,3000,0\n", "stays,27,0,0\n"))
    == "tracks.csv: a track has to start within 20 degrees of its runway's heading, on line 4"
}

test "a track from the far end of the strip isn't taken for this runway's" {
  // It starts where runway 27's roll does, which is straight ahead of runway 09.
  expect problem(files => {
    files.runways = files.runways.replace("27,09/27,0,0", "27,09/27,3000,0")
    files.tracks += "back,09,3000,0\nback,09,-4000,0\n"
  }) == "tracks.csv: a track can't turn by more than 160 degrees at one point, on line 5"
}

test "a track that was pasted twice isn't flown twice" {
  rows = "turn,09,3000,0\nturn,09,5000,2000\nturn,09,3000,4000\n"
  expect problem(files => files.tracks += rows + rows)
    == "tracks.csv: a track can't come back to one of its own points, on line 7"
}

test "mistakes in periods, neighborhoods and the annoyance curve" {
  expect problem(files => files.periods += "calm,1,0,0,0\n")
    == `periods.csv: period "calm" is listed twice, on line 3`
  expect problem(files => files.periods += "never,0,0,0,0\n")
    .starts_with("periods.csv: hours: must")
  expect problem(files => files.neighborhoods += "Town,1,1,1\n")
    == `neighborhoods.csv: neighborhood "Town" is listed twice, on line 4`
  expect problem(files => files.neighborhoods += "Nowhere,NaN,1,1\n")
    .starts_with("neighborhoods.csv: x_m:")
  expect problem(files => files.annoyance += "100,100\n")
    == "annoyance.csv: the level has to increase, on line 4"
  expect problem(files => files.annoyance += "110,99\n")
    == "annoyance.csv: the percentage can't fall, on line 4"
  expect problem(files => files.annoyance = "level_db,percent_annoyed\n50,5\n")
    == "annoyance.csv: the curve needs at least two points"
}

test "mistakes in the traffic" {
  expect problem(files => files.traffic += "calm,jet,east,1\n")
    == "traffic.csv: this period, aircraft and track are listed twice, on line 4"
  expect problem(files => files.traffic += "calm,prop,east,1\n")
    == `traffic.csv: aircraft "prop" isn't in profiles.csv, on line 4`
  expect problem(files => files.traffic = files.traffic.replace("90", each("-90", "90.5")))
    .starts_with("traffic.csv: flights:")
  expect problem(files => files.traffic = "period,aircraft,track,flights\ncalm,jet,east,0\n")
    == "traffic.csv: there are no flights to share out"
}

test "today's traffic has to keep the runways' limits" {
  expect problem(files => files.periods = files.periods.replace("24,0,0", "24,270,6"))
    == `traffic.csv: in "calm", runway "09" has flights, but its tailwind of 6 kt is over its limit of 5`
  expect problem(files => files.traffic = files.traffic.replace("90", "231"))
    == `traffic.csv: in "calm", strip "09/27" has 241 flights, but room for 240`
}

// Adds a column that isn't read. It's blank, except on one line.
fn add_note(edit text: Text, line_number: Int, note: Str) {
  var noted = ""
  for i, line in text.lines() {
    noted += "{line},{if i + 1 == line_number { note } else { "" }}\n"
  }

  text = noted
}

test "a line break is refused in any file, even in the header of a column that isn't read" {
  (line, note) = (each(1, 2), "\"two{each("\n", "\r\n", "\r")}lines\"")
  stray = "a cell can't hold a line break, so a quote may be stray, on line"
  expect problem(files => add_note(edit files.runways, line, note)) == "runways.csv: {stray} {line}"
  expect problem(files => add_note(edit files.tracks, line, note)) == "tracks.csv: {stray} {line}"
  expect problem(files => add_note(edit files.profiles, line, note))
    == "profiles.csv: {stray} {line}"
  expect problem(files => add_note(edit files.noise, line, note)) == "noise.csv: {stray} {line}"
  expect problem(files => add_note(edit files.neighborhoods, line, note))
    == "neighborhoods.csv: {stray} {line}"
  expect problem(files => add_note(edit files.periods, line, note)) == "periods.csv: {stray} {line}"
  expect problem(files => add_note(edit files.traffic, line, note)) == "traffic.csv: {stray} {line}"
  expect problem(files => add_note(edit files.annoyance, line, note))
    == "annoyance.csv: {stray} {line}"
}

test "a type with no flights has its thrusts checked too" {
  expect problem(files => {
    files.profiles += "prop,0,0,0,100\nprop,900,0,99,100\n"
    files.noise += "prop,0.6,10,80\nprop,0.6,99,70\nprop,1,10,90\nprop,1,99,80\n"
  }).starts_with(`profiles.csv: the thrust of "prop" must be 0.3 to 1.5,`)
}

test "a point is dropped only if it's less than 1 m from the one before" {
  var files = town_and_village_files()
  files.tracks += "east,09,3000.99,0\neast,09,3001,0\n"
  expect read_study(files).tracks[0].route.map(point => point.x) == [0.0, 3000.0, 3001.0]
}

test "a track may start up to 20 degrees either side of its runway, even across north" {
  // The tangent of 20 degrees is 0.36397.
  runway = "36,b,0,0,{each(0, 360)},5,10\n"
  side = each("-", "")
  (across, is_allowed) = each((3639, true), (3640, false))
  message = problem(files => {
    files.runways += runway
    files.tracks += "north,36,{side}{across},10000\n"
  })

  expect (message == "none") == is_allowed
}

test "a track may turn by up to 160 degrees at a point, to either side" {
  side = each("-", "")
  (across, is_allowed) = each((3640, true), (3639, false))
  expect (problem(files => files.tracks += "east,09,-7000,{side}{across}\n") == "none")
    == is_allowed
}

test "an annoyance curve may be flat" {
  expect problem(files => files.annoyance += "110,100\n") == "none"
}

test "a number outside its range is refused, and the message gives the range" {
  expect problem(files => files.periods += "p,1,{each(-0.1, 360.1)},0,0\n")
    == "periods.csv: wind_from_deg: must be 0 to 360, on line 3"
  expect problem(files => files.periods += "p,1,0,{each(-0.1, 1000.1)},0\n")
    == "periods.csv: wind_kt: must be 0 to 1,000, on line 3"
  expect problem(files => files.periods += "p,1,0,0,{each(-0.1, 100.1)}\n")
    == "periods.csv: penalty_db: must be 0 to 100, on line 3"
  expect problem(files => files.annoyance += "110,100.1\n")
    == "annoyance.csv: percent_annoyed: must be 0 to 100, on line 4"
  expect problem(files => files.neighborhoods += "n,0,0,{each(-1, 1_000_000_001)}\n")
    == "neighborhoods.csv: population: must be 0 to 1000000000, on line 4"
}

test "hours and rates have up to four decimals, and aren't rounded" {
  expect problem(files => files.periods += "p,0.0001,0,0,0\n") == "none"
  expect problem(files => files.periods += "p,1.00005,0,0,0\n").starts_with("periods.csv: hours:")
  expect problem(files => files.runways += "r,b,0,0,0,5,0.0001\n") == "none"
  expect problem(files => files.runways += "r,b,0,0,0,5,1.00005\n")
    .starts_with("runways.csv: departures_per_hour:")
}

// Returns the points of a track that takes off to the west from x = 3,000 m. It lists at least one
// place on the strip, stays on the centerline until it's past the end, and then turns.
fn westbound_points(seed: Int) -> List<Point> {
  var rng = random.new(seed)
  on_strip = List.filled_by(1 + rng.below(3), _ => 3000.0 - 500.0 * F64(rng.below(6)))
  var points = (on_strip.sorted().reversed() + [-1000.0]).map(x => Point { x, y: 0.0 })
  var heading = 270.0
  for _ in 0..rng.below(4) {
    heading += 300.0 * rng.float() - 150.0
    (from, angle) = (points[points.size - 1], heading.to_radians())
    points.push(Point { x: from.x + 2000.0 * angle.sin(), y: from.y + 2000.0 * angle.cos() })
  }

  points
}

fn problem_with_track(runway: Str, points: [Point]) -> Text {
  problem(files => {
    files.runways = files.runways.replace("27,09/27,0,0", "27,09/27,3000,0")
    for point in points { files.tracks += "new,{runway},{point.x},{point.y}\n" }
  })
}

test "a track is accepted for the runway that it leaves by, and not for the opposite one" (
  seed: Int,
) {
  expect problem_with_track("27", westbound_points(seed)) == "none"
  expect problem_with_track("09", westbound_points(seed)) != "none"
}

test "a track is refused if any of its rows are pasted again at its end" (seed: Int, from: u8) {
  points = westbound_points(seed)
  expect problem_with_track("27", points + points[from % (points.size - 1)..]) != "none"
}

// Where a second runway starts, as seen along the first one, and how many thousandths of a degree
// it's turned to the right of the opposite heading.
table Layout        | ahead_m: F64 | right_m: F64 | turn: Int | is_facing: Bool {
  in_line           | 3000.0       | 0.0          | 0         | true
  far_apart         | 1e6          | 0.0          | 0         | true
  at_60_m           | 3000.0       | 60.0         | 0         | true
  past_60_m         | 3000.0       | 60.001       | 0         | false
  at_20_degrees     | 100.0        | 0.0          | 20_000    | true
  past_20_degrees   | 100.0        | 0.0          | 20_001    | false
  aims_52_m_wide    | 3000.0       | 0.0          | 1000      | true
  aims_105_m_wide   | 3000.0       | 0.0          | 2000      | false
  barely_ahead      | 0.001        | 30.0         | 0         | true
  abreast           | 0.0          | 30.0         | 0         | false
  only_one_is_ahead | 1.0          | 30.0         | -10_000   | false
  same_start        | 0.0          | 0.0          | 0         | false
  back_to_back      | -3000.0      | 0.0          | 0         | false
  same_direction    | 3000.0       | 0.0          | 180_000   | false
}

// The heading is in thousandths of a degree.
fn runway_row(name: Str, strip: Str, start: Point, heading: Int) -> Text {
  "{name},{strip},{start.x},{start.y},{heading.floor_mod(360_000)}e-3,5,10\n"
}

// Tries each layout with the first runway at this start and heading: mirrored or not, in either
// order, and on one strip or two.
fn expect_only_facing_runways_need_one_strip(start: Point, heading: Int) {
  (layout, side, strip) = (each(Layout.all), each(1, -1), each("one", "two"))
  (angle, right_m) = ((F64(heading) / 1000.0).to_radians(), layout.right_m * F64(side))
  other_start = Point {
    x: start.x + layout.ahead_m * angle.sin() + right_m * angle.cos(),
    y: start.y + layout.ahead_m * angle.cos() - right_m * angle.sin(),
  }

  var rows = [
    runway_row("a", "one", start, heading),
    runway_row("across", "three", start, heading + 90_000),
    runway_row("b", strip, other_start, heading + 180_000 + layout.turn * side),
  ]
  if each(false, true) { rows.reverse() }

  header = "runway,strip,x_m,y_m,heading_deg,max_tailwind_kt,departures_per_hour\n"
  if layout.is_facing and strip == "two" {
    _ = read_runways(header + rows.join("")) catch e {
      expect [`"a"`, `"b"`, `"one"`, `"two"`].all(name => e.message.contains(name))
      expect e.message.starts_with("runways.csv: ") and e.message.ends_with(", on line 4")
      return
    }

    panic("{layout} was accepted on two strips")
  }

  expect read_runways(header + rows.join("")).1.size == 3
}

type Heading = Int where 0 <= it < 360_000
type Meters = Int where -90_000_000 <= it <= 90_000_000

test "runways need the same strip just if they face each other, wherever they are" (
  x: Meters,
  y: Meters,
  heading: Heading,
) {
  expect_only_facing_runways_need_one_strip(Point { x: F64(x), y: F64(y) }, heading)
}

test "the limits on facing are exact all round the compass, and far from the origin" {
  start = each(Point { x: 0.0, y: 0.0 }, Point { x: 9e7, y: -9e7 })
  expect_only_facing_runways_need_one_strip(start, each(0..24) * 15_000)
}
