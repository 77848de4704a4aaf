// Turns the study's CSV files into a Study, and refuses one that doesn't make sense.
import csv { Csv }
import ./aircraft { stays_near_its_table }
import ./annoyance { Annoyance }
import ./curve { Curve, Knot }
import ./flight { Point }
import ./plan
import ./reading_fleet { Decibels, read_fleet }
import ./reading_restrictions { Known, read_bans, read_exits }
import ./sheet { Mistake, Name, Names, Source }
import ./study {
  Allocation, Ban, Exit, HourlyRate, Hours, Neighborhood, Period, Runway, Strip, Study, Track,
  facing_runways_share_strips,
}

// The text of each file, or none for an optional one that isn't there.
pub data Files {
  runways: Text,
  tracks: Text,
  profiles: Text,
  noise: Text,
  neighborhoods: Text,
  periods: Text,
  traffic: Text,
  annoyance: Text,
  exits: Text? = none,
  bans: Text? = none,
}

// These ranges are far wider than any real airport needs. They keep the arithmetic finite.
type Coordinate = F64 where -1e8 <= it <= 1e8, "must be within 100,000 km of the origin"
type Bearing = F64 where 0.0 <= it <= 360.0, "must be 0 to 360"
type Knots = F64 where 0.0 <= it <= 1000.0, "must be 0 to 1,000"
type Penalty = F64 where 0.0 <= it <= 100.0, "must be 0 to 100"
type Percent = F64 where 0.0 <= it <= 100.0, "must be 0 to 100"
type Count = Int where 0 <= it <= 1_000_000_000

data RunwayRow is Csv {
  runway: Name,
  strip: Name,
  x_m: Coordinate,
  y_m: Coordinate,
  heading_deg: Bearing,
  max_tailwind_kt: Knots,
  departures_per_hour: HourlyRate,
}

data PeriodRow is Csv {
  period: Name,
  hours: Hours,
  wind_from_deg: Bearing,
  wind_kt: Knots,
  penalty_db: Penalty,
}

data TrackRow is Csv { track: Name, runway: Name, x_m: Coordinate, y_m: Coordinate }
data PlaceRow is Csv { neighborhood: Name, x_m: Coordinate, y_m: Coordinate, population: Count }
data TrafficRow is Csv { period: Name, aircraft: Name, exit: Name?, track: Name, flights: Count }
data AnnoyanceRow is Csv { level_db: Decibels, percent_annoyed: Percent }

pub fn read_study(files: Files) -> Study {
  claim if succeeds { plan.keeps_tailwinds(result, result.today) }
  claim if succeeds { plan.keeps_capacities(result, result.today) }
  claim if succeeds { plan.keeps_bans(result, result.today) }
  claim if succeeds { facing_runways_share_strips(result.runways) }
  claim if succeeds {
    every aircraft in result.fleet { stays_near_its_table(aircraft) }
  }

  (strips, runways, runway_names) = read_runways(files.runways)
  (tracks, track_names) = read_tracks(files.tracks, runways, runway_names)
  (fleet, aircraft_names) = read_fleet(files.profiles, files.noise)
  (periods, period_names) = read_periods(files.periods)
  neighborhoods = read_neighborhoods(files.neighborhoods)
  annoyance = read_annoyance(files.annoyance)
  known = Known {
    periods: period_names,
    fleet: aircraft_names,
    runways: runway_names,
    tracks: track_names,
  }

  var exits = if files.exits is some(text) { read_exits(text, known, tracks) } else { List<Exit>() }
  bans = if files.bans is some(text) { read_bans(text, known, tracks) } else { [] }
  today = read_traffic(files.traffic, known, tracks, bans, edit exits)
  study = Study {
    strips,
    runways,
    tracks,
    fleet,
    periods,
    neighborhoods,
    annoyance,
    today,
    exits,
    bans: bans.map(((_, ban)) => ban),
    has_bans_file: files.bans is not none,
  }

  check_today(study)
  study
}

fn read_runways(text: Str) -> (List<Strip>, List<Runway>, Names) {
  claim if succeeds { facing_runways_share_strips(result.1) }

  var strips = List<Strip>(), strip_names = Names("strip", "runways.csv")
  var runways = List<Runway>(), names = Names("runway", "runways.csv")
  for (source, row) in sheet.rows<RunwayRow>("runways.csv", text) {
    RunwayRow { runway: name, heading_deg, max_tailwind_kt, departures_per_hour, .. } = row
    names.add_new(source, name)
    strip = strip_names.number(row.strip)
    if strip == strips.size { strips.push(Strip { name: row.strip, departures_per_hour }) }
    if strips[strip].departures_per_hour != departures_per_hour {
      fail source.mistake("runways on the same strip need the same departures_per_hour")
    }

    start = Point { x: row.x_m, y: row.y_m }
    runway = Runway { name, strip, start, heading_deg, max_tailwind_kt }

    // A strip that was spelled two ways would get its capacity twice.
    clash = runways.first_where(earlier => earlier.strip != strip and earlier.faces(runway))
    if clash is some(other) {
      fail source.mistake(
        "runways \"{other.name}\" and \"{name}\" face each other, so they need the same strip, but "
          + "have \"{strips[other.strip].name}\" and \"{row.strip}\""
      )
    }

    runways.push(runway)
  }

  (strips, runways, names)
}

fn read_tracks(text: Str, runways: [Runway], runway_names: Names) -> (List<Track>, Names) {
  var tracks = List<Track>(), names = Names("track", "tracks.csv")
  for name, rows in sheet.rows<TrackRow>("tracks.csv", text).group_by(((_, row)) => row.track) {
    _ = names.number(name)
    (first_source, first) = rows[0]
    runway = runway_names.find(first_source, first.runway)
    var route: List<Point> = [runways[runway].start]
    for (source, row) in rows {
      if row.runway != first.runway { fail source.mistake("a track can have only one runway") }
      add_point(edit route, source, Point { x: row.x_m, y: row.y_m })
    }

    // A track that was given the wrong runway would be judged by the wrong tailwind.
    if route.size < 2 or not is_ahead(route[0], runways[runway].heading_deg, route[1]) {
      fail first_source.mistake("a track has to start within 20 degrees of its runway's heading")
    }

    tracks.push(Track { name, runway, route })
  }

  (tracks, names)
}

fn add_point(edit route: List<Point>, source: Source, point: Point) {
  last = route[route.size - 1]
  if point.distance_to(last) < 1.0 { return }

  // Rows that were pasted twice would be flown twice.
  if route.has(point) {
    fail source.mistake("a track can't come back to one of its own points")
  }

  // The opposite runway's track can start straight ahead, at the far end of the strip.
  if route.size >= 2 and is_ahead(last, bearing(last, route[route.size - 2]), point) {
    fail source.mistake("a track can't turn by more than 160 degrees at one point")
  }

  route.push(point)
}

fn bearing(from: Point, to: Point) -> F64 { (to.x - from.x).atan2(to.y - from.y).to_degrees() }

fn is_ahead(from: Point, heading_deg: F64, point: Point) -> Bool {
  ((bearing(from, point) - heading_deg + 180.0).floor_mod(360.0) - 180.0).abs() <= 20.0
}

fn read_periods(text: Str) -> (List<Period>, Names) {
  var periods = List<Period>(), names = Names("period", "periods.csv")
  for (source, row) in sheet.rows<PeriodRow>("periods.csv", text) {
    PeriodRow { period: name, hours, wind_from_deg, wind_kt, penalty_db } = row
    names.add_new(source, name)
    periods.push(Period { name, hours, wind_from_deg, wind_kt, penalty_db })
  }

  (periods, names)
}

fn read_neighborhoods(text: Str) -> List<Neighborhood> {
  var neighborhoods = List<Neighborhood>(), names = Names("neighborhood", "neighborhoods.csv")
  for (source, row) in sheet.rows<PlaceRow>("neighborhoods.csv", text) {
    names.add_new(source, row.neighborhood)
    place = Point { x: row.x_m, y: row.y_m }
    neighborhoods.push(Neighborhood { name: row.neighborhood, place, population: row.population })
  }

  neighborhoods
}

fn read_annoyance(text: Str) -> Annoyance {
  var knots = List<Knot>()
  for (source, row) in sheet.rows<AnnoyanceRow>("annoyance.csv", text) {
    if knots.last() is some(before) {
      if row.level_db < before.x + 1e-6 { fail source.mistake("the level has to increase") }
      if row.percent_annoyed < before.y { fail source.mistake("the percentage can't fall") }
    }

    knots.push(Knot { x: row.level_db, y: row.percent_annoyed })
  }

  percent_by_level = Curve.through(knots)
    else fail Mistake { message: "annoyance.csv: the curve needs at least two points" }
  Annoyance { percent_by_level }
}

spec fn avoids(bans: [(Source, Ban)], tracks: [Track], allocation: Allocation) -> Bool {
  every period, by_aircraft in allocation {
    every aircraft, by_track in by_aircraft {
      every track, flights in by_track {
        flights == 0
          or (tracks.get(track) is some(details) and every entry in bans {
            not entry.1.forbids(period, aircraft, details.runway, track)
          })
      }
    }
  }
}

// Returns today's traffic, and gives each exit its part of it.
fn read_traffic(
  text: Str,
  known: Known,
  tracks: [Track],
  bans: [(Source, Ban)],
  edit exits: List<Exit>,
) -> Allocation {
  claim if succeeds { avoids(bans, tracks, result) }

  if exits.is_empty() and sheet.has_column(text, "exit") {
    fail Mistake { message: "traffic.csv: there's an \"exit\" column, but no exits.csv" }
  }

  optional: List<Str> = if exits.is_empty() { ["exit"] } else { [] }
  var today = known.no_flights(), seen = Set<(Size, Size, Size?, Size)>(), total = 0
  for (source, row) in sheet.rows<TrafficRow>("traffic.csv", text, optional) {
    period = known.periods.find(source, row.period)
    aircraft = known.fleet.find(source, row.aircraft)
    track = known.tracks.find(source, row.track)
    exit = exit_of(source, row, exits)
    if seen.has((period, aircraft, exit, track)) { fail source.mistake(row.repeat_message()) }
    seen.add((period, aircraft, exit, track))
    if row.flights == 0 { continue }

    if exit is some(number) {
      edit own = exits[number]
      if not own.tracks.has(track) {
        fail source.mistake(
          "\"{row.aircraft}\" has flights in \"{row.period}\" on track \"{row.track}\", which "
            + "doesn't serve exit \"{own.name}\""
        )
      }

      own.today[period][aircraft][track] = row.flights
    }

    runway = tracks[track].runway
    if bans.first_where(((_, ban)) => ban.forbids(period, aircraft, runway, track))
        is some((first, _)) {
      fail source.mistake(
        "line {first.line} of bans.csv forbids the flights of \"{row.aircraft}\" from runway "
          + "\"{known.runways.name(runway)}\" on track \"{row.track}\" in \"{row.period}\""
      )
    }

    today[period][aircraft][track] += row.flights
    total += row.flights
  }

  if total == 0 {
    fail Mistake { message: "traffic.csv: there are no flights to share out" }
  }

  today
}

// Returns none if the study has no exits.
fn exit_of(source: Source, row: TrafficRow, exits: [Exit]) -> Size? {
  if exits.is_empty() { return none }
  name = row.exit else fail source.mistake("exit: can't be blank")
  number = exits.find_where(exit => exit.name == name)
    else fail source.mistake("exit \"{name}\" isn't in exits.csv")
  number
}

fn TrafficRow.repeat_message(self) -> Text {
  exit = @exit else return "this period, aircraft and track are listed twice"
  "\"{@aircraft}\" to exit \"{exit}\" on track \"{@track}\" in \"{@period}\" is listed twice"
}

// Rises are measured from today's traffic, so it has to be something that may be flown.
fn check_today(study: Study) {
  if plan.tailwind_breach(study, study.today) is some(:tailwind(at, track)) {
    (period, runway) = (study.periods[at], study.runways[study.tracks[track].runway])
    fail Mistake {
      message: "traffic.csv: in \"{period.name}\", runway \"{runway.name}\" has flights, but its "
        + "tailwind of {runway.tailwind_kt(period).round_to(3)} kt is over its limit of "
        + "{runway.max_tailwind_kt}",
    }
  }

  if plan.capacity_breach(study, study.today) is some(:capacity(at, strip, flights)) {
    period = study.periods[at]
    fail Mistake {
      message: "traffic.csv: in \"{period.name}\", strip \"{study.strips[strip].name}\" has "
        + "{flights} flights, but room for {study.strips[strip].capacity(period)}",
    }
  }
}
