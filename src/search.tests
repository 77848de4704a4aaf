// Runs the whole search on small random airports, and judges it by a model that's written from the
// spec. The model shares only the sound of a single flight with the program.
import ./annoyance { Annoyance }
import ./flight { Flight, Point }
import ./samples { calm, curve_through, jet, on_two_strips, town_and_village }
import ./study { Allocation, Amount, Ban, Exit, Neighborhood, Period, Runway, Strip, Track }

// Each runway has one track. The first two share a strip, and today's traffic fills or nearly fills
// each strip in the first period.
fn random_study(seed: Int, period_count: Size, most_flights: Int) -> Study {
  var rng = random.new(seed)
  start = Point { x: 0.0, y: 0.0 }
  headings = [90.0, 270.0, 0.0, 135.0]
  runways = List.filled_by(4, i => {
    Runway {
      name: "r",
      strip: max(i - 1, 0),
      start,
      heading_deg: headings[i],
      max_tailwind_kt: 5.0,
    }
  })

  tracks = List.filled_by(4, i => {
    ahead = Point {
      x: 3e3 * headings[i].to_radians().sin(),
      y: 3e3 * headings[i].to_radians().cos(),
    }

    Track { name: "t", runway: i, route: [start, ahead, random_place(edit rng)] }
  })

  fleet = List.filled_by(2, _ => {
    thrust = 50.0 + 50.0 * rng.float()
    jet([
      (0.0, 0.0, 0.0, thrust),
      (2e3, 0.0, 160.0, thrust),
      (2e4, 1e3 + 2e3 * rng.float(), 200.0, 50.0),
    ])
  })

  periods = List.filled_by(period_count, i => {
    Period {
      name: "p",
      hours: 1,
      wind_from_deg: 360.0 * rng.float(),
      wind_kt: 9.0 * rng.float(),
      penalty_db: 5.0 * F64(i),
    }
  })

  neighborhoods = List.filled_by(5, _ => {
    Neighborhood {
      name: "n",
      place: random_place(edit rng),
      population: rng.below(4) * rng.below(3000),
    }
  })

  var today = List.filled(period_count, List.filled(2, List.filled(4, 0))), busiest = [0, 0, 0]
  for at, period in periods {
    open = [0, 1, 2, 3].filter(track => has_fair_wind(runways[track], period))
    var loads = [0, 0, 0]
    for aircraft in 0..2 {
      for _ in 0..1 + rng.below(most_flights) {
        track = open[rng.below(open.size)]
        today[at][aircraft][track] += 1
        loads[runways[track].strip] += 1
      }
    }

    for strip in 0..3 { busiest[strip] = max(busiest[strip], loads[strip]) }
  }

  strips = busiest.map(load => {
    Strip { name: "s", departures_per_hour: Amount.units((load + rng.below(3)) * 10_000) }
  })

  annoyance = Annoyance {
    percent_by_level: curve_through([(30.0, 0.0), (45.0, 9.0), (65.0, 49.0)]),
  }

  Study { strips, runways, tracks, fleet, periods, neighborhoods, annoyance, today }
}

fn random_place(edit rng: random.Rng) -> Point {
  Point { x: 16e3 * rng.float() - 8e3, y: 16e3 * rng.float() - 8e3 }
}

// Projects the air's velocity on the runway's direction.
fn has_fair_wind(runway: Runway, period: Period) -> Bool {
  (toward, heading) = ((period.wind_from_deg + 180.0).to_radians(), runway.heading_deg.to_radians())
  period.wind_kt * (toward.sin() * heading.sin() + toward.cos() * heading.cos()) <= 5.0
}

type Model { study: read Study, sounds: List<List<List<F64>>> }

fn Model.new(study: read Study) -> Model {
  sounds = study.fleet.map(aircraft => study.tracks.map(track => {
    study.neighborhoods.map(home => Flight(aircraft, track.route).energy_at(home.place))
  }))

  Model { study, sounds }
}

// Each period is one hour long.
fn Model.levels(self, allocation: Allocation) -> List<F64> {
  List.filled_by(5, home => {
    var total = 0.0
    for at, period in @study.periods {
      penalty = 10.0.pow(period.penalty_db / 10.0)
      for aircraft in 0..2 {
        for track in 0..4 {
          total += F64(allocation[at][aircraft][track]) * penalty * @sounds[aircraft][track][home]
        }
      }
    }

    10.0 * (total / (3600.0 * F64(@study.periods.size))).log10()
  })
}

fn Model.annoyed(self, allocation: Allocation) -> F64 {
  var people = 0.0
  for home, level in @levels(allocation) {
    percent = if level < 45.0 {
      max(0.6 * (level - 30.0), 0.0)
    } else {
      min(2.0 * level - 81.0, 100.0)
    }

    people += F64(@study.neighborhoods[home].population) * percent / 100.0
  }

  people
}

fn Model.allows(self, allocation: Allocation, cap_db: F64) -> Bool {
  for at, period in @study.periods {
    var loads = [0, 0, 0]
    for aircraft, by_track in allocation[at] {
      if by_track.sum() != @study.today[at][aircraft].sum() { return false }
      for track, flights in by_track {
        runway = @study.runways[track]
        if flights < 0 or flights > 0 and not has_fair_wind(runway, period) { return false }
        loads[runway.strip] += flights
      }
    }

    for i, strip in @study.strips {
      if loads[i] > strip.departures_per_hour.to_int(:down) { return false }
    }
  }

  (before, after) = (@levels(@study.today), @levels(allocation))
  every home in 0..5 { after[home] <= before[home] + cap_db + 1e-9 }
}

table SampleCap | cap: Cap | db: F64 {
  zero          | 0        | 0.0
  small         | 0.5      | 0.5
  wide          | 3        | 3.0
  loose         | 40       | 40.0
}

test "a plan keeps every rule, and moving one more flight wouldn't help" (
  seed: Int,
  limit: SampleCap,
) {
  set_time_limit(120s)
  study = random_study(seed, 2, 40)
  model = Model(study)
  plan = share_out(study, limit.cap, each(2, 4))
  annoyed = model.annoyed(plan.allocation)
  expect model.allows(plan.allocation, limit.db)
  expect annoyed <= model.annoyed(study.today)
  for home, level in model.levels(plan.allocation) { expect plan.after[home].is_near(level, 1e-9) }
  for home, level in model.levels(study.today) { expect plan.before[home].is_near(level, 1e-9) }

  for choice in 0..64 {
    var nearby = copy plan.allocation
    nearby[choice / 32][choice / 16 % 2][choice / 4 % 4] -= 1
    nearby[choice / 32][choice / 16 % 2][choice % 4] += 1
    if model.allows(nearby, limit.db) { expect model.annoyed(nearby) >= annoyed - 1e-6 }
  }
}

// Returns every way to put this many flights on four tracks.
fn splits(flights: Int) -> List<List<Int>> {
  var all = List<List<Int>>()
  for a in 0..=flights {
    for b in 0..=flights - a {
      for c in 0..=flights - a - b { all.push([a, b, c, flights - a - b - c]) }
    }
  }

  all
}

// Returns how many people the search leaves annoyed at a tiny airport, and the fewest there can be.
fn found_and_lowest(seed: Int, is_restricted: Bool = false) -> (F64, F64) {
  limit = SampleCap.all[seed % 4]
  study = if is_restricted { restricted_study(seed, 1, 5) } else { random_study(seed, 1, 5) }
  model = Model(study)
  var lowest = F64.infinity()
  for first in splits(study.today[0][0].sum()) {
    for second in splits(study.today[0][1].sum()) {
      allocation: Allocation = [[first, second]]
      if model.allows(allocation, limit.db) and (not is_restricted or model.can_fly(allocation)) {
        lowest = min(lowest, model.annoyed(allocation))
      }
    }
  }

  (model.annoyed(share_out(study, limit.cap, usual_tries(study)).allocation), lowest)
}

test "on the tiny airports that it was tuned on, the search finds the best of all allocations" {
  set_time_limit(120s)
  for seed in 0..200 {
    (found, lowest) = found_and_lowest(seed)
    expect found.is_near(lowest, 1e-6)
  }
}

test "the search finds an allocation that's several single flights away" {
  (found, lowest) = found_and_lowest(each(2961, 3742, 3764, 5793))
  expect found.is_near(lowest, 1e-6)
}

// Don't tune the search on these, or they'll say nothing about other airports.
test "on other tiny airports, the search finds the best of all allocations too" {
  set_time_limit(300s)
  for seed in 200..1200 {
    (found, lowest) = found_and_lowest(seed)
    expect found.is_near(lowest, 1e-6)
  }
}

test "over many airports, twice the tries find something kinder" {
  set_time_limit(120s)
  studies = List.filled_by(100, seed => random_study(seed, 2, 5))
  totals = [1, 2, 4, 8].map(tries => studies.sum(study => {
    Model(study).annoyed(share_out(study, 3, tries).allocation)
  }))

  expect totals[0] > totals[1] > totals[2] > totals[3]
}

test "by default there are 4 to 64 tries, and fewer for a larger study" {
  study = Study {
    ..town_and_village(),
    periods: List.filled(1000, calm(24)),
    today: List.filled(1000, [[90, 10]]),
  }

  tries = [2, 250, 2500].map(count => {
    usual_tries(Study { ..study, neighborhoods: List.filled(count, study.neighborhoods[0]) })
  })

  expect tries == [64, 32, 4]
}

test "no more flights are moved than it takes to get below a step in the curve" {
  // The town is at 45.18 dB, and is below the step with 68 flights. The village always is.
  var study = town_and_village()
  study.annoyance.percent_by_level = curve_through([(44.0, 0.0), (44.01, 100.0)])
  expect share_out(study, 7, 8).allocation == [[[68, 32]]]
}

test "nothing is moved if nobody is annoyed, or nobody lives there" {
  var study = town_and_village()
  if each(true, false) {
    study.annoyance.percent_by_level = curve_through([(60.0, 0.0), (70.0, 10.0)])
  } else {
    for edit neighborhood in study.neighborhoods { neighborhood.population = 0 }
  }

  expect share_out(study, 100, 8).allocation == study.today
}

test "a place where nobody lives has a cap too" {
  var study = town_and_village()
  study.neighborhoods[1].population = 0
  expect share_out(study, 3, 8).allocation == [[[81, 19]]]
}

test "an SEL has to be from -500 to 250 dB" {
  // The town's SEL is 75 dB at thrust 50, and a dB more for each further 10.
  (sel_db, is_allowed) = each((250.1, false), (249.9, true), (-499.9, true), (-500.1, false))
  thrust = 50.0 + 10.0 * (sel_db - 75.0)
  var study = town_and_village()
  study = Study {
    ..study,
    tracks: [study.tracks[0]],
    neighborhoods: [study.neighborhoods[0]],
    today: [[[90]]],
  }

  study.fleet = [jet([(0.0, 1000.0, 160.0, thrust), (1000.0, 1000.0, 160.0, thrust)])]
  if is_allowed {
    expect share_out(study, 1, 1) succeeds
  } else {
    expect share_out(study, 1, 1) fails Mistake { .. }
  }
}

// Gives each flight one of three exits, and bans some tracks that a type doesn't use today.
fn restricted_study(seed: Int, period_count: Size, most_flights: Int) -> Study {
  var study = random_study(seed, period_count, most_flights), rng = random.stream(2, seed)
  no_flights = List.filled(period_count, List.filled(2, List.filled(4, 0)))
  var exits = List.filled(3, Exit { name: "e", tracks: [], today: no_flights })
  for track in 0..4 {
    served = rng.sample([0, 1, 2], 1 + rng.below(2))
    for exit in served { exits[exit].tracks.push(track) }
    for period in 0..period_count {
      for aircraft in 0..2 {
        flights = study.today[period][aircraft][track]
        for _ in 0..flights {
          exits[served[rng.below(served.size)]].today[period][aircraft][track] += 1
        }

        if flights == 0 and rng.chance(0.15) {
          study.bans.push(Ban { period, aircraft, runway: none, track })
        }
      }
    }
  }

  Study { ..study, exits }
}

// By Hall's theorem, every flight can have a place if each set of exits has enough between them.
fn Model.can_fly(self, allocation: Allocation) -> Bool {
  for period, by_aircraft in allocation {
    for aircraft, places in by_aircraft {
      for track, flights in places {
        ban = Ban { period, aircraft, runway: none, track }
        if flights > 0 and @study.bans.has(ban) { return false }
      }

      for set in 1..8 {
        exits = [0, 1, 2].filter(i => ((set >> i) & 1) == 1).map(i => @study.exits[i])
        tracks = Set.of(exits.flat_map(exit => exit.tracks)).keys()
        flights = exits.sum(exit => exit.today[period][aircraft].sum())
        if flights > tracks.sum(track => places[track]) { return false }
      }
    }
  }

  true
}

test "with exits and bans, a plan can be flown, and no other way to shift one place would help" (
  seed: Int,
  limit: SampleCap,
) {
  set_time_limit(120s)
  study = restricted_study(seed, 2, 40)
  model = Model(study)
  plan = share_out(study, limit.cap, each(2, 4))
  annoyed = model.annoyed(plan.allocation)
  expect model.allows(plan.allocation, limit.db) and model.can_fly(plan.allocation)
  for choice in 0..64 {
    var nearby = copy plan.allocation
    nearby[choice / 32][choice / 16 % 2][choice / 4 % 4] -= 1
    nearby[choice / 32][choice / 16 % 2][choice % 4] += 1
    if model.allows(nearby, limit.db) and model.can_fly(nearby) {
      expect model.annoyed(nearby) >= annoyed - 1e-6
    }
  }
}

test "on tiny airports with exits and bans, the search finds the best of all allocations" {
  set_time_limit(300s)
  for seed in 0..500 {
    (found, lowest) = found_and_lowest(seed, is_restricted: true)
    expect found.is_near(lowest, 1e-6)
  }
}

// Returns each way to fill the tracks that one type has in one period. Of the ways to share those
// places among the exits that move the fewest flights, there has to be one with no small change.
fn places_with_minimum(
  study: Study,
  period: Size,
  aircraft: Size,
  min_move: Int,
) -> List<List<Int>> {
  exits = if study.exits.is_empty() {
    [Exit { name: "e", tracks: [0, 1, 2, 3], today: study.today }]
  } else {
    study.exits
  }

  // For each way to fill them, this has the best of its sharings: the rows' total change, and
  // whether any is small.
  var ways = Map<List<Int>, (Int, Bool)>()
  ways[[0, 0, 0, 0]] = (0, false)
  for exit in exits {
    today = exit.today[period][aircraft]
    var longer = Map<List<Int>, (Int, Bool)>()
    for split in splits(today.sum()) {
      if any track, flights in split { flights > 0 and not exit.tracks.has(track) } { continue }
      changes = List.filled_by(4, track => (split[track] - today[track]).abs())
      is_small = changes.any(change => 1 <= change <= min_move - 1)
      for places, (total, has_small) in ways {
        way = (total + changes.sum(), has_small or is_small)
        edit best =
          longer.get_or_insert(List.filled_by(4, track => places[track] + split[track]), way)
        if way < best { best = way }
      }
    }

    ways = longer
  }

  ways.filter_map((places, (_, has_small)) => if has_small { none } else { places })
}

test "with a minimum move, the search finds the best of all allocations on tiny airports" {
  set_time_limit(300s)
  is_restricted = each(false, true)
  var gains = 0
  for seed in 0..200 {
    (limit, min_move) = (SampleCap.all[1 + seed % 3], 2 + seed / 3 % 3)
    study = if is_restricted { restricted_study(seed, 1, 12) } else { random_study(seed, 1, 12) }
    model = Model(study)
    seconds = places_with_minimum(study, 0, 1, min_move)
    var lowest = F64.infinity()
    for first in places_with_minimum(study, 0, 0, min_move) {
      for second in seconds {
        allocation: Allocation = [[first, second]]
        if model.allows(allocation, limit.db) and (not is_restricted or model.can_fly(allocation)) {
          lowest = min(lowest, model.annoyed(allocation))
        }
      }
    }

    plan = share_out(study, limit.cap, usual_tries(study), min_move)
    expect model.annoyed(plan.allocation).is_near(lowest, 1e-6)
    if lowest < model.annoyed(study.today) { gains += 1 }
  }

  expect gains >= 50
}

type SampleMinimum = Int where 2 <= it <= 12

test "with a minimum move, a plan keeps every rule, and no flights trade places" (
  seed: Int,
  limit: SampleCap,
  min_move: SampleMinimum,
) {
  set_time_limit(120s)
  study = restricted_study(seed, 2, 24)
  model = Model(study)
  plan = share_out(study, limit.cap, 4, min_move)
  expect model.allows(plan.allocation, limit.db) and model.can_fly(plan.allocation)
  for period, by_aircraft in plan.allocation {
    for aircraft, places in by_aircraft {
      expect places_with_minimum(study, period, aircraft, min_move).has(places)
    }
  }
}

test "a small change is made larger, if that lets a large one keep the cap" {
  // With a cap of 0, the village can take 50 high flights for 5 low ones, or 10.
  var study = town_and_village()
  study.neighborhoods[1].place = Point { x: -2e4, y: 0.0 }
  fleet = [(500.0, 2000.0), (2000.0, 500.0)].map(((near, far)) => {
    jet([(0.0, near, 160.0, 50.0), (4e4, near, 160.0, 50.0), (6e4, far, 160.0, 50.0)])
  })

  study = Study { ..study, fleet, today: [[[0, 50], [50, 0]]] }
  expect share_out(study, 0, 8).allocation == [[[5, 45], [0, 50]]]
  expect share_out(study, 0, 8, 10).allocation == [[[10, 40], [0, 50]]]
}

test "with a minimum move, flights only go back for free as far as that minimum" {
  // The town is below the step once 22 flights have left.
  var study = town_and_village()
  study.annoyance.percent_by_level = curve_through([(44.0, 0.0), (44.01, 100.0)])
  (min_move, moved) = each((10, 22), (22, 22), (30, 30), (40, 40), (41, 0))
  expect share_out(study, 7, 8, min_move).allocation == [[[90 - moved, 10 + moved]]]
}

test "a large change is trimmed, and not lost, if a small one would have made room for it" {
  // The west strip has room for 17 more, or for 20 if three quiet flights left it.
  var study = on_two_strips(9, 2)
  loud = jet([(0.0, 1000.0, 160.0, 100.0), (1000.0, 1000.0, 160.0, 100.0)])
  study = Study { ..study, fleet: study.fleet + [loud], today: [[[0, 3], [50, 0]]] }
  expect share_out(study, 40, 8).allocation == [[[3, 0], [30, 20]]]
  expect share_out(study, 40, 8, 10).allocation == [[[0, 3], [33, 17]]]
  expect share_out(study, 40, 8, 18).allocation == study.today
}
