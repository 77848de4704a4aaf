// The rules that an allocation has to keep. The search may propose anything, but only a Plan can be
// printed, and only an allocation that keeps the rules can become one.
import ./exposure { Exposure, burden }
import ./study { Allocation, Study, facing_runways_share_strips }

// The most that any neighborhood's level may rise, in dB.
pub type Cap = Decimal(2) where 0 <= it <= 100

pub fn cap_db(cap: Cap) -> F64 { F64(cap.units) / 100.0 }

// The fewest flights that a row of the allocation may change by, if it changes at all.
pub type MinMove = Int where 1 <= it <= 1_000_000

// Two sums of the same energy can differ in their last digit, which mustn't count as a rise.
const rounding_db = 1e-9

pub type Breach =
  | flights_changed
  | exits_changed
  | tailwind(period: Size, track: Size)
  | banned
  | small_change
  | capacity(period: Size, strip: Size, flights: Int)
  | rise(neighborhood: Size)
  | more_annoyed

// Each aircraft type has as many flights in each period as it has today, and no count is negative.
pub spec fn keeps_flights(study: Study, today: Allocation, allocation: Allocation) -> Bool {
  allocation.size == today.size and every period, by_aircraft in allocation {
    by_aircraft.size == today[period].size and every aircraft, by_track in by_aircraft {
      by_track.size == study.tracks.size
        and by_track.sum() == today[period][aircraft].sum()
        and every flights in by_track { flights >= 0 }
    }
  }
}

fn has_same_flights(study: Study, today: Allocation, allocation: Allocation) -> Bool {
  claim result == keeps_flights(study, today, allocation)

  if allocation.size != today.size { return false }
  for period, by_aircraft in allocation {
    if by_aircraft.size != today[period].size { return false }
    for aircraft, by_track in by_aircraft {
      if by_track.size != study.tracks.size or by_track.any(flights => flights < 0) { return false }
      if by_track.sum() != today[period][aircraft].sum() { return false }
    }
  }

  true
}

spec fn only_on(tracks: [Size], allocation: Allocation) -> Bool {
  every by_aircraft in allocation {
    every by_track in by_aircraft {
      every track, flights in by_track { flights == 0 or tracks.has(track) }
    }
  }
}

fn stays_on(tracks: [Size], allocation: Allocation) -> Bool {
  claim result == only_on(tracks, allocation)

  for by_aircraft in allocation {
    for by_track in by_aircraft {
      for track, flights in by_track {
        invariant every done in 0..track { by_track[done] == 0 or tracks.has(done) }

        if flights != 0 and not tracks.has(track) { return false }
      }
    }
  }

  true
}

spec fn covers(part: Allocation, allocation: Allocation) -> Bool {
  part.size == allocation.size and every period, by_aircraft in allocation {
    part[period].size == by_aircraft.size
      and every aircraft, by_track in by_aircraft { part[period][aircraft].size == by_track.size }
  }
}

spec fn is_sum_of(parts: [Allocation], allocation: Allocation) -> Bool {
  every period, by_aircraft in allocation {
    every aircraft, by_track in by_aircraft {
      every track, flights in by_track {
        flights == parts.sum(part => part[period][aircraft][track])
      }
    }
  }
}

fn adds_up_to(parts: [Allocation], allocation: Allocation) -> Bool {
  proved require every part in parts { covers(part, allocation) }
  claim result == is_sum_of(parts, allocation)

  for period, by_aircraft in allocation {
    for aircraft, by_track in by_aircraft {
      for track, flights in by_track {
        if flights != parts.sum(part => part[period][aircraft][track]) { return false }
      }
    }
  }

  true
}

// Each exit keeps its own flights, on tracks that serve it, and between them the exits have all the
// flights on each track.
pub spec fn keeps_exits(study: Study, allocation: Allocation, by_exit: [Allocation]) -> Bool {
  keeps_flights(study, study.today, allocation)
    and by_exit.size == study.exits.size
    and every i, exit in study.exits {
      keeps_flights(study, exit.today, by_exit[i]) and only_on(exit.tracks, by_exit[i])
    }
    and (study.exits.is_empty() or is_sum_of(by_exit, allocation))
}

fn has_same_exits(study: Study, allocation: Allocation, by_exit: [Allocation]) -> Bool {
  proved require keeps_flights(study, study.today, allocation)
  claim result == keeps_exits(study, allocation, by_exit)

  if by_exit.size != study.exits.size { return false }
  for i, exit in study.exits {
    if not has_same_flights(study, exit.today, by_exit[i]) { return false }
    if not stays_on(exit.tracks, by_exit[i]) { return false }
  }

  study.exits.is_empty() or adds_up_to(by_exit, allocation)
}

spec fn is_open(study: Study, period: Int, track: Int) -> Bool {
  study.periods.get(period) is some(weather)
    and study.tracks.get(track) is some(details)
    and study.runways[details.runway].is_open(weather)
}

spec fn only_open(study: Study, period: Int, by_track: [Int]) -> Bool {
  every track, flights in by_track { flights == 0 or is_open(study, period, track) }
}

// No flight takes a track whose runway has too much tailwind.
pub spec fn keeps_tailwinds(study: Study, allocation: Allocation) -> Bool {
  every period, by_aircraft in allocation {
    every by_track in by_aircraft { only_open(study, period, by_track) }
  }
}

fn closed_track_in_use(study: Study, period: Size, by_track: [Int]) -> Size? {
  claim (result is none) == only_open(study, period, by_track)

  for track, flights in by_track {
    invariant every done in 0..track { by_track[done] == 0 or is_open(study, period, done) }

    if flights != 0 and not study.is_track_open(period, track) { return track }
  }

  none
}

pub fn tailwind_breach(study: Study, allocation: Allocation) -> Breach? {
  claim (result is none) == keeps_tailwinds(study, allocation)
  claim result is none | some(:tailwind(_, _))

  for period, by_aircraft in allocation {
    for by_track in by_aircraft {
      if closed_track_in_use(study, period, by_track) is some(track) {
        return :tailwind(period, track)
      }
    }
  }

  none
}

// A blank cell matches anything.
spec fn matches(cell: Size?, value: Int) -> Bool {
  if cell is some(filled) { filled == value }
}

spec fn is_forbidden(study: Study, period: Int, aircraft: Int, track: Int) -> Bool {
  study.tracks.get(track) is some(details) and any ban in study.bans {
    matches(ban.period, period)
      and matches(ban.aircraft, aircraft)
      and matches(ban.runway, details.runway)
      and matches(ban.track, track)
  }
}

// No flight matches all the filled cells of any ban.
pub spec fn keeps_bans(study: Study, allocation: Allocation) -> Bool {
  every period, by_aircraft in allocation {
    every aircraft, by_track in by_aircraft {
      every track, flights in by_track {
        flights == 0 or not is_forbidden(study, period, aircraft, track)
      }
    }
  }
}

fn breaks_a_ban(study: Study, allocation: Allocation) -> Bool {
  claim result == not keeps_bans(study, allocation)

  for period, by_aircraft in allocation {
    for aircraft, by_track in by_aircraft {
      for track, flights in by_track {
        if flights != 0 and study.is_banned(period, aircraft, track) { return true }
      }
    }
  }

  false
}

spec fn uses_strip(study: Study, track: Int, strip: Int) -> Bool {
  study.tracks.get(track) is some(details) and study.runways[details.runway].strip == strip
}

spec fn on_strip(study: Study, by_track: [Int], strip: Int) -> Int {
  range_list(0, by_track.size).sum(track => {
    if uses_strip(study, track, strip) { by_track[track] } else { 0 }
  })
}

// No strip has more departures in a period than fit, counting all its runways and tracks.
pub spec fn keeps_capacities(study: Study, allocation: Allocation) -> Bool {
  allocation.size == study.periods.size and every period, by_aircraft in allocation {
    every strip, details in study.strips {
      by_aircraft.sum(by_track => on_strip(study, by_track, strip))
        <= details.capacity(study.periods[period])
    }
  }
}

spec fn on_runway(study: Study, by_track: [Int], runway: Int) -> Int {
  range_list(0, by_track.size).sum(track => {
    if study.tracks.get(track) is some(details) and details.runway == runway {
      by_track[track]
    } else {
      0
    }
  })
}

// Every runway has a strip, and never gets more departures than that strip has time for. This
// starts from the runways, so that none can slip past the rule above, which starts from the strips.
pub spec fn no_runway_is_overfull(study: Study, allocation: Allocation) -> Bool {
  every period, by_aircraft in allocation {
    every runway, details in study.runways {
      study.strips.get(details.strip) is some(strip)
        and study.periods.get(period) is some(time)
        and by_aircraft.sum(by_track => on_runway(study, by_track, runway)) * 100_000_000
          <= strip.departures_per_hour.units * time.hours.units
    }
  }
}

// A runway's flights are among its strip's.
proof fn strips_limit_runways(study: Study, allocation: Allocation) {
  require keeps_flights(study, study.today, allocation), keeps_capacities(study, allocation)
  claim no_runway_is_overfull(study, allocation)

  prove every by_aircraft in allocation {
    every runway, details in study.runways {
      by_aircraft.sum(by_track => on_runway(study, by_track, runway))
        <= by_aircraft.sum(by_track => on_strip(study, by_track, details.strip))
    }
  }
}

spec fn on_pair(study: Study, by_aircraft: [List<Int>], first: Int, second: Int) -> Int {
  by_aircraft.sum(
    by_track => on_runway(study, by_track, first) + on_runway(study, by_track, second)
  )
}

// Two runways that face each other are one piece of pavement, whatever their strips are called. So
// between them, they never get more departures than either one's strip has room for.
pub spec fn no_facing_pair_is_overfull(study: Study, allocation: Allocation) -> Bool {
  every period, by_aircraft in allocation {
    every i, later in study.runways {
      every j, earlier in study.runways {
        if j < i and earlier.faces(later) {
          load = on_pair(study, by_aircraft, j, i)
          study.periods.get(period) is some(time)
            and load <= study.strips[earlier.strip].capacity(time)
            and load <= study.strips[later.strip].capacity(time)
        }
      }
    }
  }
}

// Both runways' flights are among those of the strip that they share.
proof fn strips_limit_facing_pairs(study: Study, allocation: Allocation) {
  require keeps_flights(study, study.today, allocation), keeps_capacities(study, allocation)
  require facing_runways_share_strips(study.runways)
  claim no_facing_pair_is_overfull(study, allocation)

  prove every by_aircraft in allocation {
    every i, later in study.runways {
      every j, earlier in study.runways {
        if j < i and earlier.strip == later.strip {
          on_pair(study, by_aircraft, j, i)
            <= by_aircraft.sum(by_track => on_strip(study, by_track, later.strip))
        }
      }
    }
  }
}

// Returns how many of one period's departures use the strip.
pub fn strip_load(study: Study, by_aircraft: [List<Int>], strip: Size) -> Int {
  claim result == by_aircraft.sum(by_track => on_strip(study, by_track, strip))

  var load = 0
  for by_track in by_aircraft {
    for track, flights in by_track {
      if study.strip_of(track) == strip { load += flights }
    }
  }

  load
}

pub fn capacity_breach(study: Study, allocation: Allocation) -> Breach? {
  require allocation.size == study.periods.size
  claim (result is none) == keeps_capacities(study, allocation)
  claim result is none | some(:capacity(_, _, _))

  for period, by_aircraft in allocation {
    for strip, details in study.strips {
      load = strip_load(study, by_aircraft, strip)
      if load > details.capacity(study.periods[period]) { return :capacity(period, strip, load) }
    }
  }

  none
}

// No pilot is given a track that misses their exit, or that's banned or closed. This starts from
// each exit's own flights, which are what's printed, where the rules above start from the tracks'
// totals.
pub spec fn can_all_be_flown(study: Study, by_exit: [Allocation]) -> Bool {
  every i, part in by_exit {
    every period, by_aircraft in part {
      every aircraft, by_track in by_aircraft {
        every track, flights in by_track {
          flights == 0
            or (study.exits.get(i) is some(exit)
              and exit.tracks.has(track)
              and is_open(study, period, track)
              and not is_forbidden(study, period, aircraft, track))
        }
      }
    }
  }
}

proof fn part_is_within(
  study: Study,
  allocation: Allocation,
  by_exit: [Allocation],
  i: Int,
  period: Int,
  aircraft: Int,
  track: Int,
) {
  require keeps_exits(study, allocation, by_exit), 0 <= i < by_exit.size
  require 0 <= period < study.periods.size,
    0 <= aircraft < study.fleet.size,
    0 <= track < study.tracks.size
  claim 0 <= by_exit[i][period][aircraft][track] <= allocation[period][aircraft][track]

  prove every part in by_exit { part[period][aircraft][track] >= 0 }
}

// An exit's flights on a track are among that track's.
proof fn totals_limit_exits(study: Study, allocation: Allocation, by_exit: [Allocation]) {
  require keeps_exits(study, allocation, by_exit)
  require keeps_tailwinds(study, allocation), keeps_bans(study, allocation)
  claim can_all_be_flown(study, by_exit)

  prove every i, part in by_exit {
    every period, by_aircraft in part {
      every aircraft, by_track in by_aircraft {
        every track, flights in by_track { 0 <= flights <= allocation[period][aircraft][track] }
      }
    }
  } by {
    part_is_within(study, allocation, by_exit, i, period, aircraft, track)
  }
}

spec fn is_same_or_far(before: Int, after: Int, min_move: Int) -> Bool {
  after == before or after >= before + min_move or after <= before - min_move
}

// No row differs from today's by 1 to `min_move` - 1 flights.
pub spec fn has_no_small_change(today: Allocation, allocation: Allocation, min_move: Int) -> Bool {
  every period, by_aircraft in allocation {
    every aircraft, by_track in by_aircraft {
      every track, flights in by_track {
        is_same_or_far(today[period][aircraft][track], flights, min_move)
      }
    }
  }
}

// With exits, each one has rows of its own.
pub spec fn keeps_min_move(
  study: Study,
  allocation: Allocation,
  by_exit: [Allocation],
  min_move: MinMove?,
) -> Bool {
  if min_move is some(least) {
    if study.exits.is_empty() {
      has_no_small_change(study.today, allocation, least)
    } else {
      every i, part in by_exit {
        study.exits.get(i) is some(exit) and has_no_small_change(exit.today, part, least)
      }
    }
  }
}

fn differs_a_little(today: Allocation, allocation: Allocation, min_move: MinMove) -> Bool {
  proved require covers(today, allocation)
  claim result == not has_no_small_change(today, allocation, min_move)

  for period, by_aircraft in allocation {
    for aircraft, by_track in by_aircraft {
      for track, flights in by_track {
        invariant every done in 0..track {
          is_same_or_far(today[period][aircraft][done], by_track[done], min_move)
        }

        if 0 < (flights - today[period][aircraft][track]).abs() < min_move { return true }
      }
    }
  }

  false
}

fn has_small_change(
  study: Study,
  allocation: Allocation,
  by_exit: [Allocation],
  min_move: MinMove,
) -> Bool {
  proved require keeps_exits(study, allocation, by_exit)
  claim result == not keeps_min_move(study, allocation, by_exit, min_move)

  if study.exits.is_empty() { return differs_a_little(study.today, allocation, min_move) }
  for i, part in by_exit {
    if differs_a_little(study.exits[i].today, part, min_move) { return true }
  }

  false
}

// No level rises by more than the cap.
pub spec fn keeps_cap(before: [F64], after: [F64], cap: Cap) -> Bool {
  after.size == before.size
    and every i, level in after { level - before[i] <= F64(cap.units) / 100.0 + 1e-9 }
}

fn cap_breach(before: [F64], after: [F64], cap: Cap) -> Breach? {
  require after.size == before.size
  claim (result is none) == keeps_cap(before, after, cap)

  for i, level in after {
    // Written this way round, a level that isn't a number is a breach too.
    if not (level - before[i] <= cap_db(cap) + rounding_db) { return :rise(i) }
  }

  none
}

// An allocation that keeps the rules, with each neighborhood's level before and after it.
pub type Plan {
  pub readonly study: read Study,
  pub readonly cap: Cap,
  pub readonly min_move: MinMove?,
  pub readonly allocation: Allocation,
  pub readonly by_exit: List<Allocation>,  // empty if the study has no exits
  pub readonly before: List<F64>,
  pub readonly after: List<F64>,
}
  claim keeps_flights(@study, @study.today, @allocation)
  claim keeps_exits(@study, @allocation, @by_exit)
  claim keeps_tailwinds(@study, @allocation)
  claim keeps_bans(@study, @allocation)
  claim can_all_be_flown(@study, @by_exit)
  claim keeps_min_move(@study, @allocation, @by_exit, @min_move)
  claim keeps_capacities(@study, @allocation)
  claim no_runway_is_overfull(@study, @allocation)
  claim no_facing_pair_is_overfull(@study, @allocation)
  claim identical(@before, Exposure.of_neighborhoods(@study).levels(@study.today))
  claim identical(@after, Exposure.of_neighborhoods(@study).levels(@allocation))
  claim @after.size == @study.neighborhoods.size
  claim keeps_cap(@before, @after, @cap)
  claim burden(@study, @after) <= burden(@study, @before)

// The exposure is passed in only because it's slow to work out again.
pub fn approve(
  study: read Study,
  exposure: Exposure,
  cap: Cap,
  take allocation: Allocation,
  take by_exit: List<Allocation> = [],
  min_move: MinMove? = none,
) -> Plan {
  from study
  proved require facing_runways_share_strips(study.runways)
  proved require Exposure.of_neighborhoods(study) returns _
  proved require identical(exposure, Exposure.of_neighborhoods(study))
  claim if succeeds { result.allocation == old allocation and result.cap == cap }
  claim if succeeds {
    result.by_exit == old by_exit and result.min_move == min_move
  }

  claim if succeeds { identical(result.study, study) }

  // Nothing is refused that keeps the rules.
  claim if keeps_flights(study, study.today, old allocation)
      and keeps_exits(study, old allocation, old by_exit)
      and keeps_tailwinds(study, old allocation)
      and keeps_bans(study, old allocation)
      and keeps_min_move(study, old allocation, old by_exit, min_move)
      and keeps_capacities(study, old allocation)
      and keeps_cap(exposure.levels(study.today), exposure.levels(old allocation), cap)
      and burden(study, exposure.levels(old allocation))
        <= burden(study, exposure.levels(study.today)) {
    succeeds
  }

  if not has_same_flights(study, study.today, allocation) { fail Breach.flights_changed }
  if not has_same_exits(study, allocation, by_exit) { fail Breach.exits_changed }
  if tailwind_breach(study, allocation) is some(breach) { fail breach }
  if breaks_a_ban(study, allocation) { fail Breach.banned }
  if min_move is some(least) and has_small_change(study, allocation, by_exit, least) {
    fail Breach.small_change
  }

  if capacity_breach(study, allocation) is some(breach) { fail breach }
  before = exposure.levels(study.today)
  after = exposure.levels(allocation)
  if cap_breach(before, after, cap) is some(breach) { fail breach }
  if not (burden(study, after) <= burden(study, before)) { fail Breach.more_annoyed }
  proof totals_limit_exits(study, allocation, by_exit)
  proof strips_limit_runways(study, allocation)
  proof strips_limit_facing_pairs(study, allocation)
  Plan { study, cap, min_move, allocation, by_exit, before, after }
}
