// An allocation that the search is working on, and the moves that change it. Every move keeps the
// flight counts, the exits, the bans, the tailwind limits and the minimum move. It keeps the
// capacities too, if it takes no more than `most_flights`. The cap is left to the caller.
//
// An exit makes no difference to the noise, so a move only says which tracks gain and lose flights.
// The draft works out which exits' flights have to move for that, however many there are.
import ./counts { Counts }
import ./exposure { Exposure }
import ./flight { decibels_of, energy_of }
import ./plan { Cap, MinMove, cap_db, strip_load }
import ./sharing { Sharing, Way }
import ./study { Allocation, Study }

// What stays the same throughout a search.
pub data Problem {
  study: read Study,
  exposure: read Exposure,
  open_tracks: List<List<Size>>,           // by period
  allowed_tracks: List<List<List<Size>>>,  // those that aren't banned, by period and aircraft type
  limits: List<F64>,                       // the most energy that each neighborhood may get
  min_move: MinMove = 1,
}

// This is less than the rounding that a Plan allows, so that what fits here is always approved.
const rounding_db = 5e-10

pub fn Problem.new(study: read Study, exposure: read Exposure, cap: Cap) -> Problem {
  tracks = List.filled_by(study.tracks.size, track => Size(track))
  open_tracks = List.filled_by(
    study.periods.size,
    period => tracks.filter(track => study.is_track_open(period, track)),
  )
  allowed_tracks = List.filled_by(study.periods.size, period => {
    List.filled_by(study.fleet.size, aircraft => {
      open_tracks[period].filter(track => not study.is_banned(period, aircraft, track))
    })
  })

  factor = energy_of(cap_db(cap) + rounding_db)
  limits = exposure.energies(study.today).map(energy => energy * factor)
  Problem { study, exposure, open_tracks, allowed_tracks, limits }
}

// Returns how many of a neighborhood's people would be annoyed by this energy. When its loudest
// flights leave, rounding can take a running total below zero.
fn Problem.annoyed(self, neighborhood: Size, energy: F64) -> F64 {
  level = decibels_of(max(energy, F64.smallest_normal()))
  F64(@study.neighborhoods[neighborhood].population) * @study.annoyance.share_at(level)
}

pub fn Problem.burden(self, energies: [F64]) -> F64 { @burden_after(energies, energies, 0) }

// Returns the burden after `flights` flights have had the effect.
pub fn Problem.burden_after(self, energies: [F64], effect: [F64], flights: Int) -> F64 {
  var people = 0.0
  for i, energy in energies { people += @annoyed(i, energy + F64(flights) * effect[i]) }
  people
}

// Returns what a unit of energy adds to the burden in each neighborhood, on average over `span_db`
// either side of its level. A wide span can see a step in the annoyance curve from a distance.
pub fn Problem.gradient(self, energies: [F64], span_db: F64) -> List<F64> {
  factor = energy_of(span_db)
  List.filled_by(energies.size, i => {
    (low, high) = (energies[i] / factor, energies[i] * factor)
    if high > low { (@annoyed(i, high) - @annoyed(i, low)) / (high - low) } else { 0.0 }
  })
}

// Takes flights of one type from one track to another.
pub data Shift { aircraft: Size, from: Size, to: Size }

pub fn Shift.undoes(self, other: Shift) -> Bool {
  @aircraft == other.aircraft and @from == other.to and @to == other.from
}

// Shifts that are made together in one period, each with the same number of flights. Each later
// shift makes room on a full strip for the one before.
pub data Move { period: Size, shifts: List<Shift> }

pub type Draft {
  pub readonly allocation: Allocation,
  pub readonly room: List<List<Int>>,  // by period and strip
  pub readonly energies: List<F64>,  // by neighborhood
  sharings: List<List<Sharing>>,  // by period and aircraft type, if there are exits or a minimum
}

pub fn Draft.new(problem: Problem, take allocation: Allocation) -> Draft {
  study = problem.study
  room = List.filled_by(study.periods.size, period => List.filled_by(study.strips.size, strip => {
    study.strips[strip].capacity(study.periods[period])
      - strip_load(study, allocation[period], strip)
  }))

  sharings = problem.share_among_exits(allocation)
  Draft { energies: problem.exposure.energies(allocation), room, allocation, sharings }
}

fn Problem.share_among_exits(self, allocation: Allocation) -> List<List<Sharing>> {
  exits = @study.exits
  if exits.is_empty() and @min_move == 1 { return [] }
  List.filled_by(allocation.size, period => List.filled_by(@study.fleet.size, aircraft => {
    allowed = @allowed_tracks[period][aircraft]
    places = allocation[period][aircraft]
    if exits.is_empty() {
      return Sharing([@study.today[period][aircraft]], [allowed], places, @min_move)
    }

    Sharing(
      exits.map(exit => exit.today[period][aircraft]),
      exits.map(exit => exit.tracks.filter(track => allowed.has(track))),
      places,
      @min_move,
    )
  }))
}

// Shares the same places among the exits again, so that no flights have just traded places. With a
// minimum move, none ever do.
pub fn Draft.reshare(edit self, problem: Problem) {
  if problem.min_move == 1 { @sharings = problem.share_among_exits(@allocation) }
}

// Returns each exit's part of the allocation.
pub fn Draft.by_exit(self, problem: Problem) -> List<Allocation> {
  List.filled_by(problem.study.exits.size, exit => {
    @sharings.map(by_aircraft => by_aircraft.map(sharing => sharing.shares[exit]))
  })
}

// Returns the tracks that a shift from this one could go to, if their strips had room.
pub fn Draft.targets(self, problem: Problem, period: Size, aircraft: Size, from: Size) -> [Size] {
  if @sharings.is_empty() { return problem.allowed_tracks[period][aircraft] }
  @sharings[period][aircraft].targets[from]
}

// Returns how many flights the shift can take back to the tracks that they have today.
pub fn Draft.misplaced(self, problem: Problem, period: Size, shift: Shift) -> Int {
  Shift { aircraft, from, to } = shift
  (flights, today) = (@allocation[period][aircraft], problem.study.today[period][aircraft])
  if @sharings.is_empty() {
    return min(flights[from] - today[from], today[to] - flights[to])
  }

  if from == to { return 0 }
  @sharings[period][aircraft].most_places(:back, [(from, to)], flights[from])
}

// Drops the rounding errors that moves have left in the energies.
pub fn Draft.recount(edit self, problem: Problem) {
  @energies = problem.exposure.energies(@allocation)
}

pub fn Draft.keeps_cap(self, problem: Problem) -> Bool {
  every i, energy in @energies { energy <= problem.limits[i] }
}

// Returns how many flights the move can take, given the flights that there are, their exits, the
// bans and the strips' room. With a minimum move, it's only a bound on the move's `counts`.
pub fn Draft.most_flights(self, problem: Problem, move: Move) -> Int {
  study = problem.study
  var most = Int.max_value()
  for shift in move.shifts {
    if not @targets(problem, move.period, shift.aircraft, shift.from).has(shift.to) { return 0 }
    most = min(most, @allocation[move.period][shift.aircraft][shift.from])
    strip = study.strip_of(shift.to)
    gain = problem.gain_of(move, strip)
    if gain > 0 { most = min(most, @room[move.period][strip] / gain) }
  }

  if @sharings.is_empty() or problem.min_move > 1 { return most }
  for aircraft, shifts in move.shifts.group_by(shift => shift.aircraft) {
    pairs = shifts.map(shift => (shift.from, shift.to))
    most = @sharings[move.period][aircraft].most_places(:anywhere, pairs, most)
  }

  most
}

// Returns how many departures the strip gains for each flight that the move takes.
pub fn Problem.gain_of(self, move: Move, strip: Size) -> Int {
  move.shifts.count(shift => @study.strip_of(shift.to) == strip)
    - move.shifts.count(shift => @study.strip_of(shift.from) == strip)
}

// With a minimum move, returns the numbers of flights that fit, and that suit each of the shifts.
pub fn Draft.counts(self, problem: Problem, move: Move, way: Way = :anywhere) -> Counts {
  var counts = Counts.up_to(@most_flights(problem, move))
  for shift in move.shifts {
    if not counts.is_empty() {
      counts = counts.intersection(@counts_for(move.period, shift, way))
    }
  }

  counts
}

// With a minimum move, returns the numbers of flights that the shift could take, if there were
// room.
pub fn Draft.counts_for(self, period: Size, shift: Shift, way: Way = :anywhere) -> Counts {
  @sharings[period][shift.aircraft].counts(way, shift.from, shift.to)
}

fn Draft.can_send(self, move: Move, flights: Int, way: Way) -> Bool {
  move.shifts.group_by(shift => shift.aircraft).all((aircraft, shifts) => {
    pairs = shifts.map(shift => (shift.from, shift.to))
    @sharings[move.period][aircraft].can_send(way, pairs, flights)
  })
}

// Returns the most flights, up to a number that fits, that the minimum move lets the move take.
pub fn Draft.rounded_down(
  self,
  problem: Problem,
  move: Move,
  flights: Int,
  way: Way = :anywhere,
) -> Int {
  if problem.min_move == 1 { flights } else { @counts(problem, move, way).at_most(flights) }
}

// Returns the energy that each neighborhood gains for each flight that the move takes.
pub fn Problem.effect_of(self, move: Move) -> List<F64> {
  weight = @exposure.weight(move.period)
  var effect = List.filled(@limits.size, 0.0)
  for shift in move.shifts {
    from = @exposure.footprint(shift.aircraft, shift.from)
    to = @exposure.footprint(shift.aircraft, shift.to)
    for i, edit gain in effect { gain += weight * (to[i] - from[i]) }
  }

  effect
}

// Returns how many flights, up to `most`, can have this effect before a neighborhood hits its cap.
pub fn Draft.most_within_cap(self, problem: Problem, effect: [F64], most: Int) -> Int {
  var flights = F64(most)
  for i, gain in effect {
    spare = problem.limits[i] - @energies[i]
    if gain > 0.0 and gain * flights > spare {
      flights = (spare / gain).floor()
      if flights < 1.0 { return 0 }
    }
  }

  flights.to_int() else panic("it's a whole number from 0 to `most`")
}

// `effect` is the move's, from `effect_of`. Returns whether any flights moved. With a minimum move,
// even one of its `counts` can make flights trade places, or two shifts need the same ones. Then
// none do.
pub fn Draft.apply(
  edit self,
  problem: Problem,
  move: Move,
  effect: [F64],
  flights: Int,
  way: Way = :anywhere,
) -> Bool {
  if flights == 0 { return false }

  // A move mustn't stop halfway. One shift can't, and asking first would double the work.
  if problem.min_move > 1 and move.shifts.size > 1 and not @can_send(move, flights, way) {
    return false
  }

  for shift in move.shifts {
    if not @sharings.is_empty()
        and not @sharings[move.period][shift.aircraft].send(way, shift.from, shift.to, flights) {
      return false
    }

    transfer(edit @allocation[move.period][shift.aircraft], shift.from, shift.to, flights)
    edit room = @room[move.period]
    transfer(
      edit room,
      problem.study.strip_of(shift.to),
      problem.study.strip_of(shift.from),
      flights,
    )
  }

  for i, edit energy in @energies { energy += F64(flights) * effect[i] }
  true
}

fn transfer(edit counts: List<Int>, from: Size, to: Size, amount: Int) {
  claim counts.size == old counts.size and counts.sum() == (old counts).sum()

  counts[from] -= amount
  counts[to] += amount
}
