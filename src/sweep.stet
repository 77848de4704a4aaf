// One pass over a draft, which offers a guide every way to shift a group of flights.
import math
import ./draft { Draft, Move, Problem, Shift }

// Decides which moves are made.
pub trait Guide {
  // Returns what a little more energy would cost in each neighborhood, per unit.
  gradient(self, problem: Problem, draft: Draft) -> List<F64>

  // `price` is the gradient's estimate of what a move costs, and is negative for a gain.
  is_worth_trying(self, price: F64) -> Bool

  // Returns how many flights, from 0 to `most`, should have this effect.
  flights_to_move(self, problem: Problem, draft: Draft, effect: [F64], most: Int) -> Int

  // Returns whichever of these numbers of flights should have this effect, or 0 if none should.
  best_of(self, problem: Problem, draft: Draft, effect: [F64], counts: [Int]) -> Int
}

// What one more flight would cost, by aircraft type and track, before its period's weight.
pub type Prices = List<List<F64>>

// Returns whether any flights moved.
pub fn sweep<G: Guide>(problem: Problem, guide: G, edit draft: Draft) -> Bool {
  draft.recount(problem)
  fleet_size = problem.study.fleet.size
  var gradient = guide.gradient(problem, draft), has_moved = false
  for period, by_aircraft in problem.allowed_tracks {
    var prices = List.filled_by(fleet_size, aircraft => track_prices(problem, gradient, aircraft))
    for aircraft, tracks in by_aircraft {
      var is_priced = false
      for from in tracks {
        if draft.allocation[period][aircraft][from] == 0 { continue }
        if not is_priced { prices[aircraft] = track_prices(problem, gradient, aircraft) }
        var is_stale = false
        targets = draft.targets(problem, period, aircraft, from)
        for to in targets.sorted_by(track => prices[aircraft][track]) {
          shift = Shift { aircraft, from, to }
          if to != from and offer(problem, guide, prices, period, shift, edit draft) {
            is_stale = true
          }
        }

        is_priced = not is_stale
        if is_stale {
          (gradient, has_moved) = (guide.gradient(problem, draft), true)
        }
      }
    }
  }

  has_moved
}

fn track_prices(problem: Problem, gradient: [F64], aircraft: Size) -> List<F64> {
  List.filled_by(
    problem.study.tracks.size,
    track => math.dot(gradient, problem.exposure.footprint(aircraft, track)),
  )
}

fn price_of(move: Move, prices: Prices) -> F64 {
  move.shifts.sum(shift => prices[shift.aircraft][shift.to] - prices[shift.aircraft][shift.from])
}

const max_offers = 8

// Makes as much of the shift as the guide wants, and returns whether that's any. If a strip fills
// up or a group runs out, the rest is offered again with another way to make room.
fn offer<G: Guide>(
  problem: Problem,
  guide: G,
  prices: Prices,
  period: Size,
  shift: Shift,
  edit draft: Draft,
) -> Bool {
  var has_moved = false
  for _ in 0..max_offers {
    if draft.allocation[period][shift.aircraft][shift.from] == 0 { break }
    var move = made_to_fit(problem, draft, prices, period, shift, _ => true) else break
    if not guide.is_worth_trying(price_of(move, prices)) { break }

    // It's slow to ask which ways to make room suit a minimum move, and the cheapest often does.
    if problem.min_move > 1 and move.shifts.size > 1 and draft.counts(problem, move).is_empty() {
      counts = draft.counts_for(period, shift)
      if counts.is_empty() { break }
      move = made_to_fit(
        problem,
        draft,
        prices,
        period,
        shift,
        other => draft.counts_for(period, other).overlaps(counts),
      ) else break
      if not guide.is_worth_trying(price_of(move, prices)) { break }
    }

    (effect, most) = (problem.effect_of(move), draft.most_flights(problem, move))
    wanted = guide.flights_to_move(problem, draft, effect, most)
    if wanted == 0 { break }
    flights = if problem.min_move > 1 {
      rounded(problem, guide, draft, move, effect, wanted)
    } else {
      wanted
    }

    if not draft.apply(problem, move, effect, flights) { break }
    has_moved = true
    if wanted < most { break }
  }

  has_moved
}

// If the minimum move rules out the flights that the guide wants, it gets the nearest number below
// or above that, or none.
fn rounded<G: Guide>(
  problem: Problem,
  guide: G,
  draft: Draft,
  move: Move,
  effect: [F64],
  wanted: Int,
) -> Int {
  counts = draft.counts(problem, move)
  (below, above) = (counts.at_most(wanted), counts.at_least(wanted) else 0)
  if below == wanted { return wanted }
  guide.best_of(problem, draft, effect, [below, above].filter(count => count > 0))
}

// Returns the shift, with any others that have to make room for it.
inline fn made_to_fit(
  problem: Problem,
  draft: Draft,
  prices: Prices,
  period: Size,
  shift: Shift,
  suits: fn(Shift) -> Bool,
) -> Move? {
  with_room(problem, draft, prices, Move { period, shifts: [shift] }, suits)
    else with_room_further_off(problem, draft, prices, Move { period, shifts: [shift] }, suits)
}

const max_shifts = 3

// If the move's last shift lands on a full strip, adds the cheapest shifts that make room there.
fn with_room(
  problem: Problem,
  draft: Draft,
  prices: Prices,
  take move: Move,
  suits: fn(Shift) -> Bool,
) -> Move? {
  wanted = overfilled_strip(problem, draft, move) else return move
  if move.shifts.size == max_shifts { return none }
  cheapest_ways_off(problem, draft, prices, move, wanted, suits)
    .filter_map(next => {
      var longer = copy move
      longer.shifts.push(next)
      with_room(problem, draft, prices, longer, suits)
    })
    .min_by(longer => price_of(longer, prices))
}

// Exits and bans can leave no way to make room in `max_shifts`. Returns one of the shortest that
// there are. It visits each strip once, as comparing all the longer ways would take too long.
fn with_room_further_off(
  problem: Problem,
  draft: Draft,
  prices: Prices,
  move: Move,
  suits: fn(Shift) -> Bool,
) -> Move? {
  study = problem.study
  if study.strips.size <= max_shifts { return none }
  var queue: List<Move> = [move], reached = Set<Size>(), at = 0
  while queue.get(at) is some(shorter) {
    wanted = overfilled_strip(problem, draft, shorter) else return shorter
    if not reached.has(wanted) {
      reached.add(wanted)
      ways = cheapest_ways_off(problem, draft, prices, shorter, wanted, suits)
      queue.append(ways.map(next => Move { ..shorter, shifts: shorter.shifts + [next] }))
    }

    at += 1
  }

  none
}

// Returns the strip that the move's last shift lands on, if it has no room.
inline fn overfilled_strip(problem: Problem, draft: Draft, move: Move) -> Size? {
  vacated = problem.study.strip_of(move.shifts[0].from)
  wanted = problem.study.strip_of(move.shifts[move.shifts.size - 1].to)
  room = draft.room[move.period][wanted]
  if wanted == vacated or room >= problem.min_move { return none }

  // Fewer flights than the minimum can add to a change that's already large enough.
  if room > 0 and not draft.counts(problem, move).is_empty() { none } else { wanted }
}

// Returns the cheapest suitable shift from this strip to each other that the move hasn't landed on.
fn cheapest_ways_off(
  problem: Problem,
  draft: Draft,
  prices: Prices,
  move: Move,
  strip: Size,
  suits: fn(Shift) -> Bool,
) -> List<Shift> {
  study = problem.study
  var ways: List<(F64, Shift)?> = List.filled(study.strips.size, none)
  strips = List.filled_by(study.tracks.size, track => study.strip_of(track))
  on_strip = problem.open_tracks[move.period].filter(track => strips[track] == strip)
  for aircraft, by_track in draft.allocation[move.period] {
    own_prices = prices[aircraft]
    for from in on_strip {
      if by_track[from] == 0 { continue }
      for to in draft.targets(problem, move.period, aircraft, from) {
        price = own_prices[to] - own_prices[from]
        edit way = ways[strips[to]]
        if way is some((lowest, _)) and lowest <= price { continue }
        shift = Shift { aircraft, from, to }
        if not shift.undoes(move.shifts[0]) and suits(shift) { way = (price, shift) }
      }
    }
  }

  for shift in move.shifts { ways[study.strip_of(shift.to)] = none }
  ways.filter_map(way => (try way).1)
}
