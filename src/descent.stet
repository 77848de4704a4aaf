// Improves a draft one move at a time.
import math
import ./draft { Draft, Move, Problem, Shift }
import ./objective { Objective }

// A gain of less than this part of the cost may be only rounding.
const least_gain = 1e-12

// A sweep nearly always settles well before this. It stops a long crawl between two caps.
const max_sweeps = 30

// Makes moves that lower the cost and keep the cap, until there are none.
pub fn descend(problem: Problem, objective: Objective, edit draft: Draft) {
  for _ in 0..max_sweeps {
    if not sweep(problem, objective, edit draft) { return }
  }
}

// Tries to move each group of flights to each other open track, and returns whether any moved.
fn sweep(problem: Problem, objective: Objective, edit draft: Draft) -> Bool {
  draft.recount(problem)
  fleet_size = problem.study.fleet.size
  var gradient = objective.gradient(draft.energies)
  var prices = List.filled_by(fleet_size, aircraft => track_prices(problem, gradient, aircraft))
  var has_moved = false
  for period, open_tracks in problem.open_tracks {
    for aircraft in 0..fleet_size {
      for from in open_tracks {
        if draft.allocation[period][aircraft][from] == 0 { continue }
        prices[aircraft] = track_prices(problem, gradient, aircraft)
        for to in open_tracks.sorted_by(track => prices[aircraft][track]) {
          if to == from { continue }
          move =
            with_room(problem, draft, prices, period, Shift { aircraft, from, to }) else continue
          if try_move(problem, objective, edit draft, move) {
            gradient = objective.gradient(draft.energies)
            has_moved = true
          }

          if draft.allocation[period][aircraft][from] == 0 { break }
        }
      }
    }
  }

  has_moved
}

// Estimates what one more flight of this type would cost on each track, before the period's weight.
fn track_prices(problem: Problem, gradient: [F64], aircraft: Size) -> List<F64> {
  List.filled_by(
    problem.study.tracks.size,
    track => math.dot(gradient, problem.exposure.footprint(aircraft, track)),
  )
}

// Returns the shift as a move. If its strip is full, the flights that are cheapest to move leave.
fn with_room(
  problem: Problem,
  draft: Draft,
  prices: [List<F64>],
  period: Size,
  shift: Shift,
) -> Move? {
  study = problem.study
  (vacated, wanted) = (study.strip_of(shift.from), study.strip_of(shift.to))
  if wanted == vacated or draft.room[period][wanted] > 0 { return Move { period, shifts: [shift] } }

  exits = problem.open_tracks[period].filter(track => {
    study.strip_of(track) == vacated or draft.room[period][study.strip_of(track)] > 0
  })

  var cheapest: Shift? = none, lowest_price = F64.infinity()
  for aircraft, by_track in draft.allocation[period] {
    for from, flights in by_track {
      if flights == 0 or study.strip_of(from) != wanted { continue }
      for to in exits {
        other = Shift { aircraft, from, to }
        price = prices[aircraft][to] - prices[aircraft][from]
        if price < lowest_price and not other.undoes(shift) {
          (cheapest, lowest_price) = (other, price)
        }
      }
    }
  }

  Move { period, shifts: [shift, try cheapest] }
}

// Makes the move with the best number of flights that it finds, and returns false if that's none.
fn try_move(problem: Problem, objective: Objective, edit draft: Draft, move: Move) -> Bool {
  effect = problem.effect_of(move)
  most = draft.most_within_cap(problem, effect, draft.most_flights(problem, move))
  if most == 0 { return false }
  flights = best_count(most, count => objective.cost(draft.energies, effect, count))
  if flights > 0 { draft.apply(problem, move, effect, flights) }
  flights > 0
}

// Doubles the count for as long as the cost doesn't rise. It also tries `most`, since levels are
// logarithmic, and moving all the flights can pay when moving a few doesn't.
fn best_count(most: Int, cost_of: fn(Int) -> F64) -> Int {
  start = cost_of(0)
  var best = 0, lowest = start, count = 1
  while count < most {
    cost = cost_of(count)
    if cost > lowest { break }
    if cost < lowest { (best, lowest) = (count, cost) }
    count *= 2
  }

  cost_of_most = cost_of(most)
  if cost_of_most < lowest { (best, lowest) = (most, cost_of_most) }
  if lowest < start * (1.0 - least_gain) { best } else { 0 }
}
