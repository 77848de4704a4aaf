// Looks near a draft, by moving single flights at random, or groups if there's a minimum move.
//
// Where flights are few, a better allocation can be several flights away, with each one between
// over the cap. The tolls miss it, since they treat flights as if they could be divided.
//
// Groups may overfill a strip on the way, too. That's how two of different sizes change places,
// where there's no room for either to go first.
import random
import ./descent { is_better }
import ./draft { Draft, Move, Problem, Shift }

const single_steps = 1000
const group_steps = 400

// A step that adds this much to the cost is taken about one time in three.
const temperature = 0.2

// Returns the best draft within the limits that it passes, which may be the one that it starts
// from.
pub fn wander(problem: Problem, take best: Draft, edit rng: random.Rng) -> Draft {
  scale = problem.burden(best.energies)
  if scale == 0.0 { return best }
  var draft = copy best, lowest = scale, cost = 1.0
  for _ in 0..if problem.min_move > 1 { group_steps } else { single_steps } {
    (move, flights) = random_step(problem, draft, edit rng) else continue
    effect = problem.effect_of(move)
    burden = problem.burden_after(draft.energies, effect, flights)
    overflow = if problem.min_move > 1 {
      overflow_after(problem, draft, move, flights)
    } else {
      0.0
    }

    new_cost = burden / scale
      + excess_after(problem, draft.energies, effect, flights)
      + temperature * overflow
    if not rng.chance(((cost - new_cost) / temperature).exp()) { continue }
    if not draft.apply(problem, move, effect, flights) { continue }
    cost = new_cost
    if is_better(burden, lowest) and overflow == 0.0 and draft.keeps_cap(problem) {
      draft.recount(problem)
      burden_now = problem.burden(draft.energies)
      if burden_now < lowest and draft.keeps_cap(problem) { (best, lowest) = (draft, burden_now) }
    }
  }

  best
}

fn random_step(problem: Problem, draft: Draft, edit rng: random.Rng) -> (Move, Int)? {
  if problem.min_move > 1 { return random_group(problem, draft, edit rng) }
  (try random_move(problem, draft, edit rng), 1)
}

// Returns a move for one flight, if there's room for it. If its new strip is full, another flight
// comes back the other way.
fn random_move(problem: Problem, draft: Draft, edit rng: random.Rng) -> Move? {
  period = rng.below(problem.open_tracks.size)
  (tracks, fleet_size) = (problem.open_tracks[period], problem.study.fleet.size)
  (from, to) = (try rng.choice(tracks), try rng.choice(tracks))
  var move = Move { period, shifts: [Shift { aircraft: rng.below(fleet_size), from, to }] }
  if draft.most_flights(problem, move) == 0 {
    move.shifts.push(Shift { aircraft: rng.below(fleet_size), from: to, to: from })
  }

  if from != to and draft.most_flights(problem, move) > 0 { move } else { none }
}

// Returns one shift, whether or not there's room for it, and a number of flights that's just within
// what it may take.
fn random_group(problem: Problem, draft: Draft, edit rng: random.Rng) -> (Move, Int)? {
  period = rng.below(problem.open_tracks.size)
  aircraft = rng.below(problem.study.fleet.size)
  by_track = draft.allocation[period][aircraft]
  from = try rng.choice(problem.open_tracks[period].filter(track => by_track[track] > 0))
  to = try rng.choice(draft.targets(problem, period, aircraft, from).filter(track => track != from))
  shift = Shift { aircraft, from, to }
  (Move { period, shifts: [shift] }, try rng.choice(draft.counts_for(period, shift).ends()))
}

// Returns how far over their capacities the strips would be, in minimum moves.
fn overflow_after(problem: Problem, draft: Draft, move: Move, flights: Int) -> F64 {
  var overflow = 0
  for period, by_strip in draft.room {
    for strip, room in by_strip {
      gain = if period == move.period { problem.gain_of(move, strip) } else { 0 }
      overflow += max(gain * flights - room, 0)
    }
  }

  F64(overflow) / F64(problem.min_move)
}

// Returns how far over the cap the neighborhoods would be, as a sum of logarithms.
fn excess_after(problem: Problem, energies: [F64], effect: [F64], flights: Int) -> F64 {
  var excess = 0.0
  for i, limit in problem.limits {
    excess += max((energies[i] + F64(flights) * effect[i]) / limit, 1.0).ln()
  }

  excess
}
