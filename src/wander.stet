// Looks near a draft, by moving single flights at random.
//
// Where flights are few, a better allocation can be several flights away, with each one between
// over the cap. The tolls miss it, since they treat flights as if they could be divided.
import random
import ./descent { is_better }
import ./draft { Draft, Move, Problem, Shift }

const steps = 1000

// A step that adds this much to the cost is taken about one time in three.
const temperature = 0.2

// Returns the best draft within the cap that it passes, which may be the one that it starts from.
pub fn wander(problem: Problem, take best: Draft, edit rng: random.Rng) -> Draft {
  scale = problem.burden(best.energies)
  if scale == 0.0 { return best }
  var draft = copy best, lowest = scale, cost = 1.0
  for _ in 0..steps {
    move = random_move(problem, draft, edit rng) else continue
    flights = random_count(problem, draft, move, edit rng)
    effect = problem.effect_of(move)
    burden = problem.burden_after(draft.energies, effect, flights)
    new_cost = burden / scale + excess_after(problem, draft.energies, effect, flights)
    if not rng.chance(((cost - new_cost) / temperature).exp()) { continue }
    if problem.min_move > 1 and not draft.can_take(move, flights) { continue }
    draft.apply(problem, move, effect, flights)
    cost = new_cost
    if is_better(burden, lowest) and draft.keeps_cap(problem) {
      draft.recount(problem)
      burden_now = problem.burden(draft.energies)
      if burden_now < lowest and draft.keeps_cap(problem) { (best, lowest) = (draft, burden_now) }
    }
  }

  best
}

// Returns a move for one flight, if there's room for it. If its new strip is full, another flight
// comes back the other way.
fn random_move(problem: Problem, draft: Draft, edit rng: random.Rng) -> Move? {
  period = rng.below(problem.open_tracks.size)
  (tracks, fleet_size) = (problem.open_tracks[period], problem.study.fleet.size)
  (from, to) = (try rng.choice(tracks), try rng.choice(tracks))
  var move = Move { period, shifts: [Shift { aircraft: rng.below(fleet_size), from, to }] }
  if draft.most_flights(problem, move) == 0 {
    move.shifts.push(Shift { aircraft: rng.below(fleet_size), from: to, to: from })
  }

  if from != to and draft.most_flights(problem, move) > 0 { move } else { none }
}

fn random_count(problem: Problem, draft: Draft, move: Move, edit rng: random.Rng) -> Int {
  if problem.min_move == 1 { return 1 }
  rng.choice(draft.counts(problem, move).ends()) else panic("the move can take some flights")
}

// Returns how far over the cap the neighborhoods would be, as a sum of logarithms.
fn excess_after(problem: Problem, energies: [F64], effect: [F64], flights: Int) -> F64 {
  var excess = 0.0
  for i, limit in problem.limits {
    excess += max((energies[i] + F64(flights) * effect[i]) / limit, 1.0).ln()
  }

  excess
}
