// Improves a draft one move at a time, without ever going over the cap.
import ./draft { Draft, Move, Problem, Shift }
import ./sweep { Guide, sweep }

// A smaller gain than this may be only rounding.
pub fn is_better(burden: F64, other: F64) -> Bool { burden < other * (1.0 - 1e-12) }

// A descent nearly always settles well before this. It stops a long crawl between two caps.
const max_sweeps = 30

// Makes moves that lower the burden, until there are none.
pub fn descend(problem: Problem, edit draft: Draft) {
  for _ in 0..max_sweeps {
    if not sweep(problem, TrueBurden {}, edit draft) { return }
  }
}

type TrueBurden {}

TrueBurden is Guide {
  fn gradient(self, problem: Problem, draft: Draft) -> List<F64> {
    problem.gradient(draft.energies, 0.01)
  }

  fn is_worth_trying(self, _price: F64) -> Bool { true }

  fn flights_to_move(self, problem: Problem, draft: Draft, effect: [F64], most: Int) -> Int {
    allowed = draft.most_within_cap(problem, effect, most)
    if allowed == 0 { return 0 }
    best_count(allowed, count => problem.burden_after(draft.energies, effect, count))
  }
}

// Doubles the count for as long as the cost doesn't rise. It also tries `most`, since levels are
// logarithmic, and moving all the flights can pay when moving a few doesn't.
fn best_count(most: Int, cost_of: fn(Int) -> F64) -> Int {
  start = cost_of(0)
  var best = 0, lowest = start, count = 1
  while count < most {
    cost = cost_of(count)
    if cost > lowest { break }
    if cost < lowest { (best, lowest) = (count, cost) }
    count *= 2
  }

  cost_of_most = cost_of(most)
  if cost_of_most < lowest { (best, lowest) = (most, cost_of_most) }
  if is_better(lowest, start) { best } else { 0 }
}

// Returns flights to today's tracks wherever that annoys nobody more. Where the annoyance curve is
// flat, a search can move them to no purpose, and some neighborhood would lose for nothing.
pub fn put_back(problem: Problem, edit draft: Draft) {
  for period, open_tracks in problem.open_tracks {
    for aircraft, today in problem.study.today[period] {
      for from in open_tracks {
        for to in open_tracks {
          flights = draft.allocation[period][aircraft]
          misplaced = min(flights[from] - today[from], today[to] - flights[to])
          if misplaced <= 0 { continue }
          move = Move { period, shifts: [Shift { aircraft, from, to }] }
          move_if_free(problem, edit draft, move, misplaced)
        }
      }
    }
  }
}

// Makes the move with up to `most` flights, as far as it doesn't add to the burden.
fn move_if_free(problem: Problem, edit draft: Draft, move: Move, most: Int) {
  effect = problem.effect_of(move)
  allowed = draft.most_within_cap(problem, effect, min(most, draft.most_flights(problem, move)))
  burden = problem.burden(draft.energies)
  var free = 0, too_many = allowed + 1, count = allowed
  while count > free {
    if problem.burden_after(draft.energies, effect, count) <= burden {
      free = count
    } else {
      too_many = count
    }

    count = (free + too_many) / 2
  }

  draft.apply(problem, move, effect, free)
}
