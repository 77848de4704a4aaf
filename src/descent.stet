// Improves a draft one move at a time, without ever going over the cap.
import ./draft { Draft, Problem }
import ./sweep { Guide, sweep }

// A smaller gain than this may be only rounding.
pub fn is_better(burden: F64, other: F64) -> Bool { burden < other * (1.0 - 1e-12) }

// A descent nearly always settles well before this. It stops a long crawl between two caps.
const max_sweeps = 30

// Makes moves that lower the burden, until there are none.
pub fn descend(problem: Problem, edit draft: Draft) {
  for _ in 0..max_sweeps {
    if not sweep(problem, TrueBurden {}, edit draft) { return }
  }
}

type TrueBurden {}

TrueBurden is Guide {
  fn gradient(self, problem: Problem, draft: Draft) -> List<F64> {
    problem.gradient(draft.energies, 0.01)
  }

  fn is_worth_trying(self, _price: F64) -> Bool { true }

  fn flights_to_move(self, problem: Problem, draft: Draft, effect: [F64], most: Int) -> Int {
    allowed = draft.most_within_cap(problem, effect, most)
    if allowed == 0 { return 0 }
    best_count(allowed, count => problem.burden_after(draft.energies, effect, count))
  }
}

// Doubles the count for as long as the cost doesn't rise. It also tries `most`, since levels are
// logarithmic, and moving all the flights can pay when moving a few doesn't.
fn best_count(most: Int, cost_of: fn(Int) -> F64) -> Int {
  start = cost_of(0)
  var best = 0, lowest = start, count = 1
  while count < most {
    cost = cost_of(count)
    if cost > lowest { break }
    if cost < lowest { (best, lowest) = (count, cost) }
    count *= 2
  }

  cost_of_most = cost_of(most)
  if cost_of_most < lowest { (best, lowest) = (most, cost_of_most) }
  if is_better(lowest, start) { best } else { 0 }
}
