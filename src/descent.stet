// Improves a draft one move at a time, without ever going over the cap.
import ./draft { Draft, Move, Problem, Shift }
import ./sweep { Guide, sweep }

// A smaller gain than this may be only rounding.
pub fn is_better(burden: F64, other: F64) -> Bool { burden < other * (1.0 - 1e-12) }

// A descent nearly always settles well before this. It stops a long crawl between two caps.
const max_sweeps = 30

// Makes moves that lower the burden, until there are none.
pub fn descend(problem: Problem, edit draft: Draft) {
  for _ in 0..max_sweeps {
    if not sweep(problem, TrueBurden {}, edit draft) { return }
  }
}

type TrueBurden {}

TrueBurden is Guide {
  fn gradient(self, problem: Problem, draft: Draft) -> List<F64> {
    problem.gradient(draft.energies, 0.01)
  }

  fn is_worth_trying(self, _price: F64) -> Bool { true }

  fn flights_to_move(self, problem: Problem, draft: Draft, effect: [F64], most: Int) -> Int {
    allowed = draft.most_within_cap(problem, effect, most)
    if allowed == 0 { return 0 }
    best_count(allowed, count => problem.burden_after(draft.energies, effect, count))
  }

  fn best_of(self, problem: Problem, draft: Draft, effect: [F64], counts: [Int]) -> Int {
    allowed = counts.filter(count => draft.most_within_cap(problem, effect, count) == count)
    cheapest(allowed, count => problem.burden_after(draft.energies, effect, count))
  }
}

// Returns the count that costs least, or 0 if none is better than that.
pub fn cheapest(counts: [Int], cost_of: fn(Int) -> F64) -> Int {
  (count, cost) =
    counts.map(count => (count, cost_of(count))).min_by(((_, cost)) => cost) else return 0
  if is_better(cost, cost_of(0)) { count } else { 0 }
}

// Doubles the count for as long as the cost doesn't rise. It also tries `most`, since levels are
// logarithmic, and moving all the flights can pay when moving a few doesn't.
fn best_count(most: Int, cost_of: fn(Int) -> F64) -> Int {
  start = cost_of(0)
  var best = 0, lowest = start, count = 1
  while count < most {
    cost = cost_of(count)
    if cost > lowest { break }
    if cost < lowest { (best, lowest) = (count, cost) }
    count *= 2
  }

  cost_of_most = cost_of(most)
  if cost_of_most < lowest { (best, lowest) = (most, cost_of_most) }
  if is_better(lowest, start) { best } else { 0 }
}

// Flights that are put back can make room for a gain, and a gain can let more be put back. This
// nearly always ends after a round or two.
const max_rounds = 8

// Two groups of a billion flights could take turns for hours, a flight at a time. With `max_turns`,
// this allows about 100,000 turns, which is enough for a busy track's flights in a year.
const max_passes = 100

// Makes a draft final. Afterward, no flight can go back to today's track for free, unless the
// passes ran out.
pub fn settle(problem: Problem, edit draft: Draft) {
  var passes_left = max_passes
  _ = put_back(problem, edit draft, edit passes_left)
  for _ in 0..max_rounds {
    descend(problem, edit draft)
    if not put_back(problem, edit draft, edit passes_left) { return }
  }
}

// The energies are recounted after this many turns, before their rounding errors can add up.
const max_turns = 1000

// Returns flights to today's tracks wherever that annoys nobody more, and says whether there were
// any. Where the annoyance curve is flat, a search can move them to no purpose, and some
// neighborhood would lose for nothing.
fn put_back(problem: Problem, edit draft: Draft, edit passes_left: Int) -> Bool {
  var has_moved = false
  while passes_left > 0 {
    draft.recount(problem)
    draft.reshare(problem)
    var moves = ways_back(problem, draft)
    moves.retain(move => move_if_free(problem, edit draft, move))
    if moves.is_empty() { break }
    has_moved = true
    passes_left -= 1

    // Groups can take many turns at making room for each other, so those that moved go first.
    for _ in 0..max_turns {
      moves.retain(move => move_if_free(problem, edit draft, move))
    }
  }

  has_moved
}

// Returns the moves that would bring the draft closer to today's traffic.
fn ways_back(problem: Problem, draft: Draft) -> List<Move> {
  var moves = List<Move>()
  for period, by_aircraft in problem.allowed_tracks {
    for aircraft, tracks in by_aircraft {
      for from in tracks {
        for to in draft.targets(problem, period, aircraft, from) {
          shift = Shift { aircraft, from, to }
          if draft.misplaced(problem, period, shift) > 0 {
            moves.push(Move { period, shifts: [shift] })
          }
        }
      }
    }
  }

  moves
}

// Makes one of the ways back, as far as it doesn't add to the burden. Returns whether that's at
// all.
fn move_if_free(problem: Problem, edit draft: Draft, move: Move) -> Bool {
  effect = problem.effect_of(move)
  most =
    min(draft.misplaced(problem, move.period, move.shifts[0]), draft.most_flights(problem, move))
  allowed = draft.most_within_cap(problem, effect, most)
  burden = problem.burden(draft.energies)
  var free = 0, too_many = allowed + 1, count = allowed
  while count > free {
    if problem.burden_after(draft.energies, effect, count) <= burden {
      free = count
    } else {
      too_many = count
    }

    count = (free + too_many) / 2
  }

  // The burden can rise on the way back and fall again, so fewer flights may not be free.
  flights = draft.rounded_down(problem, move, free, :back)
  if flights < free and problem.burden_after(draft.energies, effect, flights) > burden {
    return false
  }

  draft.apply(problem, move, effect, flights, way: :back)
}
