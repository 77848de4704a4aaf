// Searches with a soft form of the cap.
//
// A descent stops as soon as each single move would push some neighborhood over its cap, though two
// moves together might not. With tolls a neighborhood may go over for a while, at a cost that keeps
// growing until it comes back. This is the augmented Lagrangian method. The burden is replaced by a
// price on each neighborhood's energy, which follows the true gradient slowly, so that the tolls
// have a steady, convex problem to settle on.
import ./descent { cheapest }
import ./draft { Draft, Problem }
import ./sweep { Guide, sweep }

// These were tuned against a linear-programming solution of made-up airports.
const settling_rounds = 150
const first_stiffness = 0.2  // as a part of the burden with everyone at the cap
const stiffening = 1.025
const price_following = 0.05

// After it has settled, the search aims lower and lower wherever it's still over the cap.
const tightening_rounds = 60
const first_margin = 1e-6
const margin_growth = 1.25
const late_stiffening = 1.1

// Returns the best draft within the cap that it passes, if it passes any. The search begins with
// these prices, and with gradients over this span, which shrinks to almost nothing.
pub fn relax(problem: Problem, take draft: Draft, prices: [F64], span_db: F64) -> Draft? {
  scale = problem.burden(problem.limits)
  if scale == 0.0 { return none }
  var best: Draft? = none, lowest = F64.infinity(), was_idle = false
  var tolls = Tolls(problem, prices, first_stiffness * scale)
  for round in 0..settling_rounds + tightening_rounds {
    // With a minimum move, the tolls can take many rounds to shift anything, and a sweep is slower.
    rests = problem.min_move > 1 and was_idle
    was_idle = not rests and not sweep(problem, tolls, edit draft)
    draft.recount(problem)
    if draft.keeps_cap(problem) {
      burden = problem.burden(draft.energies)
      if burden < lowest { (best, lowest) = (draft, burden) }
      if round >= settling_rounds { break }
    }

    if round < settling_rounds {
      span = span_db * (1.0 - F64(round) / F64(settling_rounds)) + 0.01
      tolls.follow(problem.gradient(draft.energies, span))
      tolls.adjust(draft.energies, stiffening)
    } else {
      tolls.aim_lower(draft.energies, first_margin * margin_growth.powi(round - settling_rounds))
      tolls.adjust(draft.energies, late_stiffening)
    }
  }

  best
}

// What one neighborhood charges. Its fill is its energy as a part of its limit.
data Toll {
  price: F64,       // for a unit of energy, in place of the burden
  per_limit: F64,   // 1 / the limit
  aim: F64 = 1.0,   // the fill to stay within
  rate: F64 = 0.0,  // for a unit of fill, right at the aim
}

// The stiffness is how fast a rate grows with the fill.
type Tolls { by_neighborhood: List<Toll>, stiffness: F64 }

fn Tolls.new(problem: Problem, prices: [F64], stiffness: F64) -> Tolls {
  by_neighborhood =
    List.filled_by(prices.size, i => Toll { price: prices[i], per_limit: 1.0 / problem.limits[i] })
  Tolls { by_neighborhood, stiffness }
}

fn Toll.rate_at(self, energy: F64, stiffness: F64) -> F64 {
  rate = @rate + stiffness * (energy * @per_limit - @aim)
  if rate > 0.0 { rate } else { 0.0 }
}

fn Tolls.follow(edit self, gradient: [F64]) {
  for i, edit toll in @by_neighborhood {
    toll.price += price_following * (gradient[i] - toll.price)
  }
}

// Raises the rates where the aim is exceeded, and lowers them elsewhere.
fn Tolls.adjust(edit self, energies: [F64], growth: F64) {
  for i, edit toll in @by_neighborhood { toll.rate = toll.rate_at(energies[i], @stiffness) }
  @stiffness *= growth
}

// Without this, neighborhoods would keep taking turns to be a flight or so over.
fn Tolls.aim_lower(edit self, energies: [F64], margin: F64) {
  for i, edit toll in @by_neighborhood {
    if energies[i] * toll.per_limit > 1.0 { toll.aim -= margin }
  }
}

// Returns the cost's first and second derivatives, once `flights` flights have had the effect.
fn Tolls.derivatives(self, energies: [F64], effect: [F64], flights: F64) -> (F64, F64) {
  var slope = 0.0, curvature = 0.0
  for i, toll in @by_neighborhood {
    fill = effect[i] * toll.per_limit
    rate = toll.rate_at(energies[i] + flights * effect[i], @stiffness)
    slope += toll.price * effect[i] + rate * fill
    curvature += if rate > 0.0 { fill * fill } else { 0.0 }
  }

  (slope, curvature * @stiffness)
}

// Returns the cost, once `flights` flights have had the effect.
fn Tolls.cost(self, energies: [F64], effect: [F64], flights: F64) -> F64 {
  var priced = 0.0, squares = 0.0
  for i, toll in @by_neighborhood {
    energy = energies[i] + flights * effect[i]
    rate = toll.rate_at(energy, @stiffness)
    priced += toll.price * energy
    squares += rate * rate
  }

  priced + squares / (2.0 * @stiffness)
}

const max_newton_steps = 20

Tolls is Guide {
  fn gradient(self, _problem: Problem, draft: Draft) -> List<F64> {
    List.filled_by(draft.energies.size, i => {
      toll = @by_neighborhood[i]
      toll.price + toll.rate_at(draft.energies[i], @stiffness) * toll.per_limit
    })
  }

  // The cost is convex, so a move that starts uphill never pays.
  fn is_worth_trying(self, price: F64) -> Bool { price < 0.0 }

  // Finds where the slope is 0, by Newton's method, or by halving where that would overshoot.
  fn flights_to_move(self, _problem: Problem, draft: Draft, effect: [F64], most: Int) -> Int {
    var flights = 0.0, low = 0.0, high = F64.infinity()
    for _ in 0..max_newton_steps {
      (slope, curvature) = @derivatives(draft.energies, effect, flights)
      if slope < 0.0 { low = flights } else { high = flights }
      if high < 0.5 or low == F64(most) { break }
      guess = flights - slope / curvature
      next = min(if low < guess < high { guess } else { (low + high) / 2.0 }, F64(most))
      step = (next - flights).abs()
      flights = next
      if step < 0.5 and flights < 0.5 or step < 0.05 * flights { break }
    }

    flights.round().to_int() else panic("it's from 0 to `most`")
  }

  fn best_of(self, _problem: Problem, draft: Draft, effect: [F64], counts: [Int]) -> Int {
    cheapest(counts, count => @cost(draft.energies, effect, F64(count)))
  }
}
