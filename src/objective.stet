// What the search tries to lower, as a function of the neighborhoods' energies.
import ./annoyance { Annoyance }
import ./draft { Problem }
import ./flight { decibels_of }

pub type Objective { annoyance: Annoyance, populations: List<F64> }

pub fn Objective.new(problem: Problem) -> Objective {
  Objective {
    annoyance: problem.study.annoyance,
    populations: problem.study.neighborhoods.map(neighborhood => F64(neighborhood.population)),
  }
}

// When a neighborhood's loudest flights leave, rounding can take its running total below zero.
fn level_of(energy: F64) -> F64 { decibels_of(max(energy, F64.smallest_normal())) }

// Returns the cost after `flights` flights have had the effect.
pub fn Objective.cost(self, energies: [F64], effect: [F64], flights: Int) -> F64 {
  var cost = 0.0
  for i, population in @populations {
    energy = energies[i] + F64(flights) * effect[i]
    cost += population * @annoyance.share_at(level_of(energy))
  }

  cost
}

const db_per_relative_change = 4.342944819032518  // 10 / ln 10

// Returns what a little more energy would cost in each neighborhood, per unit.
pub fn Objective.gradient(self, energies: [F64]) -> List<F64> {
  List.filled_by(energies.size, i => {
    if energies[i] <= 0.0 { return 0.0 }
    @populations[i] * @annoyance.slope_at(level_of(energies[i])) * db_per_relative_change
      / energies[i]
  })
}
