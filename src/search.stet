// Finds the plan for a study.
import parallel
import random
import ./descent { descend, is_better, settle }
import ./draft { Draft, Move, Problem, Shift }
import ./exposure { Exposure }
import ./flight { decibels_of }
import ./plan { Cap, MinMove, Plan, approve, keeps_capacities, keeps_tailwinds }
import ./sheet { Mistake }
import ./study { Study, facing_runways_share_strips }
import ./tolls { relax }
import ./wander { wander }

pub type Tries = Int where 1 <= it <= 1_000_000

pub fn share_out(study: read Study, cap: Cap, tries: Tries, min_move: MinMove? = none) -> Plan {
  // The search starts from today's traffic, and falls back on it.
  proved require keeps_tailwinds(study, study.today), keeps_capacities(study, study.today)
  proved require facing_runways_share_strips(study.runways)
  claim if succeeds { identical(result.study, study) and result.cap == cap }
  claim if succeeds { result.min_move == min_move }

  exposure = Exposure.of_neighborhoods(study)
  check_footprints(study, exposure)
  problem = Problem { ..Problem(study, exposure, cap), min_move: min_move else 1 }
  draft = propose(problem, tries)
  approve(study, exposure, cap, draft.allocation, draft.by_exit(problem), min_move) catch breach {
    panic("the search broke a rule: {breach}")
  }
}

// A steep noise table can extrapolate to nonsense, far from its thrusts and distances.
fn check_footprints(study: Study, exposure: Exposure) {
  for type_number, aircraft in study.fleet {
    for track_number, track in study.tracks {
      for i, energy in exposure.footprint(type_number, track_number) {
        if -500.0 <= decibels_of(energy) <= 250.0 { continue }
        fail Mistake {
          message: "noise.csv: the table for \"{aircraft.name}\" extrapolates to an impossible "
            + "level in \"{study.neighborhoods[i].name}\", from track \"{track.name}\"",
        }
      }
    }
  }
}

// The burden has many local minima, so the search is tried again and again, in batches that run
// side by side. Each batch starts from the best draft so far. Its size is fixed, and each try has
// its own seed, so the answer is the same on any machine.
fn propose(problem: Problem, tries: Tries) -> Draft {
  today = Draft(problem, problem.study.today)
  var best = copy today
  for first in 0..tries by batch_size {
    drafts =
      parallel.filled_by(min(batch_size, tries - first), i => try_from(problem, best, first + i))
    for draft in take drafts {
      if is_better(problem.burden(draft.energies), problem.burden(best.energies)) { best = draft }
    }
  }

  settle(problem, edit best)
  best.recount(problem)
  best.reshare(problem)
  is_kinder = is_better(problem.burden(best.energies), problem.burden(today.energies))
  if is_kinder { best } else { today }
}

const batch_size = 4

// The first try follows the true gradient. The others begin with distorted prices, and every second
// one with scattered flights too, which leads them to other minima. One in each batch ends by
// wandering, and with a minimum move they all do.
fn try_from(problem: Problem, best: Draft, number: Int) -> Draft {
  var rng = random.stream(1, number), start = copy best
  if number % 2 == 1 { scatter(problem, edit start, edit rng) }
  span_db = if number == 0 { 1.0 } else { 0.5 + 9.5 * rng.float() }
  distortion = if number == 0 { 0.0 } else { 4.0 * rng.float() }
  var prices = problem.gradient(start.energies, span_db)
  for edit price in prices { price *= (distortion * (2.0 * rng.float() - 1.0)).exp() }

  // The tolls often undo a scattering, so some tries go without them if they can.
  skips_tolls = number % 4 == 3 and start.keeps_cap(problem)
  var draft = if skips_tolls { start } else { relax(problem, start, prices, span_db) else best }
  descend(problem, edit draft)
  draft.recount(problem)
  if number % 4 == 2 or problem.min_move > 1 { wander(problem, draft, edit rng) } else { draft }
}

// Sends groups of flights to random tracks, whatever the cap. Half the time, flights of a random
// type come back the other way, since a full strip has no room otherwise.
fn scatter(problem: Problem, edit draft: Draft, edit rng: random.Rng) {
  fleet_size = problem.study.fleet.size
  for period, by_aircraft in problem.allowed_tracks {
    for aircraft, tracks in by_aircraft {
      for from in tracks {
        targets = draft.targets(problem, period, aircraft, from)
        to = targets[rng.below(targets.size)]
        if to == from or draft.allocation[period][aircraft][from] == 0 { continue }
        var move = Move { period, shifts: [Shift { aircraft, from, to }] }
        if rng.chance(0.5) {
          move.shifts.push(Shift { aircraft: rng.below(fleet_size), from: to, to: from })
        }

        flights = draft.rounded_down(problem, move, draft.most_flights(problem, move))
        _ = draft.apply(problem, move, problem.effect_of(move), flights)
      }
    }
  }

  draft.recount(problem)
}

// Returns as many tries as take several seconds, from one batch for a large study to 16 for a
// small.
pub fn usual_tries(study: Study) -> Tries {
  size = F64(study.periods.size) * F64(study.fleet.size) * F64(study.tracks.size)
    * F64(study.neighborhoods.size)
  batch_size * (4e6 / size).to_int_clamped(1, 16)
}
