// Finds the plan for a study.
import ./descent { descend }
import ./draft { Draft, Problem }
import ./exposure { Exposure }
import ./flight { decibels_of }
import ./plan { Cap, Plan, approve }
import ./sheet { Mistake }
import ./study { Allocation, Study }

// Today's traffic has to keep the runways' limits, as `read_study` ensures.
pub fn share_out(study: read Study, cap: Cap) -> Plan {
  claim if succeeds { identical(result.study, study) and result.cap == cap }

  exposure = Exposure.of_neighborhoods(study)
  check_footprints(study, exposure)
  allocation = propose(Problem(study, exposure, cap))
  approve(study, exposure, cap, allocation) catch breach {
    panic("the search broke a rule: {breach}")
  }
}

// A steep noise table can extrapolate to nonsense, far from its thrusts and distances.
fn check_footprints(study: Study, exposure: Exposure) {
  for type_number, aircraft in study.fleet {
    for track_number, track in study.tracks {
      for i, energy in exposure.footprint(type_number, track_number) {
        if -500.0 <= decibels_of(energy) <= 250.0 { continue }
        fail Mistake {
          message: "noise.csv: the table for \"{aircraft.name}\" extrapolates to an impossible "
            + "level in \"{study.neighborhoods[i].name}\", from track \"{track.name}\"",
        }
      }
    }
  }
}

fn propose(problem: Problem) -> Allocation {
  var draft = Draft(problem, problem.study.today)
  descend(problem, edit draft)
  draft.allocation
}
