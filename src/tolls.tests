import ./descent { descend }
import ./exposure { Exposure }
import ./flight { Point }
import ./plan { Cap }
import ./samples { curve_through, jet, town_and_village }
import ./study { Allocation, Study }

fn relaxed(study: Study, cap: Cap, span_db: F64 = 0.1) -> Allocation {
  exposure = Exposure.of_neighborhoods(study)
  problem = Problem(study, exposure, cap)
  today = Draft(problem, study.today)
  prices = problem.gradient(today.energies, span_db)
  draft = relax(problem, today, prices, span_db) else panic("no draft was within the cap")
  draft.allocation
}

test "the tolls settle on the cap" {
  expect relaxed(town_and_village(), 0) == [[[90, 10]]]
  expect relaxed(town_and_village(), 3) == [[[81, 19]]]
  expect relaxed(town_and_village(), 11) == [[[0, 100]]]
}

test "two moves are made together, where either alone would break the cap" {
  // One type is low over the village, which is nearer, and the other is low over the town.
  var study = town_and_village()
  study.neighborhoods[1].place = Point { x: -2e4, y: 0.0 }
  fleet = [(500.0, 2000.0), (2000.0, 500.0)].map(((near, far)) => {
    jet([(0.0, near, 160.0, 50.0), (4e4, near, 160.0, 50.0), (6e4, far, 160.0, 50.0)])
  })

  study = Study { ..study, fleet, today: [[[0, 50], [50, 0]]] }

  exposure = Exposure.of_neighborhoods(study)
  problem = Problem(study, exposure, 0)
  var draft = Draft(problem, study.today)
  descend(problem, edit draft)
  expect draft.allocation == study.today

  // A high flight has 0.088 of a low one's energy, so the village can take 50 for 5 of its own.
  expect relaxed(study, 0) == [[[5, 45], [0, 50]]]
}

test "a wide span sees a step in the annoyance curve" {
  // The town is at 45.18 dB, and would be below the step with 68 flights or fewer.
  var study = town_and_village()
  study.annoyance.percent_by_level = curve_through([(44.0, 0.0), (44.01, 100.0)])
  expect relaxed(study, 7, span_db: 0.1) == study.today
  expect relaxed(study, 7, span_db: 3.0)[0][0][0] <= 68
}
