import ./samples { calm, town_and_village }
import ./study { Period, Runway, Strip }

const westward = Move { period: 0, shifts: [Shift { aircraft: 0, from: 0, to: 1 }] }

test "a move leaves the draft as a fresh one would be" {
  study = town_and_village()
  exposure = Exposure.of_neighborhoods(study)
  problem = Problem(study, exposure, 3)
  var draft = Draft(problem, study.today)
  expect draft.apply(problem, westward, problem.effect_of(westward), 25)

  fresh = Draft(problem, [[[65, 35]]])
  expect draft.allocation == fresh.allocation and draft.room == [[140]]
  for i, energy in draft.energies { expect (energy / fresh.energies[i]).is_near(1.0, 1e-12) }
}

test "the cap limits a move" {
  study = town_and_village()
  exposure = Exposure.of_neighborhoods(study)
  (cap, expected): (Cap, Int) = each((0, 0), (3.01, 9), (3.02, 10), (20, 90))
  problem = Problem(study, exposure, cap)
  draft = Draft(problem, study.today)
  expect draft.most_within_cap(problem, problem.effect_of(westward), 90) == expected
}

test "a strip's room limits a move, unless as many flights leave it" {
  var study = Study { ..town_and_village(), periods: [calm(10)] }
  exposure = Exposure.of_neighborhoods(study)
  one_strip = Problem(study, exposure, 0)
  expect Draft(one_strip, study.today).most_flights(one_strip, westward) == 90

  study.strips.push(Strip { name: "other", departures_per_hour: 1.4 })
  study.runways[1] = Runway { ..study.runways[1], strip: 1 }
  problem = Problem(study, exposure, 0)
  draft = Draft(problem, study.today)
  expect draft.most_flights(problem, westward) == 4
  exchange = Move { ..westward, shifts: westward.shifts + [Shift { aircraft: 0, from: 1, to: 0 }] }
  expect draft.most_flights(problem, exchange) == 10
}

test "only tracks within their tailwind limit are open" {
  easterly = Period { ..calm(24), wind_from_deg: 90.0, wind_kt: 6.0 }
  study = Study { ..town_and_village(), periods: [calm(24), easterly], today: [[[9, 1]], [[9, 0]]] }
  exposure = Exposure.of_neighborhoods(study)
  expect Problem(study, exposure, 0).open_tracks == [[0, 1], [0]]
}
