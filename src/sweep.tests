import ./exposure { Exposure }
import ./flight { Point }
import ./samples { on_two_strips }
import ./study { Runway, Study, Track }

// Returns the sample with three full strips, whose tracks go east, west and north. Each has a
// type of its own.
fn on_three_full_strips() -> Study {
  var study = on_two_strips(1, 1)
  north = Point { x: 0.0, y: 1e5 }
  study.strips.push(study.strips[0])
  study.runways.push(Runway { ..study.runways[0], strip: 2, heading_deg: 0.0 })
  track = Track { name: "north", runway: 2, route: [study.runways[2].start, north] }
  Study {
    ..study,
    tracks: study.tracks + [track],
    fleet: List.filled(3, study.fleet[0]),
    today: [[[10, 0, 0], [0, 10, 0], [0, 0, 10]]],
  }
}

test "a move goes round three full strips if that's cheapest" {
  study = on_three_full_strips()
  exposure = Exposure.of_neighborhoods(study)
  problem = Problem(study, exposure, 0)
  shifts = [0, 1, 2].map(i => Shift { aircraft: i, from: i, to: (i + 1) % 3 })

  // Each type saves 1 on the next track, and pays 5 on the one after.
  prices: List<List<F64>> = [[0.0, -1.0, 5.0], [5.0, 0.0, -1.0], [-1.0, 5.0, 0.0]]
  first = Move { period: 0, shifts: [shifts[0]] }
  expect with_room(problem, Draft(problem, study.today), prices, first, _ => true)
    == Move { period: 0, shifts }
}
