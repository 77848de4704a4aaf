import ./exposure { Exposure }
import ./flight { Point }
import ./plan { Cap }
import ./samples { calm, curve_through, jet, on_two_strips, town_and_village }
import ./study { Allocation, Ban, Exit, HourlyRate, Hours, Neighborhood, Runway, Study, Track }

fn descended(study: Study, cap: Cap) -> Allocation {
  exposure = Exposure.of_neighborhoods(study)
  problem = Problem(study, exposure, cap)
  var draft = Draft(problem, study.today)
  descend(problem, edit draft)
  draft.allocation
}

test "flights leave the town until the village reaches its cap" {
  expect descended(town_and_village(), 0) == [[[90, 10]]]
  expect descended(town_and_village(), 3) == [[[81, 19]]]
  expect descended(town_and_village(), 6.03) == [[[60, 40]]]
  expect descended(town_and_village(), 11) == [[[0, 100]]]
}

test "flights leave the town until the other strip is full" {
  expect descended(on_two_strips(9, 3), 20) == [[[70, 30]]]
}

test "loud and quiet aircraft change places when both strips are full" {
  var study = on_two_strips(5, 5)
  loud = jet([(0.0, 1000.0, 160.0, 100.0), (1000.0, 1000.0, 160.0, 100.0)])
  study = Study { ..study, fleet: study.fleet + [loud], today: [[[0, 50], [50, 0]]] }
  expect descended(study, 20) == [[[50, 0], [0, 50]]]
}

test "a banned type neither moves for its own sake nor makes room for another" {
  var study = each(town_and_village(), on_two_strips(5, 5))
  loud = jet([(0.0, 1000.0, 160.0, 100.0), (1000.0, 1000.0, 160.0, 100.0)])
  study = Study { ..study, fleet: study.fleet + [loud], today: [[[0, 50], [50, 0]]] }
  study.bans = [Ban { period: none, aircraft: 1, runway: 1, track: none }]
  expect descended(study, 20) == study.today

  study.bans = [Ban { period: none, aircraft: 0, runway: none, track: 0 }]
  has_room = study.strips.size == 1
  expect descended(study, 20) == if has_room { [[[0, 50], [0, 50]]] } else { study.today }
}

test "the best count is found beyond a rise, and a tie moves nothing" {
  expect best_count(100, count => F64((count - 16).abs() + 1)) == 16
  expect best_count(100, count => if count < 100 { F64(10 + count) } else { 5.0 }) == 100
  expect best_count(100, _ => 7.0) == 0
}

// Settles a draft in which two types have changed places to no purpose. Each has 500 flights an
// hour, which fills the first strip.
fn settled_after_exchange(hours: Hours, second_strip_rate: HourlyRate) -> Allocation {
  flights = 500 * hours.to_int(:down)
  var study = on_two_strips(500, second_strip_rate)
  study = Study {
    ..study,
    periods: [calm(hours)],
    fleet: study.fleet + study.fleet,
    today: [[[0, flights], [flights, 0]]],
  }

  study.annoyance.percent_by_level = curve_through([(90.0, 0.0), (100.0, 10.0)])
  exposure = Exposure.of_neighborhoods(study)
  problem = Problem(study, exposure, 1)
  var draft = Draft(problem, [[[flights, 0], [0, flights]]])
  settle(problem, edit draft)
  draft.allocation
}

// In both of these, there's room for just one more flight.
test "flights go back to today's tracks, even if they have to take turns" {
  expect settled_after_exchange(10, 500.1) == [[[0, 5000], [5000, 0]]]
}

test "millions of flights don't take turns for ever" {
  expect settled_after_exchange(10_000, 500.0001) == [[[4_899_900, 100_100], [100_100, 4_899_900]]]
}

// A track to the north serves both exits. `lake` and `hill` are today's flights to each.
fn with_a_shared_track(lake: List<Int>, hill: List<Int>) -> Study {
  var study = town_and_village()
  north = Point { x: 0.0, y: 1e5 }
  study.runways.push(Runway { ..study.runways[0], heading_deg: 0.0 })
  study.neighborhoods.push(Neighborhood { name: "Moor", place: north, population: 0 })
  Study {
    ..study,
    tracks: study.tracks
      + [Track { name: "north", runway: 2, route: [study.runways[2].start, north] }],
    today: [[List.filled_by(3, track => lake[track] + hill[track])]],
    exits: [
      Exit { name: "LAKE", tracks: [0, 2], today: [[lake]] },
      Exit { name: "HILL", tracks: [1, 2], today: [[hill]] },
    ],
  }
}

test "flights to two exits move at once, where the cap stops either from starting" {
  // Nobody gains if HILL's flights leave the moor, and the moor can't take one more.
  expect descended(with_a_shared_track([20, 0, 0], [0, 30, 3]), 1) == [[[17, 33, 3]]]
}

test "a flight goes back for free, even if its track then has more than it does today" {
  var study = with_a_shared_track([20, 0, 0], [0, 30, 3])
  study.neighborhoods[1].population = 0
  exposure = Exposure.of_neighborhoods(study)
  problem = Problem(study, exposure, 20)
  var draft = Draft(problem, [[[0, 33, 20]]]), passes_left = 9
  _ = put_back(problem, edit draft, edit passes_left)
  expect draft.by_exit(problem) == [[[[0, 0, 20]]], [[[0, 30, 3]]]]
}

test "a chain of flights goes back together, where neither could alone" {
  // The first two tracks are drawn alike, so either flight alone would raise the town or the moor.
  var study = with_a_shared_track([20, 0, 0], [0, 30, 3])
  study.tracks[1] = study.tracks[0]
  study.neighborhoods[0].population = 0
  study.neighborhoods[1].population = 0
  exposure = Exposure.of_neighborhoods(study)
  problem = Problem(study, exposure, 0)
  var draft = Draft(problem, [[[17, 33, 3]]])
  settle(problem, edit draft)
  expect draft.by_exit(problem) == study.exits.map(exit => exit.today)
}

test "room is made round any number of full strips, if bans leave no shorter way" {
  // Each strip has a track and a type of its own, which may also take the next. Only the first
  // track is over the town, and only the first type is loud.
  count = each(4, 6)
  sample = on_two_strips(1, 1)
  loud = jet([(0.0, 1000.0, 160.0, 100.0), (1000.0, 1000.0, 160.0, 100.0)])
  var study = Study {
    ..sample,
    strips: List.filled(count, sample.strips[0]),
    runways: List.filled_by(count, strip => Runway { ..sample.runways[0], strip }),
    tracks: List.filled_by(count, runway => Track { ..sample.tracks[min(runway, 1)], runway }),
    fleet: [loud] + List.filled(count - 1, sample.fleet[0]),
    today: [turned_by(0, count)],
  }

  for aircraft in 0..count {
    for ahead in 2..count {
      track = (aircraft + ahead) % count
      study.bans.push(Ban { period: none, aircraft, runway: none, track })
    }
  }

  expect descended(study, 20) == [turned_by(1, count)]
}

// Returns ten flights of each type, on the track that's this many after its own.
fn turned_by(steps: Size, count: Size) -> List<List<Int>> {
  List.filled_by(count, aircraft => {
    List.filled_by(count, track => if track == (aircraft + steps) % count { 10 } else { 0 })
  })
}
