import ./samples { calm, town_and_village }
import ./study { Ban, Exit, Period }

fn approves(
  study: Study,
  cap: Cap,
  allocation: Allocation,
  by_exit: List<Allocation> = [],
) -> Bool {
  plan = approve(study, Exposure.of_neighborhoods(study), cap, allocation, by_exit)
  plan.allocation == allocation and plan.by_exit == by_exit
}

test "today's traffic is approved, even with a cap of 0" {
  expect approves(town_and_village(), 0, [[[90, 10]]])
}

test "flights can't be lost, added, negative or moved to another period" {
  study = Study { ..town_and_village(), periods: [calm(24), calm(24)], today: [[[9, 1]], [[9, 1]]] }
  expect approves(study, 100, [[[8, 2]], [[9, 1]]])
  expect approves(study, 100, [[[8, 1]], [[9, 1]]]) fails :flights_changed
  expect approves(study, 100, [[[8, 3]], [[9, 1]]]) fails :flights_changed
  expect approves(study, 100, [[[-1, 11]], [[9, 1]]]) fails :flights_changed
  expect approves(study, 100, [[[8, 1]], [[9, 2]]]) fails :flights_changed
  expect approves(study, 100, [[[9, 1]]]) fails :flights_changed
}

test "each flight keeps its exit, on a track that serves it" {
  exits = [
    Exit { name: "PORT", tracks: [0], today: [[[30, 0]]] },
    Exit { name: "LAKE", tracks: [0, 1], today: [[[60, 10]]] },
  ]
  study = Study { ..town_and_village(), exits }
  expect approves(study, 100, [[[80, 20]]], [[[[30, 0]]], [[[50, 20]]]])

  by_exit: List<Allocation> = each(
    [[[[29, 1]]], [[[51, 19]]]],  // One is on a track that doesn't serve its exit.
    [[[[29, 0]]], [[[51, 20]]]],  // One has changed its exit.
    [[[[30, 0]]], [[[60, 10]]]],  // These aren't the flights that are heard.
    [[[[30, 0]]]],
    [],
  )
  expect approves(study, 100, [[[80, 20]]], by_exit) fails :exits_changed
}

test "not even one flight may take off with too much tailwind" {
  easterly = Period { ..calm(24), wind_from_deg: 90.0, wind_kt: 6.0 }
  study = Study { ..town_and_village(), periods: [easterly], today: [[[100, 0]]] }
  expect approves(study, 100, [[[100, 0]]])
  expect approves(study, 100, [[[99, 1]]]) fails :tailwind(0, 1)
}

test "not even one flight may go where all the filled cells of a ban match" {
  blank = Ban { period: none, aircraft: none, runway: none, track: none }
  (ban, is_broken) = each(
    (Ban { ..blank, runway: 1 }, true),
    (Ban { ..blank, track: 1 }, true),
    (Ban { period: 1, aircraft: 0, runway: 1, track: 1 }, true),
    (Ban { ..blank, period: 0, runway: 1 }, false),
    (Ban { ..blank, aircraft: 1, track: 1 }, false),
  )
  sample = town_and_village()
  study = Study {
    ..sample,
    periods: [calm(24), calm(24)],
    fleet: sample.fleet + sample.fleet,
    today: [[[9, 0], [9, 0]], [[9, 0], [9, 0]]],
    neighborhoods: [sample.neighborhoods[0]],
    bans: [Ban { ..blank, period: 0, track: 1 }, ban],
  }

  allocation: Allocation = [[[9, 0], [9, 0]], [[8, 1], [9, 0]]]
  if is_broken {
    expect approves(study, 100, allocation) fails :banned
  } else {
    expect approves(study, 100, allocation)
  }
}

test "both directions of a strip share its capacity" {
  expect approves(Study { ..town_and_village(), periods: [calm(10)] }, 100, [[[50, 50]]])
  expect approves(Study { ..town_and_village(), periods: [calm(9.9999)] }, 100, [
    [[50, 50]],
  ]) fails :capacity(0, 0, 100)
}

test "twice the flights is 3.0103 dB" {
  expect approves(town_and_village(), 3.02, [[[80, 20]]])
  expect approves(town_and_village(), 3.01, [[[80, 20]]]) fails :rise(1)
}

test "an allocation that annoys more people is refused" {
  study = Study { ..town_and_village(), today: [[[50, 50]]] }
  expect approves(study, 100, [[[51, 49]]]) fails :more_annoyed
}

test "a rise may reach the cap, but not pass it by more than rounding" {
  expect cap_breach([50.0, 40.0], [49.0, 43.0], 3) is none
  expect cap_breach([50.0, 40.0], [49.0, 43.000000002], 3) == :rise(1)
  expect cap_breach([50.0], [each(F64.infinity(), F64.infinity() * 0.0)], 100) == :rise(0)
}
