import ./samples { calm, town_and_village }
import ./study { Ban, Exit, Period }

fn approves(
  study: Study,
  cap: Cap,
  allocation: Allocation,
  by_exit: List<Allocation> = [],
  min_move: MinMove? = none,
) -> Bool {
  plan = approve(study, Exposure.of_neighborhoods(study), cap, allocation, by_exit, min_move)
  plan.allocation == allocation and plan.by_exit == by_exit
}

test "today's traffic is approved, even with a cap of 0" {
  expect approves(town_and_village(), 0, [[[90, 10]]])
}

test "flights can't be lost, added, negative or moved to another period" {
  study = Study { ..town_and_village(), periods: [calm(24), calm(24)], today: [[[9, 1]], [[9, 1]]] }
  expect approves(study, 100, [[[8, 2]], [[9, 1]]])
  expect approves(study, 100, [[[8, 1]], [[9, 1]]]) fails :flights_changed
  expect approves(study, 100, [[[8, 3]], [[9, 1]]]) fails :flights_changed
  expect approves(study, 100, [[[-1, 11]], [[9, 1]]]) fails :flights_changed
  expect approves(study, 100, [[[8, 1]], [[9, 2]]]) fails :flights_changed
  expect approves(study, 100, [[[9, 1]]]) fails :flights_changed
}

test "each flight keeps its exit, on a track that serves it" {
  exits = [
    Exit { name: "PORT", tracks: [0], today: [[[30, 0]]] },
    Exit { name: "LAKE", tracks: [0, 1], today: [[[60, 10]]] },
  ]
  study = Study { ..town_and_village(), exits }
  expect approves(study, 100, [[[80, 20]]], [[[[30, 0]]], [[[50, 20]]]])

  by_exit: List<Allocation> = each(
    [[[[29, 1]]], [[[51, 19]]]],  // One is on a track that doesn't serve its exit.
    [[[[29, 0]]], [[[51, 20]]]],  // One has changed its exit.
    [[[[30, 0]]], [[[60, 10]]]],  // These aren't the flights that are heard.
    [[[[30, 0]]]],
    [],
  )
  expect approves(study, 100, [[[80, 20]]], by_exit) fails :exits_changed
}

test "not even one flight may take off with too much tailwind" {
  easterly = Period { ..calm(24), wind_from_deg: 90.0, wind_kt: 6.0 }
  study = Study { ..town_and_village(), periods: [easterly], today: [[[100, 0]]] }
  expect approves(study, 100, [[[100, 0]]])
  expect approves(study, 100, [[[99, 1]]]) fails :tailwind(0, 1)
}

test "not even one flight may go where all the filled cells of a ban match" {
  blank = Ban { period: none, aircraft: none, runway: none, track: none }
  (ban, is_broken) = each(
    (Ban { ..blank, runway: 1 }, true),
    (Ban { ..blank, track: 1 }, true),
    (Ban { period: 1, aircraft: 0, runway: 1, track: 1 }, true),
    (Ban { ..blank, period: 0, runway: 1 }, false),
    (Ban { ..blank, aircraft: 1, track: 1 }, false),
  )
  sample = town_and_village()
  study = Study {
    ..sample,
    periods: [calm(24), calm(24)],
    fleet: sample.fleet + sample.fleet,
    today: [[[9, 0], [9, 0]], [[9, 0], [9, 0]]],
    neighborhoods: [sample.neighborhoods[0]],
    bans: [Ban { ..blank, period: 0, track: 1 }, ban],
  }

  allocation: Allocation = [[[9, 0], [9, 0]], [[8, 1], [9, 0]]]
  if is_broken {
    expect approves(study, 100, allocation) fails :banned
  } else {
    expect approves(study, 100, allocation)
  }
}

test "both directions of a strip share its capacity" {
  expect approves(Study { ..town_and_village(), periods: [calm(10)] }, 100, [[[50, 50]]])
  expect approves(Study { ..town_and_village(), periods: [calm(9.9999)] }, 100, [
    [[50, 50]],
  ]) fails :capacity(0, 0, 100)
}

test "twice the flights is 3.0103 dB" {
  expect approves(town_and_village(), 3.02, [[[80, 20]]])
  expect approves(town_and_village(), 3.01, [[[80, 20]]]) fails :rise(1)
}

test "an allocation that annoys more people is refused" {
  study = Study { ..town_and_village(), today: [[[50, 50]]] }
  expect approves(study, 100, [[[51, 49]]]) fails :more_annoyed
}

test "a rise may reach the cap, but not pass it by more than rounding" {
  expect cap_breach([50.0, 40.0], [49.0, 43.0], 3) is none
  expect cap_breach([50.0, 40.0], [49.0, 43.000000002], 3) == :rise(1)
  expect cap_breach([50.0], [each(F64.infinity(), F64.infinity() * 0.0)], 100) == :rise(0)
}

test "a row may stay as it is, or change by the minimum or more" {
  study = town_and_village()
  expect approves(study, 100, [[[90, 10]]], min_move: 1_000_000)
  expect approves(study, 100, [[[80, 20]]], min_move: each(1, 9, 10))
  expect approves(study, 100, [[[80, 20]]], min_move: 11) fails :small_change
  expect approves(study, 100, [[[89, 11]]], min_move: 2) fails :small_change
}

test "small changes in different periods, types, tracks or exits don't add up to a large one" {
  sample = town_and_village()
  periods = Study { ..sample, periods: [calm(24), calm(24)], today: [[[9, 1]], [[9, 1]]] }
  expect approves(periods, 100, [[[4, 6]], [[4, 6]]], min_move: 10) fails :small_change

  types = Study { ..sample, fleet: sample.fleet + sample.fleet, today: [[[9, 1], [9, 1]]] }
  expect approves(types, 100, [[[4, 6], [4, 6]]], min_move: 10) fails :small_change

  tracks = Study { ..sample, tracks: sample.tracks + sample.tracks, today: [[[20, 9, 20, 9]]] }
  allocation: Allocation = each([[[15, 19, 15, 9]]], [[[10, 14, 20, 14]]])
  expect approves(tracks, 100, allocation, min_move: 10) fails :small_change

  exits = Study {
    ..sample,
    exits: List.filled(2, Exit { name: "exit", tracks: [0, 1], today: [[[45, 5]]] }),
  }

  expect approves(exits, 100, [[[80, 20]]], [[[[45, 5]]], [[[35, 15]]]], 10)
  expect approves(exits, 100, [[[80, 20]]], [[[[40, 10]]], [[[40, 10]]]], 10) fails :small_change
}
