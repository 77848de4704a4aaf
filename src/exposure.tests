import ./samples { calm, town_and_village }

fn levels_today(study: Study) -> List<F64> { Exposure.of_neighborhoods(study).levels(study.today) }

test "a level is the SEL, plus 10 log of the flights, less 10 log of the seconds" {
  levels = levels_today(town_and_village())
  expect levels[0].is_near(75.0 + 19.542 - 49.365, 0.002)
  expect levels[1].is_near(75.0 + 10.0 - 49.365, 0.002)
}

test "with penalties of 0, 5 and 10 dB, the level is Lden" {
  study = Study {
    ..town_and_village(),
    periods: [calm(12), calm(4, penalty_db: 5.0), calm(8, penalty_db: 10.0)],
    today: [[[60, 0]], [[20, 0]], [[5, 0]]],
  }

  // 60 + 20 × 3.162 + 5 × 10 is 173.25 flights, or 22.387 dB.
  expect levels_today(study)[0].is_near(75.0 + 22.387 - 49.365, 0.002)
}

test "a period without flights still counts toward the time" {
  study = Study {
    ..town_and_village(),
    periods: [calm(24), calm(24)],
    today: [[[90, 10]], [[0, 0]]],
  }

  expect levels_today(study)[0].is_near(levels_today(town_and_village())[0] - 3.010, 0.001)
}

test "the burden weighs each neighborhood's share by its population" {
  expect burden(town_and_village(), [50.0, 20.0]) == 5020.0
}
