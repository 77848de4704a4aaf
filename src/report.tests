import ./exposure { Exposure }
import ./flight { Point }
import ./plan { approve }
import ./samples { calm, town_and_village }
import ./study { Allocation, Neighborhood, Study }

fn report_of(study: Study, allocation: Allocation) -> Text {
  report(approve(study, Exposure.of_neighborhoods(study), 3.5, allocation))
}

// The town gets 10 log(80 / 90) dB, the village 10 log(20 / 10), and the farm, which is as far from
// both tracks, the same as before. One dB annoys one person in a hundred.
test "the whole report" {
  var study = Study { ..town_and_village(), periods: [calm(24)] }
  farm = Neighborhood { name: "Farm", place: Point { x: 0.0, y: 0.0 }, population: 4 }
  study.neighborhoods.push(farm)
  expect report_of(study, [[[80, 20]]]) == """
    == Summary ==
    Departures      100 in 24 hours, with 10 moved
    Highly annoyed  4,555.1 people today, 4,506.9 as proposed (-1.1%)
    Largest rise    3.01 dB, with a cap of 3.50 dB

    == Allocation ==
    Period  Aircraft  Runway  Track  Today  Proposed
    calm    jet       09      east      90        80
    calm    jet       27      west      10        20

    == Runway use ==
    Period  Strip  Today  Proposed  Capacity
    calm    09/27    100       100       240

    == Neighborhoods that gain ==
    Name  People  Today dB  Proposed dB  Change dB  Annoyed +/-
    Town  10,000     45.18        44.67      -0.51        -51.2

    == Neighborhoods that lose ==
    Name     People  Today dB  Proposed dB  Change dB  Annoyed +/-
    Village     100     35.63        38.65      +3.01         +3.0

    == Neighborhoods with no change ==
    Name  People  Today dB  Proposed dB  Change dB  Annoyed +/-
    Farm       4     42.62        42.62       0.00          0.0

    """
}

test "a plan that moves nothing says so" {
  text = report_of(town_and_village(), [[[90, 10]]])
  expect text.contains("(nothing kinder than today was found)")
  expect not text.contains("that gain") and not text.contains("that lose")
}

test "a name can't break a table or reach the terminal" {
  var study = town_and_village()
  study.neighborhoods[0].name = "A\n\u{1b}[2J"
  expect report_of(study, study.today).contains("A\u{fffd}\u{fffd}[2J")
}

test "a change that rounds to zero has no sign" {
  expect [-0.004, 0.004, -0.006, 1.0].map(change => signed(change, 2))
    == ["0.00", "0.00", "-0.01", "+1.00"]
}

test "a minimum move is the summary's last line" {
  study = Study { ..town_and_village(), has_bans_file: true }
  (min_move, words) = each((1, "1 flight"), (2, "2 flights"), (1_000_000, "1,000,000 flights"))
  plan = approve(study, Exposure.of_neighborhoods(study), 3, study.today, min_move: min_move)
  expect summary(plan).ends_with("\nRestrictions    0 exits, 0 bans\nMinimum move    {words}\n")
}
