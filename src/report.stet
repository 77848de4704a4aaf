// Puts a plan into words and tables.
import unicode { Align }
import ./exposure { burden }
import ./plan { Plan, strip_load }

pub fn report(plan: Plan) -> Text {
  [summary(plan), allocation_table(plan), strip_table(plan), neighborhood_tables(plan)].join("\n")
}

fn summary(plan: Plan) -> Text {
  study = plan.study
  lines = allocation_lines(plan)
  flights = lines.sum(line => line.proposed)
  moved = lines.sum(line => max(line.proposed - line.today, 0))
  (before, after) = (burden(study, plan.before), burden(study, plan.after))
  outcome = if moved == 0 {
    "nothing kinder than today was found"
  } else {
    "{signed(100.0 * (after - before) / before, 1)}%"
  }

  var largest_rise = 0.0
  for i, level in plan.after { largest_rise = max(largest_rise, level - plan.before[i]) }

  hours = study.hours().text().without_trailing_zeros().with_commas()
  var rows: List<List<Text>> = [
    ["Departures", "{flights.with_commas()} in {hours} hours, with {moved.with_commas()} moved"],
    ["Highly annoyed", "{people(before)} people today, {people(after)} as proposed ({outcome})"],
    ["Largest rise", "{largest_rise.to_fixed(2)} dB, with a cap of {plan.cap} dB"],
  ]
  if study.has_bans_file or not study.exits.is_empty() {
    (exits, bans) = (study.exits.size.with_noun("exit"), study.bans.size.with_noun("ban"))
    rows.push(["Restrictions", "{exits}, {bans}"])
  }

  if plan.min_move is some(least) { rows.push(["Minimum move", least.with_noun("flight")]) }
  section("Summary", [:left, :left], rows)
}

data Line { period: Size, aircraft: Size, exit: Size, track: Size, today: Int, proposed: Int }

// Returns a line for each group of flights. Without exits, they all count as going to the first.
fn allocation_lines(plan: Plan) -> List<Line> {
  // No tower is asked to brief a change of fewer flights than the minimum.
  claim if plan.min_move is some(least) {
    every line in result { not (1 <= (line.proposed - line.today).abs() <= least - 1) }
  }

  study = plan.study
  today = if study.exits.is_empty() { [study.today] } else { study.exits.map(exit => exit.today) }
  proposed = if study.exits.is_empty() { [plan.allocation] } else { plan.by_exit }
  var lines = List<Line>()
  for period in 0..study.periods.size {
    for aircraft in 0..study.fleet.size {
      for exit, allocation in proposed {
        for track, after in allocation[period][aircraft] {
          before = today[exit][period][aircraft][track]
          if before == 0 and after == 0 { continue }
          lines.push(Line { period, aircraft, exit, track, today: before, proposed: after })
        }
      }
    }
  }

  lines
}

fn allocation_table(plan: Plan) -> Text {
  study = plan.study
  var rows: List<List<Text>> = [["Period", "Aircraft", "Runway", "Track", "Today", "Proposed"]]
  var alignments: List<Align> = [:left, :left, :left, :left, :right, :right]
  if not study.exits.is_empty() {
    rows[0].insert(2, "Exit")
    alignments.insert(2, :left)
  }

  for line in allocation_lines(plan) {
    track = study.tracks[line.track]
    var row: List<Text> = [
      study.periods[line.period].name,
      study.fleet[line.aircraft].name,
      study.runways[track.runway].name,
      track.name,
      line.today.with_commas(),
      line.proposed.with_commas(),
    ]
    if not study.exits.is_empty() { row.insert(2, study.exits[line.exit].name) }
    rows.push(row)
  }

  section("Allocation", alignments, rows)
}

fn strip_table(plan: Plan) -> Text {
  study = plan.study
  var rows: List<List<Text>> = [["Period", "Strip", "Today", "Proposed", "Capacity"]]
  for at, period in study.periods {
    for number, strip in study.strips {
      today = strip_load(study, study.today[at], number)
      proposed = strip_load(study, plan.allocation[at], number)
      if today == 0 and proposed == 0 { continue }
      counts = [today, proposed, strip.capacity(period)].map(count => count.with_commas())
      rows.push([period.name, strip.name] + counts)
    }
  }

  section("Runway use", [:left, :left, :right, :right, :right], rows)
}

table Outcome | title: Str {
  quieter     | "Neighborhoods that gain"
  louder      | "Neighborhoods that lose"
  unchanged   | "Neighborhoods with no change"
}

// A change counts if it shows in the two decimals that are printed.
fn outcome_of(change_db: F64) -> Outcome {
  if signed(change_db, 2) == "0.00" {
    :unchanged
  } else if change_db < 0.0 {
    :quieter
  } else {
    :louder
  }
}

// Each table begins with the largest change.
fn neighborhood_tables(plan: Plan) -> Text {
  changes = List
    .filled_by(plan.after.size, i => (Size(i), plan.after[i] - plan.before[i]))
    .sorted_by(((_, change)) => -change.abs().round_to(2))
  Outcome.all
    .filter_map(outcome => {
      rows = changes
        .filter(((_, change)) => outcome_of(change) == outcome)
        .map(((i, _)) => neighborhood_row(plan, i))
      if rows.is_empty() { return none }
      heading: List<Text> = [
        "Name", "People", "Today dB", "Proposed dB", "Change dB", "Annoyed +/-",
      ]
      section(outcome.title, [:left, :right, :right, :right, :right, :right], [heading] + rows)
    })
    .join("\n")
}

fn neighborhood_row(plan: Plan, i: Size) -> List<Text> {
  (neighborhood, annoyance) = (plan.study.neighborhoods[i], plan.study.annoyance)
  (before, after) = (plan.before[i], plan.after[i])
  share = annoyance.share_at(after) - annoyance.share_at(before)
  [
    neighborhood.name,
    neighborhood.population.with_commas(),
    before.to_fixed(2),
    after.to_fixed(2),
    signed(after - before, 2),
    signed(F64(neighborhood.population) * share, 1).with_commas(),
  ]
}

fn section(title: Str, alignments: [Align], rows: [List<Text>]) -> Text {
  "== {title} ==\n{unicode.format_table(rows, alignments)}"
}

fn people(count: F64) -> Text { count.to_fixed(1).with_commas() }

// A change that rounds to zero has no sign.
fn signed(change: F64, places: u8) -> Text {
  digits = change.abs().to_fixed(places)
  if digits == 0.0.to_fixed(places) {
    digits
  } else if change < 0.0 {
    "-{digits}"
  } else {
    "+{digits}"
  }
}
