# share-noise

Shares an airport's departures among its runways and tracks so that fewer people are annoyed, while no neighborhood's level rises by more than an agreed cap. It prints the allocation, the runways' use, the neighborhoods that gain or lose, and maps of the noise before and after.

    stet build -o tmp/share-noise
    tmp/share-noise example --cap 3

example/ is a made-up airport. Its report begins:

    == Summary ==
    Departures      102,240 in 8,760 hours, with 27,490 moved
    Highly annoyed  25,486.3 people today, 23,986.7 as proposed (-5.9%)
    Largest rise    3.00 dB, with a cap of 3.00 dB
    Restrictions    4 exits, 2 bans

`--cap` is in dB, with up to two decimals. `--tries N` sets how many times to search. `--min-move N` leaves out small changes, as described below. The same study and options always give the same report. The exit code is 1 for a mistake in the study, 2 for a wrong option or a file that can't be read, and 3 if output was lost.

### Leaving out small changes
That proposal sends one turboprop a year from `coast` to `west-north`, which no tower would brief. With `--min-move N`, where N is a whole number from 1 to 1,000,000, each row of the allocation either stays as it is today or changes by at least N flights, up or down. Exactly N is enough. The summary then ends with a line such as `Minimum move    1,000 flights`.

- Each row is judged by itself, over all of its period's hours. Small changes in different periods, types, exits or tracks don't add up to a large one.
- The search looks for the kindest proposal within that rule, so the other rows may differ from those without the option. The example still gains 5.9% with `--min-move 10`, and 5.2% with `--min-move 1000`.
- Flights still never just trade places, even where that would turn a small change into two large ones.
- If no change is left, the report says that nothing kinder than today was found. `--min-move 1` gives the same allocation as no option.

## A study
A study is a folder of eight CSV files in UTF-8, and two optional ones for exits and bans. Columns may be in any order, and others are ignored. Places are in meters east (`x_m`) and north (`y_m`) of any origin, and directions are in degrees clockwise from that north.

| File | Columns | Each row is |
|-|-|-|
| runways.csv | runway, strip, x_m, y_m, heading_deg, max_tailwind_kt, departures_per_hour | One direction of a strip, and where its takeoff roll starts. Runways on the same strip share one capacity. |
| tracks.csv | track, runway, x_m, y_m | The next point of a track, after the start of the roll. A track goes straight on past its last point. |
| profiles.csv | aircraft, distance_m, height_m, speed_kt, thrust | The next point of a type's climb, from distance 0. It speeds up steadily between points, and the last is held from there on. |
| noise.csv | aircraft, thrust, distance_m, sel_db | The sound exposure level (SEL) of a straight flyover at 160 kt. Thrust is in any unit, the same as in the profile. |
| neighborhoods.csv | neighborhood, x_m, y_m, population | A neighborhood, as a single point. |
| periods.csv | period, hours, wind_from_deg, wind_kt, penalty_db | One time of day in one wind, such as westerly nights, and how many of the study's hours it takes. |
| traffic.csv | period, aircraft, track, flights | The departures that are expected in all of those hours, on the track that they take today. |
| annoyance.csv | level_db, percent_annoyed | The next point of the annoyance curve. Beyond its ends it keeps its slope, until it reaches 0 or 100. |

Levels are averaged over all the periods' hours, so **list the hours without flights too**, such as a curfew. Penalties of 0, 5 and 10 dB for day, evening and night give Lden. A strip's capacity in a period is its rate times the hours, rounded down.

### Exits and bans
Any aircraft may be given any track, unless one or both of these files say otherwise. They're read like the other eight, and one that's there but can't be read is an error.

| File | Columns | Each row is |
|-|-|-|
| exits.csv | exit, track | A track that serves an exit, which is where a flight leaves the airport's airspace. An exit may have several tracks, and a track several exits. |
| bans.csv | period, aircraft, runway, track | A ban on every flight that matches all of its filled cells. A blank cell matches anything. |

**With exits.csv,** traffic.csv needs an `exit` column, and may have a row for each exit on the same track. Every flight keeps its exit, and may move to any track that serves it. The exit makes no difference to its noise. The allocation gets an `Exit` column, with exits in the order that they first appear. Flights never just trade places: each track's places are shared among the exits so that the fewest move, and moves are counted within each period, type and exit.

**In bans.csv,** `,widebody,22,` keeps widebodies off runway 22, but not off 04, and `night-light,,,river` closes one track in one period. Bans may overlap, and the file may have only its header. **A ban can't be used to try out a closure that today's traffic breaks.** Rises are measured from today's traffic, so it has to be something that may be flown.

These are mistakes in the study:
- An unknown name, or a repeated row.
- A track that serves no exit, if there's an exits.csv.
- An `exit` column in traffic.csv with no exits.csv, since that file's name may be misspelled.
- A ban with neither a runway nor a track, or whose track isn't on its runway.
- Flights today on a track that doesn't serve their exit, or that a ban forbids. A row of 0 flights is allowed.

Nothing can tell that the name of bans.csv is misspelled, so check the count in the summary's `Restrictions` line, which is there with either file.

### Slips that are refused
These would give a believable but wrong report. The rules can't catch every such slip.

**Ditto marks.** Two stray quotes would hide the rows between them, so no cell may hold a line break (LF or CR), even in a header or an ignored column. That refuses a real note of two lines too. A quoted cell on one line may hold commas and doubled quotes. A ditto mark that's properly quoted, as a spreadsheet saves it, is just text, and never means "as above".

**Thrust in two units.** Every thrust in a type's profile has to be from half of the lowest thrust in its noise table to one and a half times the highest, even if the type has no flights. So a table from 70 to 100 allows 35 to 150. A table with one thrust allows only that one. Units that are close in size can still pass, and so can a fraction against a table that starts at 0.

**A strip that's spelled two ways** would get its capacity twice, so runways that face each other have to name the same strip. They face each other if their headings are opposite to within 20°, and each starts ahead of the other, at most 60 m to the side of the other's centerline, which runs from its start along its heading. Exactly 20° or 60 m counts. Other runways may share a strip or not, so the slip still passes if both directions are given the same start, or if a heading is rough: on a strip of 3 km, an error of 1.2° is enough.

## What to expect
**The levels are for comparing allocations.** A flight's SEL comes from its noise table at its closest approach, corrected for its speed, the shape of its path and the ground's absorption. That's simpler than ECAC Doc 29: the ground is flat, flights don't spread around their tracks, the wind doesn't change a climb, and there are no arrivals. It hasn't been compared with measurements.

**The cap protects the listed points.** Places between them can rise by more, as the map of the change shows. List every place that matters, with a population of 0 if need be.

**The allocation is the best that was found,** and a better one may exist. The search finds the best one on all 1,700 tiny airports that the tests try with no minimum move (500 of them with exits and bans), where every allocation can be tried, but on one of 1,600 small random airports, a looser cap gave a proposal that was 2.5% worse. More `--tries` can help. The example takes under a second. An airport with 24 periods, 30 aircraft types, 36 tracks and 2,000 neighborhoods takes about 45 seconds on four cores. With eight exits of nine tracks each, it took from 0.5 to 1.5 times as long, depending on the traffic.

**With `--min-move`, the search is a different one,** and can end a little better or worse even if the usual proposal has no small change. It finds the best allocation on all 400 tiny airports that the tests try that way. On 2,000 larger ones, with up to 40 flights in a row, it missed 4, by at most 3% of the gain. With a cap of 0.01 dB it has missed by much more, as the usual search does with fewer tries. A run usually takes about as long as without the option, and the slowest that was measured took 1.6 times as long. On a tiny airport with hundreds of `--tries`, it can take about twice as long.

## What's proved, and what's tested
**Checked on every run.** The search isn't proved. Its answer goes through a check, which is proved to pass an allocation that keeps these rules, and no other. If the search ever broke one, the program would stop and print no report. The check doesn't say that the answer is the kindest, since today's traffic would pass it too.
- Each aircraft type has exactly as many whole flights in each period as it has today.
- With exits, so does each exit, and its flights are all on tracks that serve it. The exits' flights add up to those that the capacities and the levels are judged on.
- No flight matches all the filled cells of any ban.
- With `--min-move N`, no row of the allocation differs from today's by 1 to N - 1 flights.
- Every runway belongs to a strip, and neither a strip nor a runway has more departures in a period than the strip's rate times the hours.
- Two runways that face each other have no more departures between them than one strip has room for. Working out which face each other is only tested.
- No flight uses a runway that's closed by its tailwind. Working out which are closed is only tested.
- No neighborhood's level rises by more than the cap, and no more people are annoyed than today. The levels that are compared are proved to be those at the study's own neighborhoods, for today's traffic and for the allocation. The acoustics, the adding up of flights into a level, and the count of people annoyed are only tested.

**Proved.**
- A study is only accepted if today's traffic keeps the capacities and the bans and uses no closed runway, and if the runways that were found to face each other are on the same strip.
- A study is only accepted if every thrust in its profiles is from half of its noise table's lowest to one and a half times the highest, give or take a float's rounding. Reading the thrusts from the files, and the rule for a table with one thrust, are only tested.
- The search is given the study that was read, and the `--cap`, `--tries` and `--min-move` from the command line.
- A run that succeeds, other than for `--help`, prints the report and the maps of the allocation that passed the check, and nothing else. Laying it out as tables and maps is only tested, though the rows for its table are proved to keep the minimum move.
- If the study is refused, or the run stops at a file that can't be read, nothing goes to standard output and the exit code isn't 0.
- The step that looks for exits.csv or bans.csv only reports it absent if the system says that nothing has that name. That a file which is there is always used, and stops the run if it can't be read, is only tested.

The proofs don't say that the program finishes, that it never panics, or that it accepts a good study.

**Only tested.** That's the rest: reading the files (and so the rule on line breaks, which exits and bans they list, and the other refusals about those), the levels, how good the search is, that the fewest flights move, and every printed figure.
- test/audit.py takes only the proposed allocation from the built program's report. It works out the limits, levels, tables and maps again from the CSV files, by a model in Python, and compares them. The model shares no code with the program, but it follows the same acoustic method, so it can't show that the method is right.
- That audit runs on the example, on 100 small random airports and on a large one. Each is audited with restrictions and without, and with a minimum move too. The audit checks every cell of the example's maps at a cap of 3, and at least a sample of the others'. slow/largest.sh runs it at the size above, and checks that neither exits nor a minimum move doubles the time.
- The audit also checks that no ring of flights could trade places and leave fewer moved.
- On the small airports with no minimum move, moving any single flight mustn't help, and no moved flight may be free to go back. A minimum that their usual proposal already keeps mustn't cost more than 0.1% of the gain and a tenth of a person.
- The tests in src/ compare levels with sums done by hand, and with adding up a flight 2 m at a time. They check that extra points on a track change nothing, and that levels don't jump from one place to the next. They compare the search with trying every allocation, on the 200 tiny airports that it was tuned on, on 1,000 others, on 500 with exits and bans, and on 400 with a minimum move. They compare the sharing of places among exits with trying every way.
