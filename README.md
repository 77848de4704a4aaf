# share-noise

Shares an airport's departures among its runways and tracks so that fewer people are annoyed, while no neighborhood's level rises by more than an agreed cap. It prints the allocation, the runways' use, the neighborhoods that gain or lose, and maps of the noise before and after.

    stet build -o tmp/share-noise
    tmp/share-noise example --cap 3

example/ is a made-up airport. Its report begins:

    == Summary ==
    Departures      102,240 in 8,760 hours, with 58,945 moved
    Highly annoyed  25,494.4 people today, 22,004.2 as proposed (-13.7%)
    Largest rise    3.00 dB, with a cap of 3.00 dB

`--cap` is in dB, with up to two decimals. `--tries N` sets how many times to search. The same study and options always give the same report. The exit code is 1 for a mistake in the study, 2 for a wrong option or a file that can't be read, and 3 if output was lost.

## A study
A study is a folder of eight CSV files in UTF-8. Columns may be in any order, and others are ignored. Places are in meters east (`x_m`) and north (`y_m`) of any origin, and directions are in degrees clockwise from that north.

| File | Columns | Each row is |
|-|-|-|
| runways.csv | runway, strip, x_m, y_m, heading_deg, max_tailwind_kt, departures_per_hour | One direction of a strip, and where its takeoff roll starts. Runways on the same strip share one capacity. |
| tracks.csv | track, runway, x_m, y_m | The next point of a track, after the start of the roll. A track goes straight on past its last point. |
| profiles.csv | aircraft, distance_m, height_m, speed_kt, thrust | The next point of a type's climb, from distance 0. The last point is held from there on. |
| noise.csv | aircraft, thrust, distance_m, sel_db | The sound exposure level (SEL) of a straight flyover at 160 kt. Thrust is in any unit, the same as in the profile. |
| neighborhoods.csv | neighborhood, x_m, y_m, population | A neighborhood, as a single point. |
| periods.csv | period, hours, wind_from_deg, wind_kt, penalty_db | One time of day in one wind, such as westerly nights, and how many of the study's hours it takes. |
| traffic.csv | period, aircraft, track, flights | The departures that are expected in all of those hours, on the track that they take today. |
| annoyance.csv | level_db, percent_annoyed | The next point of the annoyance curve. Beyond its ends it keeps its slope, until it reaches 0 or 100. |

Levels are averaged over all the periods' hours, so **list the hours without flights too**, such as a curfew. Penalties of 0, 5 and 10 dB for day, evening and night give Lden. A strip's capacity in a period is its rate times the hours, rounded down.

## What to expect
**The levels are for comparing allocations.** A flight's SEL comes from its noise table at its closest approach, corrected for its speed, the shape of its path and the ground's absorption. That's simpler than ECAC Doc 29: the ground is flat, flights don't spread around their tracks, the wind doesn't change a climb, and there are no arrivals. It hasn't been compared with measurements.

**The cap protects the listed points.** Places between them can rise by more, as the map of the change shows. List every place that matters, with a population of 0 if need be.

**The allocation is the best that was found,** and a better one may exist, even at a tiny airport. On tiny airports that it wasn't tuned on, where every allocation can be tried, the search missed the best one once in 1,000 in the tests, and twice in 916 in a review, by up to 0.8%. More `--tries` can help. The example takes under a second. An airport with 24 periods, 30 aircraft types, 36 tracks and 2,000 neighborhoods takes about 45 seconds on four cores.

## What's proved, and what's tested
These rules are checked on every run, and the check is proved to pass only an allocation that keeps them. If the search ever broke one, the program would stop and print no report.
- Each aircraft type has exactly as many whole flights in each period as it has today.
- No strip has more departures in a period than its capacity.
- No flight uses a runway that's closed by its tailwind. Working out which are closed is only tested.
- No neighborhood's level rises by more than the cap, and no more people are annoyed than today. Working out the levels and the annoyance is only tested.

Reading the files, the search, and the printed tables and maps are only tested. The tests compare levels with sums done by hand, and plans with a separate model of the rules. They compare the search with trying every allocation, on the 200 tiny airports that it was tuned on and on 1,000 others. test/large.py audits the built program's report on a large airport, and slow/largest.sh does so at the size above.
