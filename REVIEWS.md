# Reviews

## 2027-01-09, at c43471c
Two bugs, both with `--min-move`. No run panicked.

### Bug 1: one flight that's too few to move throws away nearly all of the gain
Take profiles.csv, noise.csv and annoyance.csv from example/, and add these:

    runways.csv        runway,strip,x_m,y_m,heading_deg,max_tailwind_kt,departures_per_hour
                       09,09/27,0,0,90,5,30
    tracks.csv         track,runway,x_m,y_m
                       town,09,3000,0
                       farms,09,3000,0
                       farms,09,6000,4000
                       sea,09,3000,0
                       sea,09,6000,-4000
    neighborhoods.csv  neighborhood,x_m,y_m,population
                       Town,9000,0,30000
                       Farms,7500,6000,300
    periods.csv        period,hours,wind_from_deg,wind_kt,penalty_db
                       day,24,90,5,0
    exits.csv          exit,track
                       NORTH,town
                       NORTH,farms
                       EAST,farms
                       EAST,sea
                       SOUTH,town
                       SOUTH,sea
    traffic.csv        period,aircraft,exit,track,flights
                       day,narrowbody,NORTH,town,200
                       day,narrowbody,EAST,farms,200
                       day,narrowbody,SOUTH,town,1

With `--cap 0.5` alone, it moves 198 NORTH flights to `farms`, 200 EAST flights to `sea`, and the one SOUTH flight to `sea`. The people annoyed fall from 8,639.7 to 77.3 (-99.1%).

**The right answer** for `--cap 0.5 --min-move 10` keeps the two large changes, and leaves the SOUTH flight on `town`. The ticket says that "flights that would make a smaller change stay on today's track", and that "leaving out a few small changes mustn't throw away the large ones". Moving 199 NORTH and 200 EAST flights leaves 77.4 people annoyed, and no level rises. The program finds that itself if the row `SOUTH,sea` is taken out of exits.csv.

**What it did:** it moved 24 NORTH flights and nothing else, which leaves 8,346.7 people annoyed (-3.4%), with no warning. `--min-move 2 --tries 2000` gives the same figures.

Rule 12 in NOTES.md can be read as forbidding the right answer, since moving the SOUTH flight would save one move. But the option forbids that move, and the ticket says which has to give way. This isn't NOTES.md's open question, as no flights are added to make a small change large enough: both changes are in the usual proposal.

### Bug 2: on a busy airport with exits, the option makes a run over 20 times as long
Take profiles.csv, noise.csv, annoyance.csv and neighborhoods.csv from example/, and run this in their folder. It makes four full strips, 12 tracks, eight exits and 78,840 flights, in rows of 300, 60 and 5.

    from math import cos, radians, sin
    def write(name, header, rows):
        with open(f"{name}.csv", "w") as file:
            print(header, *(",".join(map(str, row)) for row in rows), sep="\n", file=file)
    strips, types = 4, ["turboprop", "narrowbody", "widebody"]
    tracks, periods = range(3 * strips), range(6)
    write("runways", "runway,strip,x_m,y_m,heading_deg,max_tailwind_kt,departures_per_hour",
          [(s, s, 0, 300 * s, 50 * s, 5, 9) for s in range(strips)])
    write("tracks", "track,runway,x_m,y_m",
          [(t, t // 3, round(9000 * sin(a)), t // 3 * 300 + round(9000 * cos(a)))
           for t in tracks for a in [radians(t // 3 * 50 + t % 3 * 15 - 15)]])
    write("periods", "period,hours,wind_from_deg,wind_kt,penalty_db",
          [(p, 365, 0, 0, p % 3 * 5) for p in periods])
    write("exits", "exit,track", [((t + k) % 8, t) for t in tracks for k in range(3)])
    write("traffic", "period,aircraft,exit,track,flights",
          [(p, a, (t + k) % 8, t, [300, 60, 5][k])
           for p in periods for a in types for t in tracks for k in range(3)])

**The right answer:** `--cap 1` takes about 1.4 s on four cores (4.3 s of CPU), so adding `--min-move 10` should take about 3 s at most. The ticket says that "the option should at most double a run's time", and README.md gives 1.6 times as the slowest.

**What it did:** it took 30 to 32 s (95 to 99 s of CPU) on each of three runs. With `strips = 6` it took 67 s against 6 s. Random airports with full strips show it too: one with six strips took 87 s against 13 s, and one with four strips and no exits took three times as long.

### For the owner to decide
README.md or NOTES.md names each of these gaps. The figures are for example/, at a cap of 3 unless they say otherwise.
- **The search can stop well short.** At a cap of 1 it spares 504 people, but 541 with `--min-move 10` and 557 with `--tries 2000`. The default tries take only a quarter of a second.
- **Rule 12 with a minimum move** (the open question). At `--cap 0.5 --min-move 3000` it spares 21 people, where letting flights trade places would spare 49.
- **A bans.csv that's saved as Bans.csv is ignored** where file names are case-sensitive. The report puts 3,790 widebodies on runway 22, and the only sign is "0 bans".
- **Rises that the cap doesn't cover.** Seaview's nights rise by 5.1 dB, and an unlisted place at (9000, 6000) rises by 5.4 dB, to 45.7.
- **Slips that still pass.** Runway 27 with the strip `27/09` and a heading of 272 gets a capacity of its own. Thrusts given as fractions pass against a table that starts at 0.

### What I tried
- The example at 30 caps and 15 minimums, and wrong values of `--min-move`.
- About 2,500 small random airports and 300 mid-sized ones, each with several minimums, looking for panics, slow runs and a stricter minimum that did better.
- About 2,200 more against a separate search by annealing. It beat the program by over 15% of the gain (and three people) just once, and broke rule 12 to do so.
- Each file doubled, reversed and cut short. Byte-order marks, line endings, quotes, repeated columns, odd names and numbers, links, and a study inside another. A file that's cut inside its last number is read as it stands, which nothing could detect.
- A billion flights, 19,600 neighborhoods, a track of 5,000 points, and README.md's largest airport, which took 46 s.

## 2027-01-09, a second review, at f67e037
Two more bugs. In each, the report says that nothing kinder than today was found, when a much kinder allocation keeps every rule. README.md allows the search to miss the best allocation, but these miss the whole gain. No run panicked. The code hasn't changed, so bugs 1 and 2 above still stand.

### Bug 3: with a curve that counts the people above a level, a loud town is left under its track
Take profiles.csv and noise.csv from example/, and add these. The curve counts everyone at 55 dB or more, as a noise contour does.

    runways.csv        runway,strip,x_m,y_m,heading_deg,max_tailwind_kt,departures_per_hour
                       09,09/27,0,0,90,5,40
    tracks.csv         track,runway,x_m,y_m
                       town,09,3000,0
                       sea,09,3000,0
                       sea,09,6000,-4000
    neighborhoods.csv  neighborhood,x_m,y_m,population
                       Town,7000,0,30000
    annoyance.csv      level_db,percent_annoyed
                       54,0
                       55,100
    periods.csv        period,hours,wind_from_deg,wind_kt,penalty_db
                       day,12,90,5,0
                       evening,4,90,5,5
                       night,8,90,5,10
    traffic.csv        period,aircraft,track,flights
                       day,turboprop,town,50
                       day,narrowbody,town,50
                       day,widebody,town,50
                       evening,turboprop,town,15
                       evening,narrowbody,town,15
                       evening,widebody,town,15
                       night,turboprop,town,5
                       night,narrowbody,town,5
                       night,widebody,town,5

**The right answer** for `--cap 3` sends the flights over the sea, and spares all 30,000 people. SPEC.md asks it to "lower the total on the user's annoyance curve", and nobody else could lose. Given every flight on `sea` as today's traffic, the program itself puts Town at 44.19 dB, with nobody annoyed.

**What it did:** it moved no flights, left Town at 66.56 dB, and printed "30,000.0 people today, 30,000.0 as proposed (nothing kinder than today was found)".

With Town at 9000, where it gets 63.65 dB, it spares everyone, so it's the worst-hit places that are given up on. `--tries 2000` solves the case above. But with Town at 9000, twice the flights and the curve `44,0` and `45,100`, even `--tries 20000` finds nothing, though `sea` would give 40.29 dB. A curve that levels off below 100% fails too, such as `50,0`, `55,30` and `90,30`.

### Bug 4: at a cap of 0, it finds nothing where over 1,800 people could be spared
Copy example/, delete the rows for Westgate and Canal Side from neighborhoods.csv, and run it with `--cap 0`, which asks what can be done if nobody may lose.

**The right answer** is at least as kind as these moves, which take the people annoyed from 21,486.5 to 19,647.2 (-8.6%). No level rises, by test/model.py. Given the result as today's traffic, the program accepts it and prints that figure. It's a short list, and not the best: with fractions of flights, a linear program spares about 4,500.

    period            aircraft    exit   from           to             flights
    evening-westerly  widebody    WEST   west-straight  west-south     1138
    evening-easterly  turboprop   WEST   east-north     river          228
    evening-light     turboprop   EAST   east-straight  hills          279
    evening-light     widebody    WEST   west-straight  west-south     570
    night-westerly    turboprop   EAST   coast          west-north     38
    night-westerly    widebody    WEST   west-straight  west-south     209
    night-easterly    narrowbody  EAST   hills          east-straight  38
    night-light       turboprop   EAST   east-straight  hills          108
    night-light       turboprop   NORTH  river          east-straight  75
    night-light       narrowbody  WEST   west-straight  west-south     518
    night-light       narrowbody  SOUTH  west-straight  west-south     216
    night-light       narrowbody  SOUTH  moor           west-south     16
    night-light       narrowbody  EAST   east-straight  west-north     20
    night-light       narrowbody  EAST   east-straight  coast          7
    night-light       widebody    WEST   west-straight  west-south     207

**What it did:** it moved no flights, and said that nothing kinder than today was found, even with `--tries 20000`.

It isn't only this study. Of 400 random airports at a cap of 0, it found nothing on 15 where the linear program spared over five people, though whole flights may not always allow that. On the worst, with no exits or bans, whole flights could spare 1,807 of 31,288. There it also spared just 44 at a cap of 0.01, where 2,539 was possible.

### For the owner to decide
- **Moves in different periods can cancel out.** At a cap of 3, the example sends 1,418 SOUTH narrowbodies from `moor` to `west-straight` in `day-westerly`, and at least as many the other way in `day-light`. Undoing both keeps every limit and changes no level, so 2,836 of its 27,490 moves are for nothing. Rule 12 only looks within a period.
- **A looser cap can do worse, by more than README.md's 2.5%.** Give the example the curve `40,0`, `44.99,0`, `45,9.4`, `50,17.9`, `55,26.7`, `60,36` and `70,55.5`, which counts nobody below 45 dB. It spares 442.5 people at a cap of 0.1, but 393.1 at 0.5, where the linear program spares 621.
- **Large studies can take minutes, with no sign of progress.** README.md's largest airport took 97 s here, 197 s at a cap of 0, and 324 s with its daytime strips full. This machine's speed varied by about two times, so those are rough.

### What I tried
The first review looked mostly at `--min-move` and at damaged files, so I looked at the usual search, the annoyance curve and the study's size.
- The example with eight curves (smooth, banded and steps) at 11 caps, with exits and without. At a cap of 0, also with one or two neighborhoods left out.
- 400 random airports at three caps, against a separate search by linear programming. At caps of 0.5 and 3, the program never fell short by over a quarter of the gain (and five people).
- test/audit.py on 300 more, with those curves, full strips, bans, minimum moves and caps up to 100. All passed.
- 150 tracks, 100 types, 40 exits, and the example cut into 8,757 periods of about an hour.
- Thousands separators, short rows, wildcards in bans, odd spellings of `--cap`, a linked folder, a full disk and a single core. I read the acoustics, the maps and the tables, and found nothing wrong.
