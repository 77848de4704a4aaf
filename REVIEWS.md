# Reviews

## 2027-01-09, at c43471c
Two bugs, both with `--min-move`. No run panicked.

### Bug 1: one flight that's too few to move throws away nearly all of the gain
Take profiles.csv, noise.csv and annoyance.csv from example/, and add these:

    runways.csv        runway,strip,x_m,y_m,heading_deg,max_tailwind_kt,departures_per_hour
                       09,09/27,0,0,90,5,30
    tracks.csv         track,runway,x_m,y_m
                       town,09,3000,0
                       farms,09,3000,0
                       farms,09,6000,4000
                       sea,09,3000,0
                       sea,09,6000,-4000
    neighborhoods.csv  neighborhood,x_m,y_m,population
                       Town,9000,0,30000
                       Farms,7500,6000,300
    periods.csv        period,hours,wind_from_deg,wind_kt,penalty_db
                       day,24,90,5,0
    exits.csv          exit,track
                       NORTH,town
                       NORTH,farms
                       EAST,farms
                       EAST,sea
                       SOUTH,town
                       SOUTH,sea
    traffic.csv        period,aircraft,exit,track,flights
                       day,narrowbody,NORTH,town,200
                       day,narrowbody,EAST,farms,200
                       day,narrowbody,SOUTH,town,1

With `--cap 0.5` alone, it moves 198 NORTH flights to `farms`, 200 EAST flights to `sea`, and the one SOUTH flight to `sea`. The people annoyed fall from 8,639.7 to 77.3 (-99.1%).

**The right answer** for `--cap 0.5 --min-move 10` keeps the two large changes, and leaves the SOUTH flight on `town`. The ticket says that "flights that would make a smaller change stay on today's track", and that "leaving out a few small changes mustn't throw away the large ones". Moving 199 NORTH and 200 EAST flights leaves 77.4 people annoyed, and no level rises. The program finds that itself if the row `SOUTH,sea` is taken out of exits.csv.

**What it did:** it moved 24 NORTH flights and nothing else, which leaves 8,346.7 people annoyed (-3.4%), with no warning. `--min-move 2 --tries 2000` gives the same figures.

Rule 12 in NOTES.md can be read as forbidding the right answer, since moving the SOUTH flight would save one move. But the option forbids that move, and the ticket says which has to give way. This isn't NOTES.md's open question, as no flights are added to make a small change large enough: both changes are in the usual proposal.

### Bug 2: on a busy airport with exits, the option makes a run over 20 times as long
Take profiles.csv, noise.csv, annoyance.csv and neighborhoods.csv from example/, and run this in their folder. It makes four full strips, 12 tracks, eight exits and 78,840 flights, in rows of 300, 60 and 5.

    from math import cos, radians, sin
    def write(name, header, rows):
        with open(f"{name}.csv", "w") as file:
            print(header, *(",".join(map(str, row)) for row in rows), sep="\n", file=file)
    strips, types = 4, ["turboprop", "narrowbody", "widebody"]
    tracks, periods = range(3 * strips), range(6)
    write("runways", "runway,strip,x_m,y_m,heading_deg,max_tailwind_kt,departures_per_hour",
          [(s, s, 0, 300 * s, 50 * s, 5, 9) for s in range(strips)])
    write("tracks", "track,runway,x_m,y_m",
          [(t, t // 3, round(9000 * sin(a)), t // 3 * 300 + round(9000 * cos(a)))
           for t in tracks for a in [radians(t // 3 * 50 + t % 3 * 15 - 15)]])
    write("periods", "period,hours,wind_from_deg,wind_kt,penalty_db",
          [(p, 365, 0, 0, p % 3 * 5) for p in periods])
    write("exits", "exit,track", [((t + k) % 8, t) for t in tracks for k in range(3)])
    write("traffic", "period,aircraft,exit,track,flights",
          [(p, a, (t + k) % 8, t, [300, 60, 5][k])
           for p in periods for a in types for t in tracks for k in range(3)])

**The right answer:** `--cap 1` takes about 1.4 s on four cores (4.3 s of CPU), so adding `--min-move 10` should take about 3 s at most. The ticket says that "the option should at most double a run's time", and README.md gives 1.6 times as the slowest.

**What it did:** it took 30 to 32 s (95 to 99 s of CPU) on each of three runs. With `strips = 6` it took 67 s against 6 s. Random airports with full strips show it too: one with six strips took 87 s against 13 s, and one with four strips and no exits took three times as long.

### For the owner to decide
README.md or NOTES.md names each of these gaps. The figures are for example/, at a cap of 3 unless they say otherwise.
- **The search can stop well short.** At a cap of 1 it spares 504 people, but 541 with `--min-move 10` and 557 with `--tries 2000`. The default tries take only a quarter of a second.
- **Rule 12 with a minimum move** (the open question). At `--cap 0.5 --min-move 3000` it spares 21 people, where letting flights trade places would spare 49.
- **A bans.csv that's saved as Bans.csv is ignored** where file names are case-sensitive. The report puts 3,790 widebodies on runway 22, and the only sign is "0 bans".
- **Rises that the cap doesn't cover.** Seaview's nights rise by 5.1 dB, and an unlisted place at (9000, 6000) rises by 5.4 dB, to 45.7.
- **Slips that still pass.** Runway 27 with the strip `27/09` and a heading of 272 gets a capacity of its own. Thrusts given as fractions pass against a table that starts at 0.

### What I tried
- The example at 30 caps and 15 minimums, and wrong values of `--min-move`.
- About 2,500 small random airports and 300 mid-sized ones, each with several minimums, looking for panics, slow runs and a stricter minimum that did better.
- About 2,200 more against a separate search by annealing. It beat the program by over 15% of the gain (and three people) just once, and broke rule 12 to do so.
- Each file doubled, reversed and cut short. Byte-order marks, line endings, quotes, repeated columns, odd names and numbers, links, and a study inside another. A file that's cut inside its last number is read as it stands, which nothing could detect.
- A billion flights, 19,600 neighborhoods, a track of 5,000 points, and README.md's largest airport, which took 46 s.
