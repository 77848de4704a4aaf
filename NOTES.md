# Notes

## Open questions about the spec
- Should `--min-move` be allowed to move extra flights, just to make a change large enough? Ten flights to one exit could go one way and 13 to another come back, which changes two tracks by three. Rule 12 forbids that, and the ticket doesn't name it, so it's kept. That can leave out a kinder allocation.

## Rules that must always hold
1. No flight is lost, added or split: each aircraft type has exactly as many whole flights in each period as it has today.
2. No runway gets more departures in a period than it can take.
3. No flight takes off with more tailwind than its runway allows.
4. No neighborhood's level rises by more than the agreed cap.
5. The proposal never annoys more people than today's traffic does.
6. The levels, maps, gains and losses that are printed are those of the allocation that's printed.
7. No row of a study's file is ever read as part of another row.
8. No report rests on a thrust below half of the lowest in its type's noise table, or above one and a half times the highest.
9. Two runways that face each other never get more departures between them than one strip has room for.
10. Every flight keeps its exit: in each period, each type has exactly as many whole flights to each exit as today, all on tracks that serve it.
11. No flight is ever proposed where a ban forbids it.
12. Flights never just trade places: each track's places are shared among the exits so that the fewest flights move.
13. An exits.csv or a bans.csv that's there but can't be read never counts as absent.
14. A study with neither file and no `exit` column gets the report that it got before there were exits and bans, as quickly, unless `--min-move` is given.
15. With `--min-move N`, no row's Proposed differs from its Today by 1 to N - 1 flights.
16. Without `--min-move`, every report is the one from before there was that option, and as quick.

## Other rules
- Rises are measured from today's traffic. A study whose traffic already breaks a capacity, a tailwind limit or a ban, or is on a track that doesn't serve its exit, is refused.
- The cap is on one level, the average over all periods with their penalties. So a neighborhood's nights alone can rise by more, if its days get quieter.
- The cap holds at every listed neighborhood, however quiet or empty, and nowhere else.
- A flight may take any track that serves its exit and that no ban forbids. Without exits.csv, every track serves it.
- Two bans are repeats only if all four of their cells are the same. A row of bans.csv that's wholly blank is skipped, as in any file. A bans.csv with no rows still needs its four columns, and an exits.csv needs rows.
- An exit counts in the summary even if it has no flights, and a ban even if it forbids nothing new.
- A strip's directions share its capacity, and each has its own tailwind limit.
- With `--min-move`, the proposal isn't just the usual one with rows struck out. A small change may be made larger, or other flights moved in its place, if that's kinder than leaving it out.
- Any gain, however small, may move flights, even one that's only rounding between two drawings of the same track.
- Nobody is taken to be closer than 30 m to an aircraft.
- A rise or a tailwind that's exactly at its limit is allowed. Each comparison leaves a billionth of a dB or a knot for rounding.
- A noise table that gets louder with distance is refused.
- In telling whether runways face each other, a billionth of a degree and a millionth of a meter are left for rounding. Runways that start abreast, or at the same point, don't face each other. There's no limit on how far apart they may be, so two separate strips in one line may have to share a name and a capacity.
- A track's first leg has to be within 20° of its runway's heading, and it can't turn by more than 160° at one point, so a U-turn takes two. That catches most tracks that name the wrong runway, but not a parallel runway's, nor one whose only point is on the strip.
- A track's point within 1 m of the one before is dropped. One that repeats an earlier point is refused.
- A repeated name or traffic row is refused, and so are a study with no flights and an annoyance curve that falls.
- A moved flight is put back on today's track if that, by itself, keeps the limits and any minimum move, and annoys nobody more. So is a chain of them to different exits, in which each takes the place that the next one leaves. Groups that can only go back by making room for each other stop after at most about 100,000 turns. If nothing kinder is found, the proposal is today's traffic.
- The maps cover every neighborhood and runway, and are blank below 40 dB. Only the most populous neighborhood in a cell can get a letter, and the 26 most populous of those do.
- A noise table is extrapolated to any distance, and to the thrusts that rule 8 allows. The study is refused if that gives a neighborhood an SEL outside -500 to 250 dB.
- A study's file can't be a link to a place outside its folder.
- Each number has a range that's far wider than a real airport needs, and the message for one outside it gives the range. Hours and hourly rates may have four decimals.
