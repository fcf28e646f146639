# Reviews

## 2027-01-08, after `CAPACITY`
**No bug found.** All of this was tried on the built server. Each example starts a new one, with a manual clock and one lane unless it says otherwise.

- Capacity with pairs, tailgaters, exits, lapsing grants, faults, an evacuation and scans that race for the last place. Twenty callers who sent 4,000 `GRANT`s at once for 1,000 places got just 1,000.
- About 22,000 random scripts with up to two failed beams, checked against the true beams in every tick. Those who went in and out were always counted rightly, the panels closed on nobody, an evacuation took 400 ms at most, and no lane jammed. Another 6,000 with three or six failed beams gave no panic or jam, though people were miscounted, as NOTES.md allows.
- Odd numbers and text, blank, cut-off and overlong lines, callers who half close, a late watcher, a watcher in the middle of a line, a full server and a restart.
- At 100 lanes: 100,000 separate `ARRIVE`s, 400,000 ticket holders in all, 100,000 grants and a million walkers. The slowest was an hour's `STEP` with every beam out, at 7 s. The real clock kept up with 100,000 in the line.

### For the owner to decide
README.md or NOTES.md allows each of these, but it could hurt a user.
1. **Companions take the venue well past its licence.** At four lanes, `CAPACITY 100`, `ARRIVE 200 pair` and `STEP 3600000` end with 112 inside. At 100 lanes, `CAPACITY 5000` and `ARRIVE 100000 pair` end with 5,200. `CAPACITY` only says `places=0`, and no event says that the limit was passed.
2. **A restart lifts the capacity,** as well as forgetting the number inside and any evacuation. Grants are then unlimited until someone sets it again.
3. **A full server turns away a new caller's `EVACUATE`** with `ERR busy`. Silent watchers keep their places for ever. With a limit of 200 open files, 125 of them filled it.
4. **Three or more failed beams can leave the number inside wrong for good,** and the capacity now depends on it. After `CAPACITY 1`, one admission, faults in beams 8 to 11, `EVACUATE` and `WALK 1 out`, the one who leaves is reported as two people turning back. The empty venue then has `inside=1` and `places=0`.
5. **A grant that nobody can use holds a place while its lane is busy with exits.** At two lanes, send `CAPACITY 1`, `GRANT 1`, `MODE 1 out`, `WALK 1 out count=1000`, `ARRIVE 1` and `STEP 600000`. The ticket holder is still waiting after those ten minutes, with nobody inside and lane 2 idle.
6. **A watcher that doesn't read for a minute is cut off, and its `STEP` stops there.** NOTES.md says only that the step waits. At 100 lanes, with `ARRIVE 100000 bag`, an hour's `STEP` stopped at `time=36000`. The minute is the server library's default.
7. **Someone who obeys an evacuation can be accused.** `FAULT 1 beam11`, `WALK 1 out`, `EVACUATE`, `STEP 900`, `ALLCLEAR` and `STEP 5000` give `wrong_way`.

### What's called proved
Three slips, each planted in a copy, left every claim proved: a good scan that adds no walker, a scan that's always broken off before its time is up, and panels that don't open for an exit unless a grant is pending. The program has none of them. README.md now says that those parts are only tested.
