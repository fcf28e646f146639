# Reviews

## 2027-01-08, after `CAPACITY`
**No bug found.** All of this was tried on the built server. Each example starts a new one, with a manual clock and one lane unless it says otherwise.

- Capacity with pairs, tailgaters, exits, lapsing grants, faults, an evacuation and scans that race for the last place. Twenty callers who sent 4,000 `GRANT`s at once for 1,000 places got just 1,000.
- About 22,000 random scripts with up to two failed beams, checked against the true beams in every tick. Those who went in and out were always counted rightly, the panels closed on nobody, an evacuation took 400 ms at most, and no lane jammed. Another 6,000 with three or six failed beams gave no panic or jam, though people were miscounted, as NOTES.md allows.
- Odd numbers and text, blank, cut-off and overlong lines, callers who half close, a late watcher, a watcher in the middle of a line, a full server and a restart.
- At 100 lanes: 100,000 separate `ARRIVE`s, 400,000 ticket holders in all, 100,000 grants and a million walkers. The slowest was an hour's `STEP` with every beam out, at 7 s. The real clock kept up with 100,000 in the line.

### For the owner to decide
README.md or NOTES.md allows each of these, but it could hurt a user.
1. **Companions take the venue well past its licence.** At four lanes, `CAPACITY 100`, `ARRIVE 200 pair` and `STEP 3600000` end with 112 inside. At 100 lanes, `CAPACITY 5000` and `ARRIVE 100000 pair` end with 5,200. `CAPACITY` only says `places=0`, and no event says that the limit was passed.
2. **A restart lifts the capacity,** as well as forgetting the number inside and any evacuation. Grants are then unlimited until someone sets it again.
3. **A full server turns away a new caller's `EVACUATE`** with `ERR busy`. Silent watchers keep their places for ever. With a limit of 200 open files, 125 of them filled it.
4. **Three or more failed beams can leave the number inside wrong for good,** and the capacity now depends on it. After `CAPACITY 1`, one admission, faults in beams 8 to 11, `EVACUATE` and `WALK 1 out`, the one who leaves is reported as two people turning back. The empty venue then has `inside=1` and `places=0`.
5. **A grant that nobody can use holds a place while its lane is busy with exits.** At two lanes, send `CAPACITY 1`, `GRANT 1`, `MODE 1 out`, `WALK 1 out count=1000`, `ARRIVE 1` and `STEP 600000`. The ticket holder is still waiting after those ten minutes, with nobody inside and lane 2 idle.
6. **A watcher that doesn't read for a minute is cut off, and its `STEP` stops there.** NOTES.md says only that the step waits. At 100 lanes, with `ARRIVE 100000 bag`, an hour's `STEP` stopped at `time=36000`. The minute is the server library's default.
7. **Someone who obeys an evacuation can be accused.** `FAULT 1 beam11`, `WALK 1 out`, `EVACUATE`, `STEP 900`, `ALLCLEAR` and `STEP 5000` give `wrong_way`.

### What's called proved
Three slips, each planted in a copy, left every claim proved: a good scan that adds no walker, a scan that's always broken off before its time is up, and panels that don't open for an exit unless a grant is pending. The program has none of them. README.md now says that those parts are only tested.

## 2027-01-08, a second look
**No bug found.** This looked where the review above didn't, again on the built server, and its examples start in the same way. It didn't check what README.md calls proved.

- Ticket holders who are interrupted. 31,500 scripts put an evacuation, a fault, a change of mode or `CAPACITY 0` at each tick of their first 5 s. About 78,000 random ones mixed their options with evacuations, modes and faults, at up to three lanes. Each holder ended inside or at home as scripted, `CROWD` agreed with `TOTALS`, and nobody was called a tailgater in a script without pairs.
- Turning back, from 100 cm on, while up to two beams fail, are repaired and fail again. About 555,000 lone walkers and pairs, of whom two thirds turned, were all reported rightly.
- The real clock against the manual one. Three random scripts, each with a stall of 15 s, gave the same events on both. In another run, 300 watchers all got the same events.
- 200 callers' `STEP`s at once added up, and an `EVACUATE` among them was answered in 0.2 s. A watcher missed none of the 2.2 million events of another caller's `STEP`. `WATCH` was right at both ends of the last 200,000.
- A bad line in the middle of 55,000, callers who hang up right after `EVACUATE`, bad flags, and a shutdown during a `STEP`.
- One server took 1.2 million ticket holders, 12 evacuations and 12,000 watchers who reset their connections. Its memory stayed at 51 MB.

### For the owner to decide
The first four follow from the rules in README.md and NOTES.md, and the last is the server library's default. Each could hurt a user.
1. **Two dawdlers for each lane can keep everyone else out.** At four lanes, send `ARRIVE 8 stop=1,12000` and `ARRIVE 1000`. After three hours, `CROWD` has `waiting=1000 entered=0`. Without the eight, nobody waits as long as five minutes. NOTES.md says that such a holder scans again for ever, but not that the line behind them may then never move.
2. **The waits in `CROWD` leave out time spent stuck at a lane,** so a rehearsal can look far better than it was. At two lanes, send `MODE 1 both`, `ARRIVE 1`, `STEP 500`, `WALK 1 out count=1000` and `STEP 900000`. The holder takes over 14 minutes to get in, with lane 2 idle, and `wait_max` is 0.
3. **A spare grant lasts as long as its lane is busy, and hides someone without a ticket.** `ARRIVE 500`, `ARRIVE 20 pair` and `STEP 3600000` give `tailgaters=20`. Send `ARRIVE 20 turn=120` first, and they give `tailgaters=0`: the companions get in some nine minutes later, on the grants left over by those who went home. A holder who has to scan again leaves a spare too, so one ticket can admit two people.
4. **Someone who is coming in can block a lane's exit in an evacuation.** `ARRIVE 1 stop=100,600000`, `STEP 3000`, `EVACUATE`, `WALK 1 out count=100` and `STEP 540000` give `exited=0`, with the panels open. Tailgaters who are still queueing outside go first too. After `WALK 1 in tailgate count=1000` and `EVACUATE`, a `WALK 1 out` takes ten minutes.
5. **A connection that's kept ready for an evacuation can be dropped when the server fills,** if it has never sent anything. With a limit of 200 open files, open one, wait 7 s, and add watchers until one is refused. The first connection then gets `ERR busy`, and its `EVACUATE` isn't carried out. NOTES.md leads one to rely on a connection "that's already open".

## The owner's answer to both
The second look's first four findings are mended. Its fifth, and the first review's sixth, are now limits in README.md. The owner accepts the others as they are.
