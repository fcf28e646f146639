# Stadium entry gates

This program lets a venue's admissions team try its entry gates under a crowd before opening day. It's a TCP server that plays a row of lanes, each with a row of light beams and a pair of swinging panels. You send it people, break lanes and order evacuations. It tells you who got in, who slipped through without a ticket and how long everyone waited.

Each lane's gate sees only its beams. From those it tells passages from tailgating, turning back and luggage, and decides when to close.

## Words used here
- A **caller** is anyone who connects and sends commands. A **watcher** is a caller who has asked to be sent each event as it happens.
- A **grant** is permission for one person to enter by one lane. It's **pending** until someone is admitted on it, or it **lapses** and is reported as unused.
- A **tailgater** is someone who comes in without a grant. They count as inside, but not as admitted.
- A **ticket holder** is a simulated person who finds a lane and gets a grant without a caller's help.
- A **reader** is the ticket scanner that stands outside each lane's beams. Scanning a good ticket there makes a grant.
- A **spare** is the grant that a ticket holder leaves behind if they scan a good ticket and then don't enter.

## Rehearsing a crowd
Are four lanes enough? In this rehearsal, 2,000 ticket holders arrive in a quarter of an hour, a scan takes 2 s, and a lane breaks after five minutes. Run these lines in bash, from the top of the project. Times are in milliseconds.

    stet build
    tmp/main --port 7000 --lanes 4 --clock manual &
    sleep 1
    exec 3<>/dev/tcp/127.0.0.1/7000
    ask() { echo "$*" >&3; head -n 1 <&3; }
    ask ARRIVE 2000 over=900000 scan=2000
    ask STEP 300000
    ask FAULT 1 motor
    ask STEP 1500000
    ask CROWD
    kill $!

After the build's own messages, the server says that it's listening, and then gives five replies.

    listening on 127.0.0.1:7000
    OK
    OK time=300000
    OK
    OK time=1800000
    OK expected=0 waiting=0 at_lanes=0 entered=2000 gone=0 longest_line=516 wait_mean=138476 wait_95=324460 wait_max=347240

The line grows to 516, and the longest wait is nearly six minutes. Run it again with `--lanes 6`, and the last reply shows that nobody waits as long as a second.

    OK expected=0 waiting=0 at_lanes=0 entered=2000 gone=0 longest_line=1 wait_mean=0 wait_95=0 wait_max=760

The server listens only on 127.0.0.1 and has no sign-in. It saves nothing, so it starts empty each time. It has 1 to 100 lanes, and 4 by default. Time passes by itself, in ticks of 20 ms. With `--clock manual` it passes only by `STEP`, so that a script gives the same result every time.

## Watching one lane
You can also make grants and script people yourself. Here there's one grant. The first person backs out, the second pulls a case, and the third follows close behind. Start a new server as above, connect with a client such as `nc 127.0.0.1 7000`, and type the lines that are marked `>`.

    > WATCH
    OK next=1
    > GRANT 1
    EVENT 1 time=0 lane=1 granted grant=1
    OK grant=1
    > WALK 1 in turn=120
    OK
    > WALK 1 in bag
    OK
    > WALK 1 in tailgate
    OK
    > STEP 10000
    EVENT 2 time=400 lane=1 opened
    EVENT 3 time=2400 lane=1 turned_back to=outside
    EVENT 4 time=4800 lane=1 admitted grant=1 inside=1
    EVENT 5 time=5300 lane=1 luggage
    EVENT 6 time=5900 lane=1 tailgater inside=2
    EVENT 7 time=6280 lane=1 closed
    OK time=10000
    > STATUS 1
    OK mode=in panels=closed grants=0 walkers=0 beams=.................... faults=none
    > TOTALS
    OK inside=2 admitted=1 tailgaters=1 exited=0 wrong_way=0 turned_back=1 granted=1 unused=0 luggage=1 evacuating=false time=10000

## A lane

    outside   0 1 2 3 4 5 6 7 [8 9 | 10 11] 12 13 14 15 16 17 18 19   inside

A lane is 200 cm long, with a beam every 10 cm. The panels are in the middle, beside beams 8 to 11, and take 400 ms to swing. A case blocks two beams, a person four, and two people pressed together eight.

The panels open for a grant, or for someone who may leave. They stay open until that person and their luggage are out of the lane. But if someone without permission is next, they close as soon as the beams beside them are clear.

## Ticket holders
Ticket holders wait in one line, in order of arrival, and the head of the line takes the free reader at the lowest lane. A good ticket lapses the spares at its lane, and then acts as `GRANT` and `WALK lane in` would. Those who have a bad ticket, or back out by their own `turn`, go home. Anyone else who doesn't get in goes back to their place in the line, and scans again, after which they walk without their `stop`. NOTES.md has the finer rules.

## A full venue
`CAPACITY` stops grants at a licensed number. The places left are the capacity, less the number inside and the pending grants of all lanes, and never fewer than 0. So one can come back when someone leaves or a grant lapses.

While none is left, `GRANT` answers `ERR venue_full`, unless it has another reason to refuse. Ticket holders wait in their line, and go on by themselves once there's a place. Lowering the capacity sends nobody out, and takes back no grant. Tailgaters and ticket holders' companions come in without a grant, so they can take the number inside past the capacity.

## Commands
A request is one line of up to 1,024 bytes. The reply is `OK …`, or `ERR reason explanation` if nothing was done. A line that isn't a command also closes the connection. Lanes are numbered from 1. A time is in milliseconds, and is a multiple of 20, from 20 up to an hour.

| Command | What it does |
|-|-|
| `GRANT lane` | Grants one entry. Each lane numbers its own grants, and holds up to 1,000. One lapses once the lane has stood empty for a total of 10 s, or sooner if a scan takes it in place of a spare. |
| `MODE lane in\|out\|both\|closed` | Sets the lane's direction, which is `in` at first. Entry needs a grant, and exit doesn't. |
| `WALK lane in\|out [options]` | Adds to the lane's queue, which holds 10,000. People go in the order they were scripted. They wait at the panels to be let through, and give up after 10 s. |
| `ARRIVE N [options]` | Sends 1 to 100,000 ticket holders, even in an evacuation. No more than 100,000 may be expected, waiting or at lanes at once. |
| `FAULT lane motor\|beam0…beam19` | Breaks a part, which takes the lane out of service. |
| `REPAIR lane` | Mends all of its faults. |
| `EVACUATE`, `ALLCLEAR` | Opens every lane for exit, and returns them to their modes. Meanwhile, those who were coming in go back, unless they've reached the panels, and make no `stop`. |
| `CAPACITY N\|none` | Sets the venue's capacity, from 0 to 1,000,000, or lifts it, even in an evacuation. There's none at first. |
| `CAPACITY` | Answers `OK capacity=N places=N`, or `OK capacity=none places=none`. |
| `STATUS lane` | Shows the lane. Its panels are `closed`, `opening`, `open`, `closing` or `ajar`, and `#` is a beam that someone is blocking. |
| `TOTALS` | Shows the number inside, and the counts for all lanes. |
| `CROWD` | Shows where the ticket holders are, and how long they waited. |
| `WATCH [number]` | Sends events on this connection from now on, or from that event on. They come before the reply to the command that caused them. The last 200,000 are kept, and `MISSED n` stands for older ones. |
| `STEP ms` | Moves a manual clock on. |

| Option of `WALK` | The person |
|-|-|
| `count=N` | is followed by others with the same script, N in all |
| `pace=slow\|normal\|brisk\|run` | moves at 0.5, 1 (the default), 1.5 or 3 m/s |
| `bag`, `bag=CM` | pulls a case 30 cm behind, or 20 to 80 |
| `tailgate`, `tailgate=CM` | follows 20 cm behind the one ahead, or 20 to 80, and goes through panels that are at least half open without waiting for permission |
| `pair` | is two people, pressed together |
| `stop=CM,MS` | stands still for a time, 1 to 200 cm into the lane |
| `turn=CM` | backs out from 1 to 200 cm into the lane |

| Option of `ARRIVE` | Meaning |
|-|-|
| `over=MS` | Person k, from 0, arrives in the first tick that's more than k × MS ÷ N after the command. Without it, all arrive in the next tick. |
| `scan=MS` | How long a scan takes, 1,000 by default. |
| `invalid` | Their tickets are bad. |
| `pace`, `bag`, `stop`, `turn`, `pair` | As for `WALK`. A pair is one ticket holder and a companion without a ticket. |

| Field of `CROWD` | Meaning |
|-|-|
| `expected`, `waiting`, `at_lanes` | How many are yet to arrive, in the line, and at a reader or in a lane or its queue. |
| `entered`, `gone` | How many are inside, with their cases, and how many went home. |
| `longest_line` | The highest `waiting` at the end of any tick. |
| `wait_mean`, `wait_95`, `wait_max` | The waits of those who have entered: the mean, rounded down, the smallest that at least 95% didn't exceed, and the longest. All are 0 until someone enters. A wait is the time from arrival to the start of the last scan, plus any from the tick after its grant to the tick in which they last stepped into the lane. |

| Event | Meaning |
|-|-|
| `admitted grant=G inside=N`, `tailgater inside=N` | Someone came in, with a grant or without. |
| `exited inside=N`, `wrong_way inside=N` | Someone left, with permission or without. |
| `turned_back to=outside\|inside` | Someone left the lane by the end at which they came in. |
| `luggage` | A case went through. |
| `granted grant=G`, `unused grant=G` | A grant was issued, or lapsed. |
| `rejected` | A reader refused a bad ticket. |
| `opened`, `closed`, `reversed` | The panels finished a swing, or stopped closing to open again. |
| `mode to=M`, `fault part=P`, `repaired`, `evacuation`, `all_clear`, `capacity to=N\|none` | A caller gave that order. The last three have `lane=all`. |

## Limits to plan for
- **Send a command on the connection that you keep for an evacuation.** A server that's full of connections answers a new caller with `ERR busy`, whatever it came to say, and can do the same to an open connection that has never sent anything. It keeps one that has sent a command, such as `TOTALS`. Repeat that within every hour, since an hour of silence closes any connection that isn't watching.
- **A watcher has to keep reading.** One that reads nothing for a minute while events are waiting can be cut off. Its own `STEP` waits meanwhile, and stops where it is if the watcher is cut off or hangs up. Any other caller's `STEP` may also stop early if that caller goes away. `TOTALS` shows the time that it reached.
- **Someone can still get in on a spare grant.** A spare lapses at its lane's next good scan, if its time hasn't run out by then. Whoever comes before that scan can use it, even a tailgater or a companion, and is reported as `admitted`.
- **A grant that nobody can use still takes a place.** A pending grant holds a place for as long as its lane is busy with exits.
- **Repair failed beams promptly.** Three or more failed beams in a lane can leave the number inside wrong for good.

## What's proved
`stet prove` proves these rules for any readings of the beams, any faults and any orders. They're about what the gates see and count, so "the number inside" means the gates' count. They cover the calls that return, and don't say that the server never panics.
- **The panels.** They never move toward closed while a beam beside them is blocked or has failed. Only `REPAIR` clears a fault.
- **Evacuation.** `EVACUATE` is always taken, and only `ALLCLEAR` ends it. From 400 ms after it, on the simulation's clock, every lane is fully open. Someone from outside who hears the order doesn't stand for a `stop`, and turns to back out unless they've reached the panels.
- **One grant, one passage.** Each admission spends one grant, and nothing else spends one. Each grant that's no longer pending has been reported just once, as admitted or as unused. Apart from the spares that a scan ends, none lapses while a working beam in its lane is blocked.
- **Backing out.** If a gate sees someone leave by the end at which they came in, it counts no passage and spends no grant. Once the lane is empty, no grant is still set aside for them.
- **Tailgaters and luggage.** Each person or case that a gate sees leave is reported as what the gate took it for. No others are reported.
- **Reports.** In each tick, a gate is given its own lane's beams as they are. All that it and the lane's reader report becomes an event once, in order and under that lane. A tick makes no other events.
- **Totals.** Each count in `TOTALS` is the number of such events so far, and `granted` is `admitted` plus `unused` plus all pending grants. The number inside changes only by a reported passage, and then by one, but never goes below 0.
- **Ticket holders add up.** The first five counts of `CROWD` always add up to all who were sent, and `entered` and `gone` never fall.
- **One good scan, one grant.** A scan that lasts its full time finishes, unless its lane would refuse a `GRANT` or a `WALK`. A good ticket then makes exactly one grant, and a bad one is `rejected`. A tick makes no other grant.
- **Spares.** After any order or tick, a lane has no more spares than pending grants beyond those that it counts as needed. A good scan lapses them just before its grant, unless they're set aside for someone, and lapses no more grants than that. So it takes none that's counted as needed.
- **No idle readers.** After a tick, `waiting` is 0 unless every lane has someone scanning, has a queue or would refuse a `GRANT`.
- **No grant while full.** After any order or tick that makes a grant, the number inside plus all pending grants is within the capacity. Only `CAPACITY` changes that limit, and it moves nobody and takes back no grant.
- **Who may leave.** Permission to leave by a lane changes only by `MODE`, `FAULT`, `REPAIR`, `EVACUATE` or `ALLCLEAR`, and never by a capacity or as the venue fills.
- **Refusals.** A refused request changes nothing in the venue, and doesn't start or move a watch. Apart from `STEP` and `WATCH`, the venue refuses a well-formed order only if it's:
  - for a lane that doesn't exist
  - a `GRANT` while the venue is full or being evacuated, or for a lane that has a fault, isn't set for entry or has 1,000 pending
  - a `WALK` that doesn't fit in the queue
  - an `ARRIVE` that would put more than 100,000 on their way

## What's only tested
Nothing in this section is proved. `stet test --scripts` runs the tests. Indexes, arithmetic and preconditions that aren't proved safe are checked as the server runs.

All of the proved rules rely on three things that are only tested:
- A caller's line is read rightly, and reaches the venue as that order.
- A scripted person blocks the right beams, and the gate tells from them who passed and who had permission.
- Replies and events are worded rightly, and events are kept and sent to watchers.

These lie just beyond one rule's proof:

| Beside the rule | It's only tested that |
|-|-|
| Evacuation | everyone hears the order, nobody steps in from outside, and the clock keeps going |
| One grant, one passage | a grant lapses at the right moment |
| Ticket holders add up | each person really is where the counts say |
| One good scan, one grant | a scan is of the right ticket, is timed from the right tick and isn't broken off without a reason, and its holder then walks in |
| Spares | those who need a grant are counted rightly, and a holder who doesn't enter leaves a spare that lasts as long as it should |
| No idle readers | the right person is taken from the line first, and by the right lane |
| No grant while full | the right lane gets the last place, and the `capacity` event and the reply to `CAPACITY` are right |
| Who may leave | the right modes give that permission, and the panels then open, outside an evacuation |

### How it's tested
- **Reading the beams.** Generated crowds and orders are played beside a witness (src/witness.tests), a model that knows where everyone really is. In every tick, each report and the position of the panels have to be just what it says. With two failed beams in a lane, generated tests check the numbers of people who went in and out, but luggage may be miscounted. With more, so may people. The tests then only check that the panels hit nobody, a case by itself isn't taken for a person, each grant is reported once and the lane doesn't jam for good.
- **The way out in an evacuation.** Generated queues are compared with a plain list. With generated crowds, nobody may step in from outside, and those in the lane have to be out of it within 11 s.
- **Ticket holders.** The tests cover when they arrive, the order of the line, what becomes of them and how long they wait. Generated arrivals, orders and capacities are played beside a plain list of people (src/concourse.tests), and the events and `CROWD` have to match it in every tick. Other generated tests (src/holders.tests) check that the line always empties, that a wait accounts for all of the delay that an evacuation or people leaving cause, and that a scan leaves no grant over and takes none that someone needs.
- **What callers are told.** With a witness in each of three lanes, the replies to generated orders, the events, `STATUS`, `TOTALS` and `CAPACITY` have to match word for word.
- **The protocol.** The server is given generated lines, damaged ones and raw bytes, beside a copy of the venue that gets only the accepted ones. The two share a parser, so which lines are refused rests on examples.
- **By examples.** Those in src/examples/ show how scripted people walk and wait, and what each order does. Others cover callers and watchers who act at once, a server that's full of connections, a watcher that stops reading, 100,000 grants lapsing at once, and keeping up with the real clock.
- **At full size.** A script fills and evacuates a stadium of 100,000 through the built server, and orders an evacuation in the middle of an hour's `STEP`. It also admits 100,000 ticket holders who are spread out, and 100,000 who come at once, and stops as many again at a capacity of 99,950. In another run, 50,000 turn back ahead of 100 companions, and a million tailgaters are sent back by an evacuation.
