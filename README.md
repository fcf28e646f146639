# Stadium entry gates

A TCP server that plays a row of swinging entry gates. Callers grant entries, set lane directions and script people walking through. Each gate sees only its light beams. From those it tells passages from tailgating, turning back and luggage, decides when to close, and reports what happened.

    stet build
    tmp/main --port 7000 --lanes 4 --clock manual

It listens on 127.0.0.1, has no sign-in, and saves nothing. There are 1 to 100 lanes, 4 by default. Time passes by itself, in ticks of 20 ms. With `--clock manual` it passes only by `STEP`, so that a script gives the same result every time.

## An example
There's one grant. The first person backs out, the second pulls a case, and the third follows close behind. Connect with `nc 127.0.0.1 7000`, and type the lines that are marked `>`.

    > WATCH
    OK next=1
    > GRANT 1
    EVENT 1 time=0 lane=1 granted grant=1
    OK grant=1
    > WALK 1 in turn=120
    OK
    > WALK 1 in bag
    OK
    > WALK 1 in tailgate
    OK
    > STEP 10000
    EVENT 2 time=400 lane=1 opened
    EVENT 3 time=2400 lane=1 turned_back to=outside
    EVENT 4 time=4800 lane=1 admitted grant=1 inside=1
    EVENT 5 time=5300 lane=1 luggage
    EVENT 6 time=5900 lane=1 tailgater inside=2
    EVENT 7 time=6280 lane=1 closed
    OK time=10000
    > STATUS 1
    OK mode=in panels=closed grants=0 walkers=0 beams=.................... faults=none
    > TOTALS
    OK inside=2 admitted=1 tailgaters=1 exited=0 wrong_way=0 turned_back=1 granted=1 unused=0 luggage=1 evacuating=false time=10000

## A lane

    outside   0 1 2 3 4 5 6 7 [8 9 | 10 11] 12 13 14 15 16 17 18 19   inside

A lane is 200 cm long, with a beam every 10 cm. The panels are in the middle, beside beams 8 to 11, and take 400 ms to swing. A case blocks two beams, a person four, and two people pressed together eight.

The panels open for a grant, or for someone who may leave. They stay open until that person and their luggage are out of the lane. But if someone without permission is next, they close as soon as the beams beside them are clear.

## Commands
A request is one line of up to 1,024 bytes. The reply is `OK …`, or `ERR reason explanation` if nothing was done. A line that isn't a command also closes the connection. Lanes are numbered from 1. A time is in milliseconds, a multiple of 20 up to an hour.

| Command | What it does |
|-|-|
| `GRANT lane` | Grants one entry. Each lane numbers its own grants, and holds up to 1,000. One lapses once the lane has stood empty for a total of 10 s. |
| `MODE lane in\|out\|both\|closed` | Sets the lane's direction, which is `in` at first. Entry needs a grant, and exit doesn't. |
| `WALK lane in\|out [options]` | Adds to the lane's queue, which holds 10,000. People go in the order they were scripted. They wait at the panels to be let through, and give up after 10 s. |
| `FAULT lane motor\|beam0…beam19` | Breaks a part, which takes the lane out of service. |
| `REPAIR lane` | Mends all of its faults. |
| `EVACUATE`, `ALLCLEAR` | Opens every lane for exit, and returns them to their modes. |
| `STATUS lane` | Shows the lane. Its panels are `closed`, `opening`, `open`, `closing` or `ajar`, and `#` is a beam that someone is blocking. |
| `TOTALS` | Shows the number inside, and the counts for all lanes. |
| `WATCH [number]` | Sends events on this connection from now on, or from that event on. They come before the reply to the command that caused them. The last 100,000 are kept, and `MISSED n` stands for older ones. |
| `STEP ms` | Moves a manual clock on. |

| Option of `WALK` | The person |
|-|-|
| `count=N` | is followed by others with the same script, N in all |
| `pace=slow\|normal\|brisk\|run` | moves at 0.5, 1 (the default), 1.5 or 3 m/s |
| `bag`, `bag=CM` | pulls a case 30 cm behind, or 20 to 80 |
| `tailgate`, `tailgate=CM` | follows 20 cm behind the one ahead, or 20 to 80, and goes through panels that are at least half open without waiting for permission |
| `pair` | is two people, pressed together |
| `stop=CM,MS` | stands still for a time, 1 to 200 cm into the lane |
| `turn=CM` | backs out from 1 to 200 cm into the lane |

| Event | Meaning |
|-|-|
| `admitted grant=G inside=N`, `tailgater inside=N` | Someone came in, with a grant or without. |
| `exited inside=N`, `wrong_way inside=N` | Someone left, with permission or without. |
| `turned_back to=outside\|inside` | Someone left the lane by the end at which they came in. |
| `luggage` | A case went through. |
| `granted grant=G`, `unused grant=G` | A grant was issued, or lapsed. |
| `opened`, `closed`, `reversed` | The panels finished a swing, or stopped closing to open again. |
| `mode to=M`, `fault part=P`, `repaired`, `evacuation`, `all_clear` | A caller gave that order. The last two have `lane=all`. |

## What's proved
These hold for any readings of the beams, and any faults.
- In a tick, the panels never move toward closed while a beam beside them is blocked or has failed.
- An evacuation order is always taken. From 400 ms after it, on the simulation's clock, every lane is fully open until the all-clear, whatever else is ordered.
- Each admission that a gate reports spends one grant, and nothing else spends one. A gate reports as many unused grants as lapse. Every grant that was issued is spent, lapsed or still pending, and one that's settled never comes back.
- Whatever the gate sees leave by the end at which it came in makes no passage, and its grant is available again.
- The number inside changes only by a reported passage, and then by one, except that it stays at 0 if someone leaves an empty venue.

## What's only tested
- That the gate reads the beams rightly: who went through, who backed out, and what was luggage. Generated crowds are compared with where the people really went, and the counts have to match exactly with up to one failed beam in the lane. With more, it may miscount.
- When the panels open and close otherwise, when grants lapse, and that no lane jams for good.
- The protocol, that each of a gate's reports reaches the totals and the watchers, keeping up with the real clock, and callers who act at once. A script fills and evacuates a stadium of 100,000 through the built server.

Indexes and arithmetic that aren't proved safe are checked at run time.
