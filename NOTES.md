# Notes

## Rules that must always hold
1. One grant admits one counted passage. No grant is used twice, and each is reported just once, as admitted or as unused.
2. Someone who backs out isn't counted, and doesn't use up the grant.
3. The panels never close while a beam beside them is blocked.
4. An evacuation order opens every lane, whatever its faults or mode, and keeps it open until the all-clear.
5. Everyone who gets through without permission is reported, and luggage is never taken for a person.
6. The number inside goes up by one for each person who comes in, and down by one for each who leaves.
7. No ticket holder is lost or counted twice: the first five counts of `CROWD` always add up to all who were sent.
8. Each finished scan of a good ticket makes exactly one grant. No other scan makes any.
9. After a tick, nobody waits in the line while a reader is free, and nobody has been taken from it ahead of an earlier arrival.
10. No grant is made while the venue is full.
11. A capacity never changes who may leave.
12. In an evacuation, nobody steps into a lane from outside, and nobody from outside stands in one for a `stop`.
13. A scan never takes away a grant that someone at that lane still needs.

## Other rules
These add to what SPEC.md and README.md say.

### Passages
- Permission is decided as someone reaches the panels. A later grant, change of mode, fault or evacuation doesn't alter it.
- A grant is the lane's, even if a scan made it. The oldest goes to the next person who reaches the panels, even one who was scripted as a tailgater.
- A lane refuses new grants while it has a fault, isn't set for entry or is being evacuated. Those that it has stay pending, and lapse as usual.
- The panels stay open for anyone who has reached them, with permission or without, so that they can back out. They close for the next person without permission only once that person has blocked four beams.
- Someone who backs out before they block four beams can't be told from luggage, and isn't reported. A pair that does so before it blocks seven is reported as one person.
- Someone who leaves while the number inside is 0 is still reported.

### Walking
- People move in whole strides of 1 to 6 cm, so they may stop or turn up to 5 cm past the place in their script.
- A lane is single file. People from the other end wait until it's empty, and those behind someone who backs out give way and then try again. The gate reports each of them as turning back.
- An evacuation takes all who were to enter out of a lane's queue, tailgaters too, and they aren't reported. One who has reached the panels goes on as scripted, apart from their `stop`, which the all-clear doesn't bring back.

### Faults
- A gate knows of a fault at once. A failed motor leaves the panels where they are, and a failed beam beside them keeps them open unless they're already shut. An evacuation opens them by their springs, and with either fault they then stay open until the repair.
- A failed beam is read as the next one toward the panels. One beside the panels is only read as another that's beside them, or as clear if all four have failed. This has three effects:
  - Each failed beam can move the limits of four and seven beams, for someone who backs out, by one.
  - If the first beam beside the panels has failed, permission is decided 10 cm later. Someone who is leaving, and is caught there by the all-clear, is reported as going the wrong way.
  - A gate counts people past two failed beams, and luggage past one, since a case can hide behind two in a row and be reported twice or not at all. If a third beam fails while someone is in the lane, even after a repair of the others, rules 2, 5 and 6 hold only for what the gate saw. With beams 16 to 19 out, someone who backs out from the far end does lose their grant.
- Someone who is shut in by a fault waits for the repair. If they're still shut in 10 s after it, a steward leads them away, and they're counted by the side that they stood on.

### Ticket holders
- They never tire of the line, or stop trying. Among those who arrive in one tick, the earlier `ARRIVE` goes first, and then the earlier person in it.
- A lane's reader is free if nobody is scanning there, nobody in the lane's queue has yet to step in, and the lane would accept a `GRANT`. Someone who has given way, and is back in the queue, has yet to step in.
- At the end of each tick, after the lanes have moved, in this order:
  1. A scan is broken off if its lane would now refuse a `GRANT` or one more walker. That person goes back to their place in the line. So a fault that's repaired before the next tick breaks off nothing, and a full venue breaks off every scan, even of a bad ticket.
  2. Scans whose time is up finish, lowest lane first. A scan reserves no place, so the last one goes to whoever finishes first, even if another arrived earlier. If a lower lane has just taken it, a good ticket's scan is broken off, and a bad one is still rejected. A scan whose time isn't up goes on, and is broken off in the next tick if the venue is still full.
  3. Those who are due arrive.
  4. People from the head of the line take the free readers.
- A ticket holder has entered once they and their case leave the lane by its inside end, or a steward leads them away on that side, even if they had turned. So `entered` can lag behind `admitted`.
- One who has made their own `turn` goes home even if an evacuation then begins. One who ends up outside for any other reason is back in the line in that tick, unless they only gave way. That one stays at the lane, and doesn't scan again.
- A ticket holder's `stop` goes with their first good scan. They lose it if they need another, even if they never got to it. One who gives way makes it each time that they step in.

### Spares
- Only a ticket holder leaves a spare, and they leave one each time that they leave a lane or its queue without entering.
- A spare ends when it lapses or when someone needs it, and never comes back.
- Spares are only counted, so a lapse is taken to be a spare's if it leaves fewer grants than spares, among those up to the last scan's. A caller's later grant doesn't become a spare in its place.
- Needs are counted after every tick and every `WALK`. Each person who is coming in needs one grant, even a tailgater or one who is giving way. A pair needs two, even if it's a ticket holder and a companion. Those who are going on past the panels need only what they were given there, and those who are backing out need none. So a pair that needs a spare and then backs out leaves an ordinary grant, which can admit a companion much later.
- A good scan is decided with the spares still pending, so they count toward the capacity and the lane's 1,000. If it succeeds, that many of the lane's oldest grants are reported as `unused`, and a higher lane's scan can take their places in the same tick. One that's set aside for someone who is backing out waits for a later scan.

### Connections
- Any connection is closed after a minute of silence in the middle of a line.
