# Notes

## Rules that must always hold
1. One grant admits one counted passage. No grant is used twice, and each is reported just once, as admitted or as unused.
2. Someone who backs out isn't counted, and doesn't use up the grant.
3. The panels never close while a beam beside them is blocked.
4. An evacuation order opens every lane, whatever its faults or mode, and keeps it open until the all-clear.
5. Everyone who gets through without permission is reported, and luggage is never taken for a person.
6. The number inside goes up by one for each person who comes in, and down by one for each who leaves.
7. No ticket holder is lost or counted twice: the first five counts of `CROWD` always add up to all who were sent.
8. Each finished scan of a good ticket makes exactly one grant. No other scan makes any.
9. After a tick, nobody waits in the line while a reader is free, and nobody has been taken from it ahead of an earlier arrival.
10. No grant is made while the venue is full.
11. A capacity never changes who may leave.
12. In an evacuation, nobody steps into a lane from outside, and nobody from outside stands in one for a `stop`.
13. A scan never takes away a grant that someone at that lane still needs.

## Other rules
- Leaving needs no grant. A lane that's set to `out` or `both` lets anyone out.
- A grant is the lane's, even if a scan made it. The oldest goes to the next person who reaches the panels, even one who was scripted as a tailgater.
- A tailgater counts as inside, and is reported apart from the passages that grants admit.
- If more people leave than came in, the number inside stays at 0. Their exits are still reported.
- The faults are a failed beam and a failed motor. Callers cause them, and the gate knows of them at once.
- A gate counts people past two failed beams, and luggage past one, since a case can hide behind two in a row and be reported twice or not at all. If a third beam fails while someone is in the lane, even after a repair of the others, rules 2, 5 and 6 hold only for what the gate saw. With beams 16 to 19 out, someone who backs out from the far end does lose their grant.
- A server that's full of connections takes an evacuation only on one that's already open and has sent a command. A new caller gets `ERR busy`, whatever it came to say.
- A `STEP` may not finish if its caller goes away. If that caller is watching, the step waits while it doesn't read its events, and stops where it is if it hangs up or is cut off, as it can be after a minute of that.
- Nothing survives a restart or needs a sign-in. The server starts empty each time, and listens only on the loopback address.
- Permission is decided as someone reaches the panels. A later grant, change of mode, fault or evacuation doesn't alter it.
- A failed beam is read as the next one toward the panels. So if the first beam beside them has failed, permission is decided 10 cm later, and someone who is leaving and is caught there by the all-clear is reported as going the wrong way. A failed beam beside the panels is only read as another that's beside them, or as clear if all four have failed.
- A lane refuses new grants while it has a fault, isn't set for entry or is being evacuated. Those that it has stay pending, and lapse as usual.
- The panels stay open for anyone who has reached them, with permission or without, so that they can back out. They close for the next person without permission only once that person has blocked four beams.
- A failed motor leaves the panels where they are. An evacuation opens them by their springs, and they then stay open until it's repaired.
- A failed beam beside the panels keeps them open if they aren't shut, but doesn't open them if they are.
- In an evacuation, people who were to enter, tailgaters too, back out or leave the queue. Those who never stepped in aren't reported. One who has reached the panels goes on as scripted, but without their `stop`, which the all-clear doesn't bring back. People who are leaving keep their stops.
- People move in whole strides of 1 to 6 cm, so they may stop or turn up to 5 cm past the place in their script.
- A lane is single file. People from the other end wait until it's empty, and those behind someone who backs out give way and then try again. The gate reports each of them as turning back.
- Someone who backs out before they block four beams can't be told from luggage, and isn't reported. A pair that does so before it blocks seven is reported as one person. Each failed beam can move either limit by one.
- Someone who is shut in by a fault waits for the repair. If they're still shut in 10 s after it, a steward leads them away, and they're counted by the side that they stood on.
- A connection that isn't watching is closed after an hour of silence. Any connection is closed after a minute of silence in the middle of a line.

### Capacity
- The places left are the capacity, less the number inside, less the pending grants of all lanes, and never fewer than 0. The venue is full when none are left, and never without a capacity.
- `GRANT` answers `venue_full` only if it has no other reason to refuse.
- Lowering the capacity sends nobody out, and takes back no grant.
- If several are scanning for the last place, it goes to whoever finishes first, and in a tie to the lowest lane, even if another arrived earlier. A scan reserves no place, so the others go back to the line.
- The number inside may pass the capacity. That only stops grants, so a tailgater, or a ticket holder's companion, can still follow the last person in. `CAPACITY 1` and `ARRIVE 1 pair` end with two inside.

### Ticket holders
- They wait in one line for the whole venue, and never tire of it. It's in order of the tick in which they arrived, with ties going to the earlier `ARRIVE`, and then to the earlier person in it.
- A lane's reader is free if nobody is scanning there, nobody in the lane's queue has yet to step in, and the lane would accept a `GRANT`. Someone who has given way, and is back in the queue, has yet to step in.
- At the end of each tick, after the lanes have moved, in this order:
  1. A scan is broken off if its lane would now refuse a `GRANT` or one more walker. That person goes back to their place in the line. So a fault that's repaired before the next tick breaks off nothing, and a full venue breaks off every scan, even of a bad ticket.
  2. Scans whose time is up end, lowest lane first. A good ticket lapses the lane's spares, and acts as `GRANT lane` and then `WALK lane in` would. A bad one is `rejected`, and its holder goes home. If a lower lane has just taken the last place, a good ticket's scan is broken off, and a bad one is still rejected. A scan whose time isn't up goes on, and is broken off in the next tick if the venue is still full.
  3. Those who are due arrive.
  4. People from the head of the line take the free readers, lowest lane first.
- A ticket holder has entered once they and their case leave the lane by its inside end, or a steward leads them away on that side, even if they had turned. So `entered` can lag behind `admitted`.
- One who backs out by their own `turn` goes home, even if an evacuation begins after they've turned. One who ends up outside for any other reason goes back to their place in the line in that tick, and must scan again. One who gives way stays at the lane, and doesn't.
- A ticket holder never stops trying, but makes their `stop` only after their first good scan. If they have to scan again they walk without it, even if they never got to it. One who gives way hasn't scanned again, and so makes it each time that they step in.
- `over=0` is refused, like any other time of 0.

### Spare grants
- A ticket holder who leaves a lane or its queue without entering leaves one spare there. It can be used, and can lapse, like any grant. A `GRANT` makes no spare and ends none, and someone sent by `WALK` leaves none.
- A good scan is decided with the spares still pending, so they count toward the capacity and the lane's 1,000. If it succeeds, that many of the lane's oldest grants are reported as `unused`, just before its `granted`. A higher lane's scan can take their places in the same tick.
- After every tick and every `WALK`, a lane has no more spares than pending grants beyond those that are needed. A spare that's lost in this way doesn't come back if the person who needed it backs out.
- Each person who is coming in needs one grant, even a tailgater or one who is giving way. Once they're going on past the panels, they need only what they were given there. Someone who is backing out needs none, but a grant that was set aside for them can't lapse until they've left, so it waits for a later scan.
- A pair needs two grants until it has reached the panels, even if it's a ticket holder and a companion. So if a pair needs a spare and then backs out, that grant is no longer spare, and can admit a companion much later.
- A spare that has lapsed is gone, and a caller's later grant doesn't become one in its place. Spares are only counted, so a lapse is taken to be a spare's if it leaves fewer grants than spares, among those up to the last scan's.
