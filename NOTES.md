# Notes

## Open questions
SPEC.md is a short brief. These are the answers that the program gives until the owner says otherwise.
- **Does leaving need a grant?** No. The spec only grants entries, so a lane that's set to `out` or `both` lets anyone out.
- **Whose is a grant?** The lane's. Beams can't tell who is who, so the oldest grant goes to the next person who reaches the panels, even one who was scripted as a tailgater.
- **Does a tailgater count as inside?** Yes, since that number matters most in an evacuation. They're reported apart from the passages that grants admit.
- **What if more people leave than came in?** The number inside stays at 0, since they were never counted in. Their exits are still reported.
- **Which faults are there?** A failed beam and a failed motor. Callers cause them, and the gate knows of them at once, as if by a self-test.
- **How many failed beams must a gate count past?** Two, for people, and one for luggage, since a case can hide behind two in a row and be reported twice or not at all. If a third beam fails while someone is in the lane, even after a repair of the others, rules 2, 5 and 6 hold only for what the gate saw. With beams 16 to 19 out, someone who backs out from the far end does lose their grant. The alternative is to stop counting in such a lane, and report that.
- **Must an evacuation get through to a server that's full of connections?** Only on a connection that's already open. A new caller gets `ERR busy`, whatever it came to say. The alternative is to drop an idle caller or watcher for it.
- **Should a `STEP` finish if its caller goes away?** It may not. If that caller is watching, the step waits while it doesn't read its events, and stops where it is if it hangs up.
- **Should anything survive a restart, or need a sign-in?** No. It's a rehearsal, so it starts empty each time, and listens only on the loopback address.

## Rules that must always hold
1. One grant admits one counted passage. No grant is used twice, and one that nobody uses is reported.
2. Someone who backs out isn't counted, and doesn't use up the grant.
3. The panels never close while a beam beside them is blocked.
4. An evacuation order opens every lane, whatever its faults or mode, and keeps it open until the all-clear.
5. Everyone who gets through without permission is reported, and luggage is never taken for a person.
6. The number inside goes up by one for each person who comes in, and down by one for each who leaves.

## Other rules
- Permission is decided as someone reaches the panels. A later grant, change of mode, fault or evacuation doesn't alter it.
- A failed beam is read as the next one toward the panels. So if the first beam beside them has failed, permission is decided 10 cm later, and someone who is leaving and is caught there by the all-clear is reported as going the wrong way. A failed beam beside the panels is only read as another that's beside them, or as clear if all four have failed.
- A lane refuses new grants while it has a fault, isn't set for entry or is being evacuated. Those that it has stay pending, and lapse as usual.
- The panels stay open for anyone who has reached them, with permission or without, so that they can back out. They close for the next person without permission only once that person has blocked four beams.
- A failed motor leaves the panels where they are. An evacuation opens them by their springs, and they then stay open until it's repaired.
- A failed beam beside the panels keeps them open if they aren't shut, but doesn't open them if they are.
- In an evacuation, people who were to enter back out or leave the queue, unless they've reached the panels or are scripted as tailgaters. Those who never stepped in aren't reported.
- People move in whole strides of 1 to 6 cm, so they may stop or turn up to 5 cm past the place in their script.
- A lane is single file. People from the other end wait until it's empty, and those behind someone who backs out give way and then try again. The gate reports each of them as turning back.
- Someone who backs out before they block four beams can't be told from luggage, and isn't reported. A pair that does so before it blocks seven is reported as one person. Each failed beam can move either limit by one.
- Someone who is shut in by a fault waits for the repair. If they're still shut in 10 s after it, a steward leads them away, and they're counted by the side that they stood on.
- A connection that isn't watching is closed after an hour of silence. Any connection is closed after a minute of silence in the middle of a line.
