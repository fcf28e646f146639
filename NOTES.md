# Notes

## Open questions
SPEC.md is a short brief. These are the answers that the program gives until the owner says otherwise.
- **Does leaving need a grant?** No. The spec only grants entries, so a lane that's set to `out` or `both` lets anyone out.
- **Whose is a grant?** The lane's. Beams can't tell who is who, so the oldest grant goes to the next person who reaches the panels, even one who was scripted as a tailgater.
- **Does a tailgater count as inside?** Yes, since that number matters most in an evacuation. They're reported apart from the passages that grants admit.
- **Which faults are there?** A failed beam and a failed motor. Callers cause them, and the gate knows of them at once, as if by a self-test.
- **Should anything survive a restart, or need a sign-in?** No. It's a rehearsal, so it starts empty each time, and listens only on the loopback address.

## Rules that must always hold
1. One grant admits one counted passage. No grant is used twice, and one that nobody uses is reported.
2. Someone who backs out isn't counted, and doesn't use up the grant.
3. The panels never close while a beam beside them is blocked.
4. An evacuation order opens every lane, whatever its faults or mode, and keeps it open until the all-clear.
5. Everyone who gets through without permission is reported, and luggage is never taken for a person.
6. The number inside goes up by one for each person who comes in, and down by one for each who leaves.
