// The terms in which claims say what a reader has to do. They mustn't call the code in
// src/venue/readers.stet, which they check.
part of venue

spec fn Venue.has_idle_reader(self, index: Int) -> Bool {
  @lanes.get(index) is some(lane)
    and @concourse.readers.get(index) is some(none)
    and lane.crowd.size() == lane.crowd.walkers.size
    and lane.has_room_for_grant()
    and not @is_evacuating()
    and @has_place()
}

// ## Which scans go on

spec fn Venue.lets_scan_go_on(self, lane: Lane) -> Bool {
  not @is_evacuating() and lane.has_room_for_grant() and lane.crowd.size() < 10_000
}

// A reader's scan, or none if it has to be broken off.
spec fn Venue.unbroken_scan(self, reader: Scan?, lane: Lane, is_full: Bool) -> Scan? {
  if @lets_scan_go_on(lane) and not is_full { reader } else { none }
}

// Whether the venue was full after the lanes had moved, and before any scan finished. A claim on a
// whole tick can't see that moment, but can work it out. From then on only a grant changes the
// places, and a grant needs one. So it was full just if it still is and has made no grant.
spec fn Venue.was_full_before_scans(self, before: Ledger) -> Bool {
  not @has_place() and @ledger.totals.granted == before.totals.granted
}

// ## What a scan leaves

spec fn Venue.is_due(self, scan: Scan) -> Bool { @now - scan.start >= scan.ticket.scan_ticks }

// A scan that was due has left its reader, so it can't finish again.
spec fn Venue.has_cleared_reader(self, index: Int, before: Scan?) -> Bool {
  if before is some(scan) and @is_due(scan) {
    @concourse.readers.get(index) is some(none)
  } else {
    true
  }
}

// **One good scan, one grant.** Whether a lane and its events are what its reader had to make of
// `before` and `earlier` in this tick. `reader` has the scan there, unless that was broken off.
spec fn Venue.shows_scan(self, index: Int, reader: Scan?, before: Lane, earlier: [Event]) -> Bool {
  if reader is some(scan) and @is_due(scan) {
    @shows_finished_scan(index, scan, before, earlier)
  } else {
    @shows_lane(index, before, earlier)
  }
}

spec fn Venue.shows_finished_scan(
  self,
  index: Int,
  scan: Scan,
  before: Lane,
  earlier: [Event],
) -> Bool {
  if not scan.ticket.is_valid { return @shows_lane(index, before, earlier + [:rejected]) }

  // A good ticket only goes without if other lanes have taken the last places.
  @shows_accepted_ticket(index, scan, before, earlier)
    or (@shows_lane(index, before, earlier) and not @has_place())
}

spec fn Venue.shows_accepted_ticket(
  self,
  index: Int,
  scan: Scan,
  before: Lane,
  earlier: [Event],
) -> Bool {
  lane = @lanes.get(index) else return false
  grant = lane.gate.grants.issued

  // It takes away only spares, so the new grant comes on top of all that were needed.
  kept = min(before.gate.grants.pending(), grants_needed(before.gate, before.crowd))
  grant == before.gate.grants.issued + 1
    and lane.gate.grants.pending() > kept
    and before.with_entrant(scan.script()) is some((expected, lapsed))
    and @shows_lane(index, expected, earlier + lapsed + [:granted(grant)])
}

spec fn Venue.shows_lane(self, index: Int, expected: Lane, events: [Event]) -> Bool {
  @lanes.get(index) is some(lane)
    and identical(lane, expected)
    and @ledger.events_at(index + 1) == events
}

// ## What it leaves alone

// Whether a lane and its reader are as they were.
spec fn Venue.has_same_lane(self, before: Venue, index: Int) -> Bool {
  identical(@lanes.get(index), before.lanes.get(index))
    and @concourse.readers.get(index) == before.concourse.readers.get(index)
}

spec fn Venue.changed_only_lane(self, before: Venue, index: Int) -> Bool {
  @ledger.changed_only_lane(before.ledger, index + 1)
    and every other in 0..@lanes.size { other == index or @has_same_lane(before, other) }
}
