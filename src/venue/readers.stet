// The ticket reader at each lane. Scans end and start once the lanes have moved.
part of venue

spec fn Venue.finishes(self, scan: Scan, lane: Lane) -> Bool {
  is_broken_off = @is_evacuating() or not lane.has_room_for_grant() or lane.crowd.size() >= 10_000
  not is_broken_off and @now - scan.start >= scan.ticket.scan_ticks
}

// **One good scan, one grant.** Whether a lane and its events are what its reader had to make of
// `before` and `earlier` in this tick. `was_full` is about the venue before any scan finished.
spec fn Venue.shows_scan(
  self,
  index: Int,
  reader: Scan?,
  before: Lane,
  earlier: [Event],
  was_full: Bool,
) -> Bool {
  lane = @lanes.get(index) else return false
  events = @ledger.events_at(index + 1)
  if reader is some(scan) and not was_full and @finishes(scan, before) {
    if not scan.ticket.is_valid {
      return identical(lane, before) and events == earlier + [:rejected]
    }

    // A good ticket only goes without if other lanes have taken the last places.
    if identical(lane, before) { return events == earlier and not @has_place() }

    // It takes away only spares, so the new grant comes on top of all that were needed.
    pending = before.gate.grants.pending()
    lane.gate.grants.issued == before.gate.grants.issued + 1
      and lane.gate.grants.pending() > min(pending, grants_needed(before.gate, before.crowd))
      and before.with_entrant(scan.script()) is some((expected, lapsed))
      and events == earlier + lapsed + [:granted(lane.gate.grants.issued)]
      and identical(lane, expected)
  } else {
    identical(lane, before) and events == earlier
  }
}

spec fn Venue.has_idle_reader(self, index: Int) -> Bool {
  @lanes.get(index) is some(lane)
    and @concourse.readers.get(index) is some(none)
    and lane.crowd.size() == lane.crowd.walkers.size
    and lane.has_room_for_grant()
    and not @is_evacuating()
    and @has_place()
}

// One pass both breaks scans off and finishes them. A lane affects the others only by taking a
// place, so they're all told whether the venue was full before any scan finished.
fn Venue.end_scans(edit self) {
  claim every index, lane in old @lanes {
    @shows_scan(
      index,
      (old @concourse).readers[index],
      lane,
      (old @ledger).events_at(index + 1),
      not old @has_place(),
    )
  }

  // There was a place just if one is still left, or a scan took one.
  claim (old @has_place()) == (@has_place() or @ledger.totals.granted != old @ledger.totals.granted)

  claim @ledger.changed_only_lanes(old @ledger, 1, @lanes.size)

  was_full = @is_full()
  for index in 0..@lanes.size {
    invariant every i in index..@lanes.size {
      identical(@lanes[i], (old @lanes)[i]) and @concourse.readers[i] == (old @concourse).readers[i]
    }

    invariant if @ledger.totals.granted == old @ledger.totals.granted {
      @places_taken() == old @places_taken()
    } else {
      @ledger.totals.granted > old @ledger.totals.granted and not was_full and @is_within_capacity()
    }

    invariant every i in 0..index {
      @shows_scan(
        i,
        (old @concourse).readers[i],
        (old @lanes)[i],
        (old @ledger).events_at(i + 1),
        was_full,
      )
    }

    invariant @ledger.changed_only_lanes(old @ledger, 1, index)

    @end_scan(index, was_full)
  }
}

fn Venue.end_scan(edit self, index: Size, was_full: Bool) {
  require index < @lanes.size

  claim @shows_scan(
    index,
    (old @concourse).readers[index],
    (old @lanes)[index],
    (old @ledger).events_at(index + 1),
    was_full,
  )

  // Spares lapse only for a grant, and that needs a place before they do.
  claim if @ledger.totals.granted == old @ledger.totals.granted {
    @places_taken() == old @places_taken()
  } else {
    @ledger.totals.granted == old @ledger.totals.granted + 1 and not was_full and old @has_place()
  }

  // A scan that has finished can't finish again.
  claim if (old @concourse).readers[index] is some(scan) and @finishes(scan, (old @lanes)[index]) {
    @concourse.readers[index] is none
  }

  claim every i, lane in @lanes {
    i == index
      or (identical(lane, (old @lanes)[i]) and @concourse.readers[i] == (old @concourse).readers[i])
  }

  claim @ledger.changed_only_lane(old @ledger, index + 1)

  scan = @concourse.readers[index] else return
  lane = @lanes[index]
  if was_full or not (lane.gate.would_grant(@is_evacuating()) and lane.crowd.has_room_for(1)) {
    @concourse.break_off_scan(index)
  } else if scan.start + scan.ticket.scan_ticks <= @now {
    has_lost_last_place = scan.ticket.is_valid and @is_full()
    if has_lost_last_place { @concourse.break_off_scan(index) } else { @finish_scan(index, scan) }
  }
}

fn Venue.finish_scan(edit self, index: Size, scan: Scan) {
  require index < @lanes.size

  spec before = (old @lanes)[index]
  spec earlier = (old @ledger).events_at(index + 1)
  claim if scan.ticket.is_valid {
    before.with_entrant(scan.script()) is some((expected, lapsed))
      and identical(@lanes[index], expected)
      and @ledger.events_at(index + 1)
        == earlier + lapsed + [:granted(before.gate.grants.issued + 1)]
  }

  claim if scan.ticket.is_valid {
    @lanes[index].gate.grants.issued == before.gate.grants.issued + 1
      and @lanes[index].gate.grants.pending()
        > min(before.gate.grants.pending(), grants_needed(before.gate, before.crowd))
  }

  claim every i, lane in @lanes { i == index or identical(lane, (old @lanes)[i]) }
  claim every i, reader in @concourse.readers {
    i == index or reader == (old @concourse).readers[i]
  }

  claim @ledger.changed_only_lane(old @ledger, index + 1)

  @concourse.finish_scan(index)
  if scan.ticket.is_valid {
    edit lane = @lanes[index]
    lapsed = lane.spares.lapse_for_scan(edit lane.gate)
    @ledger.report_all(@now, index + 1, lapsed)
    grant = @grant(index + 1) catch _ { panic("the lane takes a grant") }
    @lanes[index].spares.note_scanned_grant(grant)
    @send_walkers(index + 1, scan.script(), 1) catch _ { panic("the lane takes a walker") }
  } else {
    @ledger.report(@now, index + 1, :rejected)
  }
}

fn Venue.is_reader_free(self, index: Size) -> Bool {
  @concourse.readers[index] is none
    and not @lanes[index].crowd.has_queue()
    and @lanes[index].gate.would_grant(@is_evacuating())
    and not @is_full()
}

fn Venue.start_scans(edit self) {
  claim @concourse.waiting.size() == 0
    or every index in 0..@lanes.size { not @has_idle_reader(index) }

  for index in 0..@lanes.size {
    invariant @concourse.waiting.size() == 0 or every i in 0..index { not @has_idle_reader(i) }

    if @concourse.waiting.size() == 0 { return }
    if @is_reader_free(index) { @concourse.start_scan(index, @now) }
  }
}
