// The ticket reader at each lane. Once the lanes have moved, a tick breaks off the scans that can't
// go on, finishes those that are due, and starts new ones.
part of venue

// Whether a GRANT at this lane would be taken now.
fn Venue.would_grant(self, index: Size) -> Bool {
  @lanes[index].gate.would_grant(@is_evacuating()) and not @is_full()
}

// ## Breaking scans off

// This is done for all lanes before any scan finishes. So when one lane takes the last place, a bad
// ticket at another is still rejected in that tick, and a longer scan goes on until the next.
fn Venue.break_off_scans(edit self) {
  claim every index, lane in @lanes {
    @concourse.readers[index]
      == @unbroken_scan((old @concourse).readers[index], lane, not @has_place())
  }

  for index in 0..@lanes.size {
    invariant every i in index..@lanes.size { @concourse.readers[i] == (old @concourse).readers[i] }
    invariant every i in 0..index {
      @concourse.readers[i]
        == @unbroken_scan((old @concourse).readers[i], @lanes[i], not @has_place())
    }

    if @concourse.readers[index] is not none { _ = @break_off_if_refused(index) }
  }
}

// Breaks a scan off if its lane would refuse a GRANT or a WALK, and returns whether it did.
fn Venue.break_off_if_refused(edit self, index: Size) -> Bool {
  require index < @lanes.size

  is_refused = not (@would_grant(index) and @lanes[index].crowd.has_room_for(1))
  if is_refused { @concourse.break_off_scan(index) }
  is_refused
}

// ## Finishing scans

fn Venue.finish_scans(edit self) {
  proved require every index, lane in @lanes {
    @concourse.readers[index] is none or @lets_scan_go_on(lane)
  }

  claim every index, lane in old @lanes {
    @shows_scan(index, (old @concourse).readers[index], lane, (old @ledger).events_at(index + 1))
  }

  claim every index, reader in (old @concourse).readers { @has_cleared_reader(index, reader) }
  claim @was_full_before_scans(old @ledger) == not old @has_place()
  claim @ledger.changed_only_lanes(old @ledger, 1, @lanes.size)

  for index in 0..@lanes.size {
    invariant every i in index..@lanes.size { @has_same_lane(old self, i) }
    invariant @ledger.changed_only_lanes(old @ledger, 1, index)
    invariant if @ledger.totals.granted == old @ledger.totals.granted {
      @places_taken() == old @places_taken()
    } else {
      @ledger.totals.granted > old @ledger.totals.granted
        and old @has_place()
        and @is_within_capacity()
    }

    invariant every i in 0..index {
      @shows_scan(i, (old @concourse).readers[i], (old @lanes)[i], (old @ledger).events_at(i + 1))
        and @has_cleared_reader(i, (old @concourse).readers[i])
    }

    if @concourse.readers[index] is some(scan) and scan.end() <= @now { @finish_scan(index, scan) }
  }
}

fn Venue.finish_scan(edit self, index: Size, scan: Scan) {
  require index < @lanes.size
  proved require @lets_scan_go_on(@lanes[index])

  claim @shows_finished_scan(index, scan, (old @lanes)[index], (old @ledger).events_at(index + 1))
  claim @concourse.readers[index] is none
  claim @changed_only_lane(old self, index)

  // Spares lapse only for a grant, and that needs a place before they do.
  claim if @ledger.totals.granted == old @ledger.totals.granted {
    @places_taken() == old @places_taken()
  } else {
    @ledger.totals.granted == old @ledger.totals.granted + 1 and old @has_place()
  }

  // A lower lane may have taken the last place in this very tick.
  if scan.ticket.is_valid and @break_off_if_refused(index) { return }

  @concourse.finish_scan(index)
  if scan.ticket.is_valid {
    @accept_ticket(index, scan)
  } else {
    @ledger.report(@now, index + 1, :rejected)
  }
}

fn Venue.accept_ticket(edit self, index: Size, scan: Scan) {
  require index < @lanes.size
  proved require @lets_scan_go_on(@lanes[index]) and @has_place()

  claim @shows_accepted_ticket(index, scan, (old @lanes)[index], (old @ledger).events_at(index + 1))
  claim @changed_only_lane(old self, index)
  claim @ledger.totals.granted == old @ledger.totals.granted + 1

  @lapse_spares(index)
  grant = @grant(index + 1) catch _ { panic("the lane takes a grant") }
  @lanes[index].spares.note_scanned_grant(grant)
  @send_walkers(index + 1, scan.script(), 1) catch _ { panic("the lane takes a walker") }
}

fn Venue.lapse_spares(edit self, index: Size) {
  require index < @lanes.size

  edit lane = @lanes[index]
  lapsed = lane.spares.lapse_for_scan(edit lane.gate)
  @ledger.report_all(@now, index + 1, lapsed)
}

// ## Starting scans

fn Venue.start_scans(edit self) {
  claim @concourse.waiting.size() == 0
    or every index in 0..@lanes.size { not @has_idle_reader(index) }

  for index in 0..@lanes.size {
    invariant @concourse.waiting.size() == 0 or every i in 0..index { not @has_idle_reader(i) }

    if @concourse.waiting.size() == 0 { return }
    if @is_reader_free(index) { @concourse.start_scan(index, @now) }
  }
}

fn Venue.is_reader_free(self, index: Size) -> Bool {
  @concourse.readers[index] is none and not @lanes[index].crowd.has_queue() and @would_grant(index)
}
