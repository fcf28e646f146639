// One tick of the whole venue.
part of venue

pub fn Venue.time_ms(self) -> Int { @now * ms_per_tick }

pub fn Venue.tick(edit self) {
  claim @now == old @now + 1

  // **Reports.** Each lane takes one tick. What its gate and then its reader report is added to the
  // journal once, in order and under its own number, and nothing else is.
  claim every index, lane in old @lanes {
    lane.ticked(old @is_evacuating()) is some((moved, events))
      and @shows_scan(
        index,
        @unbroken_scan((old @concourse).readers[index], moved, @was_full_before_scans(old @ledger)),
        moved,
        (old @ledger).events_at(index + 1) + events,
      )
  }

  claim @ledger.changed_only_lanes(old @ledger, 1, @lanes.size)

  // A tick gives nobody a grant without a good ticket, and gives no ticket two.
  claim every index, lane in @lanes {
    lane.gate.grants.issued - (old @lanes)[index].gate.grants.issued
      <= if (old @concourse).readers[index] is some(scan) and scan.ticket.is_valid { 1 } else { 0 }
  }

  // **Nobody waits while a reader is free.**
  claim @concourse.waiting.size() == 0
    or every index in 0..@lanes.size { not @has_idle_reader(index) }

  @move_lanes()
  spec was_full = not @has_place()
  @break_off_scans()
  @finish_scans()
  @concourse.receive_arrivals(@now)
  @start_scans()
  @concourse.measure_line()

  // This shows that the claim on reports means the moment when the lanes had just moved.
  prove @was_full_before_scans(old @ledger) == was_full
}

fn Venue.move_lanes(edit self) {
  claim @now == old @now + 1
  claim @concourse.readers == old @concourse.readers
  claim every index, lane in old @lanes {
    lane.ticked(old @is_evacuating()) is some((after, events))
      and identical(@lanes[index], after)
      and @ledger.events_at(index + 1) == (old @ledger).events_at(index + 1) + events
  }

  claim @ledger.changed_only_lanes(old @ledger, 1, @lanes.size)

  is_evacuating = @is_evacuating()
  @now += 1
  for index in 0..@lanes.size {
    invariant @lanes.size == old @lanes.size
    invariant every i in index..@lanes.size { identical(@lanes[i], (old @lanes)[i]) }
    invariant every i in 0..index {
      (old @lanes)[i].ticked(is_evacuating) is some((after, events))
        and identical(@lanes[i], after)
        and @ledger.events_at(i + 1) == (old @ledger).events_at(i + 1) + events
    }

    invariant every i in 0..index {
      if @lanes[i].is_obstructed() {
        @lanes[i].gate.panels.opening >= (old @lanes)[i].gate.panels.opening
      }
    }

    invariant @ledger.changed_only_lanes(old @ledger, 1, index)

    report = @lanes[index].tick(is_evacuating)
    @ledger.report_all(@now, index + 1, report.events)
    for outcome in report.outcomes { @concourse.move_on_or_retry(outcome, @now) }
  }
}
