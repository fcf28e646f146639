// The row of lanes, which is the state that all connections share. Nothing here waits.
import shared_state { SharedState, Visitor }
import tasks
import ./concourse { Concourse, Party, Scan }
import ./crowd { Headcount }
import ./events { Event, settle_once }
import ./faults { Fault }
import ./gate { Mode }
import ./lane { Lane }
import ./ledger { Ledger }
import ./panels { swing_ticks }
import ./refusal { Refusal }
import ./ticks { ms_per_tick }
import ./totals { Capacity }
import ./walker { Script }

pub type LaneCount = Int where 1 <= it <= 100

pub const event_added = tasks.Notify.new()

pub shared port Shared = SharedState<Venue>

pub type Venue {
  lanes: List<Lane>,
  now: Size = 0,  // in ticks since the start
  evacuating_since: Size? = none,
  pub readonly capacity: Capacity? = none,
  pub readonly ledger: Ledger = Ledger(),
  pub readonly concourse: Concourse,
}
  claim @concourse.readers.size == @lanes.size
  // Only ARRIVE sends ticket holders.
  claim every method except [send_holders] { @concourse.sent == old @concourse.sent }
  // **The totals are the gates'.** Every grant is admitted, unused or pending in some lane.
  claim @ledger.totals.granted == @lanes.sum(lane => lane.gate.grants.issued)
  claim @ledger.totals.admitted == @lanes.sum(lane => lane.gate.grants.spent)
  claim @ledger.totals.unused == @lanes.sum(lane => lane.gate.grants.lapsed)
  claim @ledger.totals.granted
    == @ledger.totals.admitted
      + @ledger.totals.unused
      + @lanes.sum(lane => lane.gate.grants.pending())
  // **No grant is used twice.** Under each lane's number, the journal has one admission or lapse
  // for each grant that's no longer pending, and has no others.
  claim every index, lane in @lanes {
    settle_once(@ledger.events_at(index + 1), 0, lane.gate.grants.settled())
  }
  // **Safety.** No order and no tick moves panels toward closed while a beam beside them is blocked
  // or has failed.
  claim every method {
    @lanes.size == old @lanes.size and every index, lane in @lanes {
      if lane.is_obstructed() {
        lane.gate.panels.opening >= (old @lanes)[index].gate.panels.opening
      }
    }
  }
  // Only a repair clears a fault, or the panels could close beside a beam that's still out.
  claim every method except [break_part, repair] {
    every index, lane in @lanes { lane.gate.faults == (old @lanes)[index].gate.faults }
  }
  // **Only a tick** settles a grant or changes the number inside. No order does.
  claim every method except [tick, move_lanes] {
    @ledger.totals.inside == old @ledger.totals.inside
      and @ledger.totals.admitted == old @ledger.totals.admitted
  }
  claim every method except [tick, move_lanes, end_scans, end_scan, finish_scan] {
    @ledger.totals.unused == old @ledger.totals.unused
  }
  // **Nobody needs a spare.**
  claim every lane in @lanes { lane.has_only_unneeded_spares() }
  // **No grant is made while the venue is full.** After an order or a tick that made any, there's
  // still room for all who are inside or have a grant.
  claim every method {
    if @ledger.totals.granted > old @ledger.totals.granted { @is_within_capacity() }
  }
  claim every method except [set_capacity] { @capacity == old @capacity }
  // **Who may leave** doesn't change with the capacity, or as the venue fills.
  claim every method except [set_mode, break_part, repair, evacuate, give_all_clear] {
    every index, lane in @lanes {
      lane.gate.is_green(:inside, @is_evacuating())
        == (old @lanes)[index].gate.is_green(:inside, old @is_evacuating())
    }
  }
  // **A refused order** changes nothing.
  claim every method {
    if fails { identical(self, old self) }
  }
  // **Evacuation.** Whatever else is ordered, every lane is fully open one swing after the order,
  // and stays so while it stands.
  claim if @evacuating_since is some(since) {
    every lane in @lanes { lane.gate.panels.opening >= min(@now - since, swing_ticks) }
  }
  // That takes 400 ms at most.
  claim if @evacuating_since is some(since) and (@now - since) * ms_per_tick >= 400 {
    every lane in @lanes { lane.gate.panels.phase() is :open }
  }
  // Only the all-clear ends it.
  claim every method except [give_all_clear] {
    if old @evacuating_since is not none { @evacuating_since == old @evacuating_since }
  }

pub fn Venue.new(lane_count: LaneCount) -> Venue {
  Venue { lanes: List.filled(lane_count, Lane {}), concourse: Concourse(lane_count) }
}

fn Venue.visit_tables(edit self, edit visitor: Visitor) {
  @ledger.visit_tables(edit visitor)
  @concourse.visit_tables(edit visitor)
  for edit lane in @lanes { lane.crowd.visit_tables(edit visitor) }
}

pub fn share(lane_count: LaneCount) -> SharedState<Venue> {
  shared_state.new(Venue(lane_count), Venue.visit_tables)
}

// Changes the shared venue, and wakes the watchers if there's something to tell them.
pub fn change<R: Owned, E>(make_change: pure fn(edit Venue) -> R fails E) -> R {
  shared_state.change(Shared, (venue, tx) => {
    before = venue.ledger.journal.next_number()
    outcome = make_change(edit venue)
    if venue.ledger.journal.next_number() > before { tx.wake_all(event_added) }
    outcome
  })
}

// Callers number the lanes from 1.
fn Venue.index_of(self, number: Int) -> Size {
  claim if succeeds { result < @lanes.size }

  if not (1 <= number <= @lanes.size) { fail Refusal.no_such_lane }
  number - 1
}

spec fn Venue.has_lane(self, number: Int) -> Bool { 1 <= number <= @lanes.size }

pub fn Venue.lane(self, number: Int) -> read Lane { @lanes[@index_of(number)] }

pub fn Venue.set_mode(edit self, number: Int, mode: Mode) {
  claim succeeds == @has_lane(number)
  claim if succeeds { @lanes[number - 1].gate.mode == mode }

  index = @index_of(number)
  @lanes[index].gate.set_mode(mode)
  @ledger.report(@now, number, :mode_set(mode))
}

// Returns the new grant's number.
pub fn Venue.grant(edit self, number: Int) -> Size {
  claim succeeds
    == (@has_lane(number)
      and not @is_evacuating()
      and old @has_place()
      and (old @lanes)[number - 1].has_room_for_grant())
  claim if succeeds {
    result == (old @lanes)[number - 1].gate.grants.issued + 1
      and @lanes[number - 1].gate.grants.issued == result
      and @ledger.events_at(number) == (old @ledger).events_at(number) + [:granted(result)]
  }

  claim every lane: Int? {
    lane == number or @ledger.events_at(lane) == (old @ledger).events_at(lane)
  }

  index = @index_of(number)
  is_evacuating = @is_evacuating()

  // The lane's own reasons to refuse come first.
  if @is_full() and @lanes[index].gate.would_grant(is_evacuating) { fail Refusal.venue_full }
  grant = @lanes[index].gate.grant(is_evacuating)
  @ledger.report(@now, number, :granted(grant))
  grant
}

pub fn Venue.send_walkers(edit self, number: Int, script: Script, count: Headcount) {
  claim succeeds == (@has_lane(number) and (old @lanes)[number - 1].crowd.size() + count <= 10_000)

  index = @index_of(number)
  @lanes[index].add_walkers(script, count)
}

pub fn Venue.send_holders(edit self, party: Party) { @concourse.send(party, @now) }

pub fn Venue.break_part(edit self, number: Int, fault: Fault) {
  claim succeeds == @has_lane(number)

  // One fault never hides another, or the panels could close beside a beam that has failed.
  claim if succeeds {
    every other: Fault {
      @lanes[number - 1].gate.faults.has(other)
        == (other == fault or (old @lanes)[number - 1].gate.faults.has(other))
    }
  }

  claim every i, lane in @lanes {
    i == number - 1 or lane.gate.faults == (old @lanes)[i].gate.faults
  }

  index = @index_of(number)
  @lanes[index].gate.break_part(fault)
  @ledger.report(@now, number, :fault(fault))
}

pub fn Venue.repair(edit self, number: Int) {
  claim succeeds == @has_lane(number)
  claim if succeeds { @lanes[number - 1].gate.faults.is_empty() }

  index = @index_of(number)
  @lanes[index].gate.repair()
  @ledger.report(@now, number, :repaired)
}

// ## Capacity

spec fn Venue.places_taken(self) -> Int {
  @ledger.totals.inside + @lanes.sum(lane => lane.gate.grants.pending())
}

spec fn Venue.has_place(self) -> Bool {
  if @capacity is some(capacity) { @places_taken() < capacity } else { true }
}

spec fn Venue.is_within_capacity(self) -> Bool {
  if @capacity is some(capacity) { @places_taken() <= capacity } else { true }
}

pub fn Venue.set_capacity(edit self, capacity: Capacity?) {
  // It's always taken. It moves nobody, and takes back no grant.
  claim succeeds and @capacity == capacity
  claim identical(@lanes, old @lanes) and identical(@concourse, old @concourse)

  @capacity = capacity
  @ledger.report(@now, none, :capacity_set(capacity))
}

fn Venue.is_full(self) -> Bool {
  claim result == not @has_place()

  @capacity is some(capacity) and @ledger.totals.places_left(capacity) == 0
}

// ## Evacuation

pub fn Venue.is_evacuating(self) -> Bool { @evacuating_since is not none }

pub fn Venue.evacuate(edit self) {
  // The order is always taken, and repeating it doesn't start its time again.
  claim succeeds and @evacuating_since == ((old @evacuating_since) else @now)

  if @is_evacuating() { return }
  @evacuating_since = @now
  @ledger.report(@now, none, :evacuation)
}

pub fn Venue.give_all_clear(edit self) {
  claim succeeds and not @is_evacuating()

  if not @is_evacuating() { return }
  @evacuating_since = none
  @ledger.report(@now, none, :all_clear)
}

// ## Time

pub fn Venue.time_ms(self) -> Int { @now * ms_per_tick }

pub fn Venue.tick(edit self) {
  claim @now == old @now + 1

  // **Reports.** Each lane takes one tick. What its gate and then its reader report is added to the
  // journal once, in order and under its own number, and nothing else is.
  claim every index, lane in old @lanes {
    lane.ticked(old @is_evacuating()) is some((moved, events))
      and @shows_scan(
        index,
        (old @concourse).readers[index],
        moved,
        (old @ledger).events_at(index + 1) + events,
        was_full: not @has_place() and @ledger.totals.granted == old @ledger.totals.granted,
      )
  }

  claim every lane: Int? {
    if not (lane is some(number) and 1 <= number <= @lanes.size) {
      @ledger.events_at(lane) == (old @ledger).events_at(lane)
    }
  }

  // A tick gives nobody a grant without a good ticket, and gives no ticket two.
  claim every index, lane in @lanes {
    lane.gate.grants.issued - (old @lanes)[index].gate.grants.issued
      <= if (old @concourse).readers[index] is some(scan) and scan.ticket.is_valid { 1 } else { 0 }
  }

  // **Nobody waits while a reader is free.**
  claim @concourse.waiting.size() == 0
    or every index in 0..@lanes.size { not @has_idle_reader(index) }

  @move_lanes()
  @end_scans()
  @concourse.receive_arrivals(@now)
  @start_scans()
  @concourse.measure_line()
}

fn Venue.move_lanes(edit self) {
  claim @now == old @now + 1
  claim @concourse.readers == old @concourse.readers
  claim every index, lane in old @lanes {
    lane.ticked(old @is_evacuating()) is some((after, events))
      and identical(@lanes[index], after)
      and @ledger.events_at(index + 1) == (old @ledger).events_at(index + 1) + events
  }

  claim every lane: Int? {
    if not (lane is some(number) and 1 <= number <= @lanes.size) {
      @ledger.events_at(lane) == (old @ledger).events_at(lane)
    }
  }

  is_evacuating = @is_evacuating()
  @now += 1
  for index in 0..@lanes.size {
    invariant @lanes.size == old @lanes.size
    invariant every i in index..@lanes.size { identical(@lanes[i], (old @lanes)[i]) }
    invariant every i in 0..index {
      (old @lanes)[i].ticked(is_evacuating) is some((after, events))
        and identical(@lanes[i], after)
        and @ledger.events_at(i + 1) == (old @ledger).events_at(i + 1) + events
    }

    invariant every i in 0..index {
      if @lanes[i].is_obstructed() {
        @lanes[i].gate.panels.opening >= (old @lanes)[i].gate.panels.opening
      }
    }

    invariant every lane: Int? {
      if not (lane is some(number) and 1 <= number <= index) {
        @ledger.events_at(lane) == (old @ledger).events_at(lane)
      }
    }

    report = @lanes[index].tick(is_evacuating)
    @ledger.report_all(@now, index + 1, report.events)
    for outcome in report.outcomes { @concourse.record(outcome, @now) }
  }
}

// ## Readers

spec fn Venue.finishes(self, scan: Scan, lane: Lane) -> Bool {
  is_broken_off = @is_evacuating() or not lane.has_room_for_grant() or lane.crowd.size() >= 10_000
  not is_broken_off and @now - scan.start >= scan.ticket.scan_ticks
}

// **One good scan, one grant.** Whether a lane and its events are what its reader had to make of
// `before` and `earlier` in this tick. `was_full` is about the venue before any scan finished.
spec fn Venue.shows_scan(
  self,
  index: Int,
  reader: Scan?,
  before: Lane,
  earlier: [Event],
  was_full: Bool,
) -> Bool {
  lane = @lanes.get(index) else return false
  events = @ledger.events_at(index + 1)
  if reader is some(scan) and not was_full and @finishes(scan, before) {
    if not scan.ticket.is_valid {
      return identical(lane, before) and events == earlier + [:rejected]
    }

    // A good ticket only goes without if other lanes have taken the last places.
    if identical(lane, before) { return events == earlier and not @has_place() }

    // It takes away only spares, so the new grant comes on top of all that were needed.
    pending = before.gate.grants.pending()
    lane.gate.grants.issued == before.gate.grants.issued + 1
      and lane.gate.grants.pending() > min(pending, before.grants_needed())
      and before.with_entrant(scan.script()) is some((expected, lapsed))
      and events == earlier + lapsed + [:granted(lane.gate.grants.issued)]
      and identical(lane, expected)
  } else {
    identical(lane, before) and events == earlier
  }
}

spec fn Venue.has_idle_reader(self, index: Int) -> Bool {
  @lanes.get(index) is some(lane)
    and @concourse.readers.get(index) is some(none)
    and lane.crowd.size() == lane.crowd.walkers.size
    and lane.has_room_for_grant()
    and not @is_evacuating()
    and @has_place()
}

// One pass both breaks scans off and finishes them. A lane affects the others only by taking a
// place, so they're all told whether the venue was full before any scan finished.
fn Venue.end_scans(edit self) {
  claim every index, lane in old @lanes {
    @shows_scan(
      index,
      (old @concourse).readers[index],
      lane,
      (old @ledger).events_at(index + 1),
      not old @has_place(),
    )
  }

  // There was a place just if one is still left, or a scan took one.
  claim (old @has_place()) == (@has_place() or @ledger.totals.granted != old @ledger.totals.granted)

  claim every lane: Int? {
    if not (lane is some(number) and 1 <= number <= @lanes.size) {
      @ledger.events_at(lane) == (old @ledger).events_at(lane)
    }
  }

  was_full = @is_full()
  for index in 0..@lanes.size {
    invariant every i in index..@lanes.size {
      identical(@lanes[i], (old @lanes)[i]) and @concourse.readers[i] == (old @concourse).readers[i]
    }

    invariant if @ledger.totals.granted == old @ledger.totals.granted {
      @places_taken() == old @places_taken()
    } else {
      @ledger.totals.granted > old @ledger.totals.granted and not was_full and @is_within_capacity()
    }

    invariant every i in 0..index {
      @shows_scan(
        i,
        (old @concourse).readers[i],
        (old @lanes)[i],
        (old @ledger).events_at(i + 1),
        was_full,
      )
    }

    invariant every lane: Int? {
      if not (lane is some(number) and 1 <= number <= index) {
        @ledger.events_at(lane) == (old @ledger).events_at(lane)
      }
    }

    @end_scan(index, was_full)
  }
}

fn Venue.end_scan(edit self, index: Size, was_full: Bool) {
  require index < @lanes.size

  claim @shows_scan(
    index,
    (old @concourse).readers[index],
    (old @lanes)[index],
    (old @ledger).events_at(index + 1),
    was_full,
  )

  // Spares lapse only for a grant, and that needs a place before they do.
  claim if @ledger.totals.granted == old @ledger.totals.granted {
    @places_taken() == old @places_taken()
  } else {
    @ledger.totals.granted == old @ledger.totals.granted + 1 and not was_full and old @has_place()
  }

  // A scan that has finished can't finish again.
  claim if (old @concourse).readers[index] is some(scan) and @finishes(scan, (old @lanes)[index]) {
    @concourse.readers[index] is none
  }

  claim every i, lane in @lanes {
    i == index
      or (identical(lane, (old @lanes)[i]) and @concourse.readers[i] == (old @concourse).readers[i])
  }

  claim every lane: Int? {
    lane == index + 1 or @ledger.events_at(lane) == (old @ledger).events_at(lane)
  }

  scan = @concourse.readers[index] else return
  lane = @lanes[index]
  if was_full or not (lane.gate.would_grant(@is_evacuating()) and lane.crowd.has_room_for(1)) {
    @concourse.break_off_scan(index)
  } else if scan.start + scan.ticket.scan_ticks <= @now {
    has_lost_last_place = scan.ticket.is_valid and @is_full()
    if has_lost_last_place { @concourse.break_off_scan(index) } else { @finish_scan(index, scan) }
  }
}

fn Venue.finish_scan(edit self, index: Size, scan: Scan) {
  require index < @lanes.size

  spec before = (old @lanes)[index]
  spec earlier = (old @ledger).events_at(index + 1)
  claim if scan.ticket.is_valid {
    before.with_entrant(scan.script()) is some((expected, lapsed))
      and identical(@lanes[index], expected)
      and @ledger.events_at(index + 1)
        == earlier + lapsed + [:granted(before.gate.grants.issued + 1)]
  }

  claim if scan.ticket.is_valid {
    @lanes[index].gate.grants.issued == before.gate.grants.issued + 1
      and @lanes[index].gate.grants.pending()
        > min(before.gate.grants.pending(), before.grants_needed())
  }

  claim every i, lane in @lanes { i == index or identical(lane, (old @lanes)[i]) }
  claim every i, reader in @concourse.readers {
    i == index or reader == (old @concourse).readers[i]
  }

  claim every lane: Int? {
    lane == index + 1 or @ledger.events_at(lane) == (old @ledger).events_at(lane)
  }

  @concourse.finish_scan(index)
  if scan.ticket.is_valid {
    @ledger.report_all(@now, index + 1, @lanes[index].lapse_spares())
    _ = @grant(index + 1) catch _ { panic("the lane takes a grant") }
    @send_walkers(index + 1, scan.script(), 1) catch _ { panic("the lane takes a walker") }
  } else {
    @ledger.report(@now, index + 1, :rejected)
  }
}

fn Venue.is_reader_free(self, index: Size) -> Bool {
  @concourse.readers[index] is none
    and not @lanes[index].crowd.has_queue()
    and @lanes[index].gate.would_grant(@is_evacuating())
    and not @is_full()
}

fn Venue.start_scans(edit self) {
  claim @concourse.waiting.size() == 0
    or every index in 0..@lanes.size { not @has_idle_reader(index) }

  for index in 0..@lanes.size {
    invariant @concourse.waiting.size() == 0 or every i in 0..index { not @has_idle_reader(i) }

    if @concourse.waiting.size() == 0 { return }
    if @is_reader_free(index) { @concourse.start_scan(index, @now) }
  }
}
