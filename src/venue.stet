// The row of lanes, and the rules that every order and tick has to keep. Nothing here waits.
part venue/orders, venue/capacity, venue/tick, venue/readers, venue/reader_terms

import shared_state { Visitor }
import ./concourse { Concourse, Party, Scan }
import ./crowd { Headcount }
import ./events { Event, settle_once }
import ./faults { Fault }
import ./gate { Mode }
import ./lane { Lane }
import ./ledger { Ledger }
import ./panels { swing_ticks }
import ./refusal { Refusal }
import ./spares { grants_needed }
import ./ticks { ms_per_tick }
import ./totals { Capacity }
import ./walker { Script }

pub type LaneCount = Int where 1 <= it <= 100

pub type Venue {
  lanes: List<Lane>,
  now: Size = 0,  // in ticks since the start
  evacuating_since: Size? = none,
  pub readonly capacity: Capacity? = none,
  pub readonly ledger: Ledger = Ledger(),
  pub readonly concourse: Concourse,
}
  claim @concourse.readers.size == @lanes.size
  // Only ARRIVE sends ticket holders.
  claim every method except [send_holders] { @concourse.sent == old @concourse.sent }
  // **The totals are the gates'.** Every grant is admitted, unused or pending in some lane.
  claim @ledger.totals.granted == @lanes.sum(lane => lane.gate.grants.issued)
  claim @ledger.totals.admitted == @lanes.sum(lane => lane.gate.grants.spent)
  claim @ledger.totals.unused == @lanes.sum(lane => lane.gate.grants.lapsed)
  claim @ledger.totals.granted
    == @ledger.totals.admitted
      + @ledger.totals.unused
      + @lanes.sum(lane => lane.gate.grants.pending())
  // **No grant is used twice.** Under each lane's number, the journal has one admission or lapse
  // for each grant that's no longer pending, and has no others.
  claim every index, lane in @lanes {
    settle_once(@ledger.events_at(index + 1), 0, lane.gate.grants.settled())
  }
  // **Safety.** No order and no tick moves panels toward closed while a beam beside them is blocked
  // or has failed.
  claim every method {
    @lanes.size == old @lanes.size and every index, lane in @lanes {
      if lane.is_obstructed() {
        lane.gate.panels.opening >= (old @lanes)[index].gate.panels.opening
      }
    }
  }
  // Only a repair clears a fault, or the panels could close beside a beam that's still out.
  claim every method except [break_part, repair] {
    every index, lane in @lanes { lane.gate.faults == (old @lanes)[index].gate.faults }
  }
  // **Only a tick admits anyone** or changes the number inside, and it does so as the lanes move.
  claim every method except [tick, move_lanes] {
    @ledger.totals.inside == old @ledger.totals.inside
      and @ledger.totals.admitted == old @ledger.totals.admitted
  }
  // **Only a tick lapses a grant.** More of its steps may do that, since a good scan lapses spares.
  claim every method except [
    tick,
    move_lanes,
    finish_scans,
    finish_scan,
    accept_ticket,
    lapse_spares,
  ] { @ledger.totals.unused == old @ledger.totals.unused }
  // **Nobody needs a spare.**
  claim every lane in @lanes { lane.has_only_unneeded_spares() }
  // **No grant is made while the venue is full.** After an order or a tick that made any, there's
  // still room for all who are inside or have a grant.
  claim every method {
    if @ledger.totals.granted > old @ledger.totals.granted { @is_within_capacity() }
  }
  claim every method except [set_capacity] { @capacity == old @capacity }
  // **Who may leave** doesn't change with the capacity, or as the venue fills.
  claim every method except [set_mode, break_part, repair, evacuate, give_all_clear] {
    every index, lane in @lanes {
      lane.gate.is_green(:inside, @is_evacuating())
        == (old @lanes)[index].gate.is_green(:inside, old @is_evacuating())
    }
  }
  // **A refused order** changes nothing.
  claim every method {
    if fails { identical(self, old self) }
  }
  // **Evacuation.** Whatever else is ordered, every lane is fully open one swing after the order,
  // and stays so while it stands.
  claim if @evacuating_since is some(since) {
    every lane in @lanes { lane.gate.panels.opening >= min(@now - since, swing_ticks) }
  }
  // That takes 400 ms at most.
  claim if @evacuating_since is some(since) and (@now - since) * ms_per_tick >= 400 {
    every lane in @lanes { lane.gate.panels.phase() is :open }
  }
  // Only the all-clear ends it.
  claim every method except [give_all_clear] {
    if old @evacuating_since is not none { @evacuating_since == old @evacuating_since }
  }

pub fn Venue.new(lane_count: LaneCount) -> Venue {
  Venue { lanes: List.filled(lane_count, Lane {}), concourse: Concourse(lane_count) }
}

pub fn Venue.visit_tables(edit self, edit visitor: Visitor) {
  @ledger.visit_tables(edit visitor)
  @concourse.visit_tables(edit visitor)
  for edit lane in @lanes { lane.crowd.visit_tables(edit visitor) }
}

// Callers number the lanes from 1.
fn Venue.index_of(self, number: Int) -> Size {
  claim if succeeds { result < @lanes.size }

  if not (1 <= number <= @lanes.size) { fail Refusal.no_such_lane }
  number - 1
}

spec fn Venue.has_lane(self, number: Int) -> Bool { 1 <= number <= @lanes.size }

pub fn Venue.lane(self, number: Int) -> read Lane { @lanes[@index_of(number)] }
