// The row of lanes, which is the state that all connections share. Nothing here waits.
import shared_state { SharedState }
import ./gate { Gate, Mode }
import ./refusal { Refusal }

pub type LaneCount = Int where 1 <= it <= 100

pub shared port Shared = SharedState<Venue>

pub data Lane { gate: Gate = Gate() }

pub type Venue { lanes: List<Lane> }

pub fn Venue.new(lane_count: LaneCount) -> Venue {
  Venue { lanes: List.filled(lane_count, Lane {}) }
}

pub fn share(lane_count: LaneCount) -> SharedState<Venue> { shared_state.new(Venue(lane_count)) }

// Callers number the lanes from 1.
fn Venue.index_of(self, number: Int) -> Size {
  claim if succeeds { result < @lanes.size }

  if not (1 <= number <= @lanes.size) { fail Refusal.no_such_lane }
  number - 1
}

pub fn Venue.lane(self, number: Int) -> read Lane { @lanes[@index_of(number)] }

pub fn Venue.set_mode(edit self, number: Int, mode: Mode) {
  index = @index_of(number)
  @lanes[index].gate.set_mode(mode)
}
