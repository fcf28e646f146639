// The row of lanes, which is the state that all connections share. Nothing here waits.
import shared_state { SharedState }
import ./gate { Gate, Mode }
import ./panels { swing_ticks }
import ./refusal { Refusal }
import ./ticks { ms_per_tick }

pub type LaneCount = Int where 1 <= it <= 100

pub shared port Shared = SharedState<Venue>

pub data Lane { gate: Gate = Gate() }

pub type Venue {
  lanes: List<Lane>,
  now: Size = 0,  // in ticks since the start
  evacuating_since: Size? = none,
}
  // **Evacuation.** Whatever else is ordered, every lane is fully open one swing after the order,
  // and stays so while it stands.
  claim if @evacuating_since is some(since) {
    every lane in @lanes { lane.gate.panels.opening >= min(@now - since, swing_ticks) }
  }

pub fn Venue.new(lane_count: LaneCount) -> Venue {
  Venue { lanes: List.filled(lane_count, Lane {}) }
}

pub fn share(lane_count: LaneCount) -> SharedState<Venue> { shared_state.new(Venue(lane_count)) }

// Callers number the lanes from 1.
fn Venue.index_of(self, number: Int) -> Size {
  claim if succeeds { result < @lanes.size }

  if not (1 <= number <= @lanes.size) { fail Refusal.no_such_lane }
  number - 1
}

pub fn Venue.lane(self, number: Int) -> read Lane { @lanes[@index_of(number)] }

pub fn Venue.set_mode(edit self, number: Int, mode: Mode) {
  index = @index_of(number)
  @lanes[index].gate.set_mode(mode)
}

// ## Evacuation

pub fn Venue.is_evacuating(self) -> Bool { @evacuating_since is not none }

pub fn Venue.evacuate(edit self) {
  // The order is always taken, and repeating it doesn't start its time again.
  claim succeeds and @evacuating_since == ((old @evacuating_since) else @now)

  if @is_evacuating() { return }
  @evacuating_since = @now
}

pub fn Venue.give_all_clear(edit self) { @evacuating_since = none }

// ## Time

pub fn Venue.time_ms(self) -> Int { @now * ms_per_tick }

pub fn Venue.tick(edit self) {
  claim @now == old @now + 1

  is_evacuating = @is_evacuating()
  for edit lane in @lanes { lane.gate.tick(is_evacuating) }
  @now += 1
}
