// Moves the simulation on, in step with the real clock or when a caller asks.
import tasks
import ./grants
import ./journal
import ./sharing
import ./ticks { ms_per_tick }
import ./venue { LaneCount }

// Other connections get a turn between batches, so that a long step can't hold up an evacuation.
const batch_ticks = 50

// Watchers can only read between batches, so the journal has to hold all of one. This allows for
// every grant lapsing, and for ten other events from each lane in each tick.
claim every lanes: LaneCount {
  lanes * (grants.max_pending + 10 * batch_ticks) <= journal.default_capacity
}

pub type ClockKind = real | manual

// Runs up to one batch of the ticks that are due, and returns how many it ran.
pub fn run_batch(due: Int) -> Int {
  count = min(due, batch_ticks)
  sharing.change(state => {
    for _ in 0..count { state.tick() }
  })

  count
}

// Keeps the simulation level with the real clock until it's canceled. A late tick is run late, and
// never skipped, so a busy machine doesn't change what the beams see.
pub fn follow_real_clock() {
  tick = Duration.from_ms(ms_per_tick)
  var reached = Clock.monotonic()
  while tasks.sleep(max(reached + tick - Clock.monotonic(), 0s)) is :woke {
    reached += tick * run_batch((Clock.monotonic() - reached).ms() / ms_per_tick)
  }
}
