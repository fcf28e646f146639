// The one venue that all connections and the clock share.
import shared_state { SharedState }
import tasks
import ./venue { LaneCount, Venue }

pub const event_added = tasks.Notify.new()

pub shared port Shared = SharedState<Venue>

pub fn share(lane_count: LaneCount) -> SharedState<Venue> {
  shared_state.new(Venue(lane_count), Venue.visit_tables)
}

// Changes the shared venue, and wakes the watchers if there's something to tell them.
pub fn change<R: Owned, E>(make_change: pure fn(edit Venue) -> R fails E) -> R {
  shared_state.change(Shared, (venue, tx) => {
    before = venue.ledger.journal.next_number()
    outcome = make_change(edit venue)
    if venue.ledger.journal.next_number() > before { tx.wake_all(event_added) }
    outcome
  })
}
