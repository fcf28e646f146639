// What the server reports to those who watch.
import ./beams { Side }
import ./faults { Fault }
import ./gate { Mode }
import ./totals { Capacity }

// One person who went all the way through a lane.
pub type Passage =
  | admitted(grant: Int)  // came in on a grant
  | tailgater             // came in without one
  | exited                // left by a lane that allowed it
  | wrong_way             // left by one that didn't

pub type Event =
  | passage(Passage)
  | luggage
  | turned_back(to: Side)
  | granted(grant: Int)
  | unused(grant: Int)
  | rejected  // A reader refused a bad ticket.
  | opened
  | closed
  | reversed  // The panels had begun to close, and are opening again.
  | mode_set(Mode)
  | fault(Fault)
  | repaired
  | evacuation
  | all_clear
  | capacity_set(Capacity?)

pub fn Event.describe(self) -> Text {
  match self {
    :passage(:admitted(grant)) => "admitted grant={grant}"
    :passage(:tailgater) => "tailgater"
    :passage(:exited) => "exited"
    :passage(:wrong_way) => "wrong_way"
    :luggage => "luggage"
    :turned_back(side) => "turned_back to={side.name}"
    :granted(grant) => "granted grant={grant}"
    :unused(grant) => "unused grant={grant}"
    :rejected => "rejected"
    :opened => "opened"
    :closed => "closed"
    :reversed => "reversed"
    :mode_set(mode) => "mode to={mode.word}"
    :fault(fault) => "fault part={fault.word()}"
    :repaired => "repaired"
    :evacuation => "evacuation"
    :all_clear => "all_clear"
    :capacity_set(some(capacity)) => "capacity to={capacity}"
    :capacity_set(none) => "capacity to=none"
  }
}

// ## Terms for claims

pub spec fn admissions(events: [Event]) -> Int {
  events.count(event => event is :passage(:admitted(_)))
}

pub spec fn passages(events: [Event]) -> Int { events.count(event => event is :passage(_)) }

pub spec fn issues(events: [Event]) -> Int { events.count(event => event is :granted(_)) }

pub spec fn lapses(events: [Event]) -> Int { events.count(event => event is :unused(_)) }

// Whether an event says that this grant was used, or lapsed.
pub spec fn settles(event: Event, grant: Int) -> Bool {
  event is :passage(:admitted(number)) | :unused(number) and number == grant
}

// The events settle each grant after `from` and up to `to` once, and settle no other.
pub spec fn settle_once(events: [Event], from: Int, to: Int) -> Bool {
  every grant: Int {
    events.count(event => settles(event, grant)) == if from < grant <= to { 1 } else { 0 }
  }
}

pub proof fn lapses_in_order(events: [Event], from: Int) {
  require every i, event in events { event is :unused(grant) and grant == from + i + 1 }
  claim settle_once(events, from, from + events.size)

  if not events.is_empty() { lapses_in_order(events[..events.size - 1], from) }
}
