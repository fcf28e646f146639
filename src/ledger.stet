// Where every report goes. Counting it and adding it to the journal are one step, so that TOTALS
// and the watchers can't disagree.
import shared_state { Visitor }
import ./events { Event, admissions, issues, lapses }
import ./journal { Entry, Journal }
import ./ticks { ms_per_tick }
import ./totals { Totals }

pub type Ledger {
  pub readonly journal: Journal = Journal(),
  pub readonly totals: Totals = Totals(),
}
  // **Each total** is the number of such events that have been added to the journal.
  claim @totals.admitted == @journal.history.count(entry => entry.event is :passage(:admitted(_)))
  claim @totals.tailgaters == @journal.history.count(entry => entry.event is :passage(:tailgater))
  claim @totals.exited == @journal.history.count(entry => entry.event is :passage(:exited))
  claim @totals.wrong_way == @journal.history.count(entry => entry.event is :passage(:wrong_way))
  claim @totals.turned_back == @journal.history.count(entry => entry.event is :turned_back(_))
  claim @totals.luggage == @journal.history.count(entry => entry.event is :luggage)
  claim @totals.granted == @journal.history.count(entry => entry.event is :granted(_))
  claim @totals.unused == @journal.history.count(entry => entry.event is :unused(_))
  // **The number inside** is what the passages in the journal add up to.
  claim @totals.inside == inside_after(@journal.history)

spec fn inside_after(history: [Entry]) -> Int {
  last = history.last() else return 0
  before = inside_after(history[..history.size - 1])
  match last.event {
    :passage(:admitted(_)) | :passage(:tailgater) => before + 1
    :passage(:exited) | :passage(:wrong_way) => max(before - 1, 0)
    else => before
  }
}

pub fn Ledger.new() -> Ledger { Ledger {} }

pub fn Ledger.visit_tables(edit self, edit visitor: Visitor) { @journal.visit_tables(edit visitor) }

// All the events that have been reported under a lane's number, in order.
pub spec fn Ledger.events_at(self, lane: Int?) -> [Event] {
  @journal.history.filter(entry => entry.lane == lane).map(entry => entry.event)
}

// Whether every event since `before` was reported under a lane from `first` to `last`.
pub spec fn Ledger.changed_only_lanes(self, before: Ledger, first: Int, last: Int) -> Bool {
  every lane: Int? {
    (lane is some(number) and first <= number <= last) or @events_at(lane) == before.events_at(lane)
  }
}

pub spec fn Ledger.changed_only_lane(self, before: Ledger, lane: Int) -> Bool {
  @changed_only_lanes(before, lane, lane)
}

// `now` is in ticks, and `lane` is none for an event that concerns them all.
pub fn Ledger.report(edit self, now: Size, lane: Int?, event: Event) {
  claim @journal.history
    == old @journal.history
      + [Entry { time_ms: now * ms_per_tick, lane, event, inside: @totals.inside }]
  claim every other: Int? {
    @events_at(other) == (old self).events_at(other) + if other == lane { [event] } else { [] }
  }

  @totals.record(event)
  @journal.add(Entry { time_ms: now * ms_per_tick, lane, event, inside: @totals.inside })
}

pub fn Ledger.report_all(edit self, now: Size, lane: Int, events: [Event]) {
  claim @events_at(lane) == (old self).events_at(lane) + events
  claim @changed_only_lane(old self, lane)

  claim @totals.granted == old @totals.granted + issues(events)
  claim @totals.admitted == old @totals.admitted + admissions(events)
  claim @totals.unused == old @totals.unused + lapses(events)

  for index, event in events {
    invariant @events_at(lane) == (old self).events_at(lane) + events[..index]
    invariant @changed_only_lane(old self, lane)

    invariant @totals.granted == old @totals.granted + issues(events[..index])
    invariant @totals.admitted == old @totals.admitted + admissions(events[..index])
    invariant @totals.unused == old @totals.unused + lapses(events[..index])

    @report(now, lane, event)
  }
}
