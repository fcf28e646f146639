// Where every report goes. Counting it and adding it to the journal are one step, so that TOTALS
// and the watchers can't disagree.
import shared_state { Visitor }
import ./events { Event }
import ./journal { Entry, Journal }
import ./totals { Totals }

pub type Ledger {
  pub readonly journal: Journal = Journal(),
  pub readonly totals: Totals = Totals(),
}
  // **Each total** is the number of such events that have been added to the journal.
  claim @totals.admitted == @journal.history.count(entry => entry.event is :passage(:admitted(_)))
  claim @totals.tailgaters == @journal.history.count(entry => entry.event is :passage(:tailgater))
  claim @totals.exited == @journal.history.count(entry => entry.event is :passage(:exited))
  claim @totals.wrong_way == @journal.history.count(entry => entry.event is :passage(:wrong_way))
  claim @totals.turned_back == @journal.history.count(entry => entry.event is :turned_back(_))
  claim @totals.luggage == @journal.history.count(entry => entry.event is :luggage)
  claim @totals.granted == @journal.history.count(entry => entry.event is :granted(_))
  claim @totals.unused == @journal.history.count(entry => entry.event is :unused(_))
  // **The number inside** is what the passages in the journal add up to.
  claim @totals.inside == inside_after(@journal.history)

spec fn inside_after(history: [Entry]) -> Int {
  last = history.last() else return 0
  before = inside_after(history[..history.size - 1])
  match last.event {
    :passage(:admitted(_)) | :passage(:tailgater) => before + 1
    :passage(:exited) | :passage(:wrong_way) => max(before - 1, 0)
    else => before
  }
}

pub fn Ledger.new() -> Ledger { Ledger {} }

pub fn Ledger.visit_tables(edit self, edit visitor: Visitor) { @journal.visit_tables(edit visitor) }

// `lane` is none for an event that concerns them all.
pub fn Ledger.report(edit self, time_ms: Int, lane: Int?, event: Event) {
  claim @journal.history
    == old @journal.history + [Entry { time_ms, lane, event, inside: @totals.inside }]

  @totals.record(event)
  @journal.add(Entry { time_ms, lane, event, inside: @totals.inside })
}
