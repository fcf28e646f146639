// The whole rule for spares, which are the grants that ticket holders have left behind at a lane.
// A busy lane never stands empty, so these would wait there for the next person without a ticket.
//
// A holder who leaves the lane or its queue without entering adds a spare. It ends when its time
// runs out, when someone at the lane needs it, or at the lane's next good scan. Grants are the
// lane's, and any can stand in for another, so spares are only counted.
import ./crowd { Crowd }
import ./events { Event }
import ./gate { Gate }
import ./walker { Outcome }

pub type Spares {
  pub readonly count: Size = 0,
  last_scanned: Size = 0,  // the number of the grant that the lane's last good scan made
}

pub fn Spares.new() -> Spares { Spares {} }

// ## In a tick

// Adds the spares of holders who didn't get in, and then drops those whose time ran out.
pub fn Spares.note_tick(edit self, outcomes: [Outcome], events: [Event]) {
  @count += outcomes.count(outcome => outcome.fate is not :entered(_))
  for event in events {
    if event is :unused(grant) and @was_spare(grant) { @count -= 1 }
  }
}

// The grants after `last_scanned` are callers', so they can't be spares. Grants lapse oldest first,
// so this one was a spare if too few are left up to `last_scanned` to be all of them.
fn Spares.was_spare(self, lapsed_grant: Int) -> Bool {
  possible_spares_left = max(@last_scanned - lapsed_grant, 0)
  possible_spares_left < @count
}

// ## When someone needs one

// Those who have passed the panels need just the grants that they were given there.
pub fn grants_needed(gate: Gate, crowd: Crowd) -> Int {
  // This test is only for speed. It saves working out the beams when the answer has to be 0.
  held = if gate.grants.held == 0 { 0 } else { gate.grants_held_at(crowd.passing_beams()) }
  crowd.entrants_to_come() + held
}

// A spare that someone needs becomes an ordinary grant, and stays one even if they back out.
pub fn Spares.give_up_needed(edit self, gate: Gate, crowd: Crowd) {
  if @count == 0 { return }
  surplus = gate.grants.pending() - grants_needed(gate, crowd)
  @count = min(@count, max(surplus, 0))
}

// ## At a good scan

// This comes just before the scan's grant. A spare that's still set aside for someone who is
// backing out has to wait for the next scan.
pub fn Spares.lapse_for_scan(edit self, edit gate: Gate) -> List<Event> {
  // They all lapse, or every grant does that isn't set aside. Only those are reported, oldest
  // first.
  claim @count == 0 or gate.grants.available() == 0
  claim @count == old @count - result.size
  claim gate.grants.pending() == old gate.grants.pending() - result.size
  claim every i, event in result {
    event is :unused(grant) and grant == old gate.grants.settled() + i + 1
  }

  lapsing = min(@count, gate.grants.available())
  @count -= lapsing
  gate.lapse_early(lapsing)
}

pub fn Spares.note_scanned_grant(edit self, grant: Size) { @last_scanned = grant }
