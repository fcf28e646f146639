// What callers may order, apart from a capacity.
part of venue

pub fn Venue.set_mode(edit self, number: Int, mode: Mode) {
  claim succeeds == @has_lane(number)
  claim if succeeds { @lanes[number - 1].gate.mode == mode }

  index = @index_of(number)
  @lanes[index].gate.set_mode(mode)
  @ledger.report(@now, number, :mode_set(mode))
}

// Returns the new grant's number.
pub fn Venue.grant(edit self, number: Int) -> Size {
  claim succeeds
    == (@has_lane(number)
      and not @is_evacuating()
      and old @has_place()
      and (old @lanes)[number - 1].has_room_for_grant())
  claim if succeeds {
    result == (old @lanes)[number - 1].gate.grants.issued + 1
      and @lanes[number - 1].gate.grants.issued == result
      and @ledger.events_at(number) == (old @ledger).events_at(number) + [:granted(result)]
  }

  claim @ledger.changed_only_lane(old @ledger, number)

  index = @index_of(number)
  is_evacuating = @is_evacuating()

  // The lane's own reasons to refuse come first.
  if @is_full() and @lanes[index].gate.would_grant(is_evacuating) { fail Refusal.venue_full }
  grant = @lanes[index].gate.grant(is_evacuating)
  @ledger.report(@now, number, :granted(grant))
  grant
}

pub fn Venue.send_walkers(edit self, number: Int, script: Script, count: Headcount) {
  claim succeeds == (@has_lane(number) and (old @lanes)[number - 1].crowd.size() + count <= 10_000)

  index = @index_of(number)
  @lanes[index].add_walkers(script, count)
}

pub fn Venue.send_holders(edit self, party: Party) { @concourse.send(party, @now) }

pub fn Venue.break_part(edit self, number: Int, fault: Fault) {
  claim succeeds == @has_lane(number)

  // One fault never hides another, or the panels could close beside a beam that has failed.
  claim if succeeds {
    every other: Fault {
      @lanes[number - 1].gate.faults.has(other)
        == (other == fault or (old @lanes)[number - 1].gate.faults.has(other))
    }
  }

  claim every i, lane in @lanes {
    i == number - 1 or lane.gate.faults == (old @lanes)[i].gate.faults
  }

  index = @index_of(number)
  @lanes[index].gate.break_part(fault)
  @ledger.report(@now, number, :fault(fault))
}

pub fn Venue.repair(edit self, number: Int) {
  claim succeeds == @has_lane(number)
  claim if succeeds { @lanes[number - 1].gate.faults.is_empty() }

  index = @index_of(number)
  @lanes[index].gate.repair()
  @ledger.report(@now, number, :repaired)
}

// ## Evacuation

pub fn Venue.is_evacuating(self) -> Bool { @evacuating_since is not none }

pub fn Venue.evacuate(edit self) {
  // The order is always taken, and repeating it doesn't start its time again.
  claim succeeds and @evacuating_since == ((old @evacuating_since) else @now)

  if @is_evacuating() { return }
  @evacuating_since = @now
  @ledger.report(@now, none, :evacuation)
}

pub fn Venue.give_all_clear(edit self) {
  claim succeeds and not @is_evacuating()

  if not @is_evacuating() { return }
  @evacuating_since = none
  @ledger.report(@now, none, :all_clear)
}
