// The licensed capacity. Each person inside takes a place, and so does each pending grant.
part of venue

spec fn Venue.places_taken(self) -> Int {
  @ledger.totals.inside + @lanes.sum(lane => lane.gate.grants.pending())
}

spec fn Venue.has_place(self) -> Bool {
  if @capacity is some(capacity) { @places_taken() < capacity } else { true }
}

spec fn Venue.is_within_capacity(self) -> Bool {
  if @capacity is some(capacity) { @places_taken() <= capacity } else { true }
}

pub fn Venue.set_capacity(edit self, capacity: Capacity?) {
  // It's always taken. It moves nobody, and takes back no grant.
  claim succeeds and @capacity == capacity
  claim identical(@lanes, old @lanes) and identical(@concourse, old @concourse)

  @capacity = capacity
  @ledger.report(@now, none, :capacity_set(capacity))
}

fn Venue.is_full(self) -> Bool {
  claim result == not @has_place()

  @capacity is some(capacity) and @ledger.totals.places_left(capacity) == 0
}
