// Plays generated arrivals and orders at a venue, beside a plain model of the rules in README.md
// and NOTES.md. The model keeps everyone in one list, and grants and walks them by hand at lanes of
// its own. It works out what became of them by watching where they go, and not from what a lane
// says.
import ./events { Event }
import ./lane { Lane }
import ./orders { Action, Arrival, capacity_line, people_coming_in }
import ./test_venue { TestVenue }
import ./walker { View, Walker }

const lane_count = 2
type LaneNumber = Int where 1 <= it <= lane_count

type Stage = expected | waiting | scanning(lane: Int) | walking(lane: Int) | entered | gone

// Times are in milliseconds.
data Fan {
  order: Arrival,
  k: Int,
  sent_at: Int,
  stage: Stage = :expected,
  arrived_at: Int = 0,
  scanned_at: Int = 0,
  good_scans: Int = 0,
  granted_at: Int = 0,
  stepped_in_at: Int = 0,
  last_seen: Walker? = none,
  has_turned: Bool = false,
}

type Model {
  venue: TestVenue = TestVenue(lane_count),
  lanes: List<Lane> = List.filled(lane_count, Lane {}),
  spares: List<Int> = List.filled(lane_count, 0),
  last_scanned: List<Int> = List.filled(lane_count, 0),  // the grant of each lane's last good scan
  fans: List<Fan> = [],
  now: Int = 0,
  is_evacuating: Bool = false,
  capacity: Int? = none,
  inside: Int = 0,
  longest_line: Int = 0,
  events: List<Text> = [],  // those of this tick
}

fn Model.arrive(edit self, order: Arrival) {
  @venue.run(order.line())
  for k in 0..order.size { @fans.push(Fan { order, k, sent_at: @now }) }
}

fn Model.order(edit self, number: LaneNumber, action: Action) {
  expect @venue.send(action.line(number)).starts_with("OK") or action is :grant
  if action is :grant and @is_full() { return }
  edit lane = @lanes[number - 1]
  match action {
    :grant => _ = lane.gate.grant(@is_evacuating) catch _ {}
    :walk(person) => lane.crowd.add(person.script(), 1)
    :set_mode(mode) => lane.gate.set_mode(mode)
    :break_part(fault) => lane.gate.break_part(fault)
    :repair => lane.gate.repair()
    :set_evacuating(is_on) => @is_evacuating = is_on
  }

  @limit_spares(number - 1)
}

fn Model.limit_spares(edit self, index: Int) {
  lane = @lanes[index]
  var needed = 0
  lane.crowd.queue.scripts.each(script => needed += people_coming_in(script))
  for walker in lane.crowd.walkers {
    if walker.heading is :onward and walker.front > 85 {
      var beams = [false; 20]
      walker.block_beams(edit beams)
      needed += lane.gate.grants_held_at(beams)
    } else if walker.heading is not :backing_out {
      needed += people_coming_in(walker.script)
    }
  }

  while @spares[index] > 0 and @spares[index] + needed > lane.gate.grants.pending() {
    @spares[index] -= 1
  }
}

fn Model.places_taken(self) -> Int { @inside + @lanes.sum(lane => lane.gate.grants.pending()) }

fn Model.is_full(self) -> Bool { @capacity is some(limit) and @places_taken() >= limit }

// Sets a capacity that leaves this many places, or lifts it.
fn Model.leave_places(edit self, places: Int?) {
  @capacity = places.map(count => max(@places_taken() + count, 0))
  @venue.run(capacity_line(@capacity))
}

fn Model.note(edit self, index: Int, event: Event) {
  if event is :passage(passage) {
    @inside = if passage is :exited | :wrong_way { max(@inside - 1, 0) } else { @inside + 1 }
  }

  @events.push("time={@now} lane={index + 1} {event.describe()}")
}

fn Model.move_lane(edit self, index: Int) {
  gate = @lanes[index].gate
  _ = @lanes[index].crowd.tick(View {
    panels: gate.panels,
    is_entry_green: gate.is_green(:outside, @is_evacuating),
    is_exit_green: gate.is_green(:inside, @is_evacuating),
    is_evacuating: @is_evacuating,
    is_in_service: gate.faults.is_empty(),
  })

  blocked = @lanes[index].crowd.blocked_beams()
  events = @lanes[index].gate.tick(blocked, @is_evacuating)
  for id in 0..@fans.size {
    if @fans[id].stage != :walking(index) { continue }
    seen: Walker? = @lanes[index].crowd.walkers.first_where(walker => walker.script.holder == id)
    if seen is not none and @fans[id].last_seen is none { @fans[id].stepped_in_at = @now }
    if seen?.heading == :onward and @fans[id].last_seen?.heading == :giving_way {
      @fans[id].stepped_in_at = @now
    }

    @fans[id].watch(seen, @is_evacuating)
    if @fans[id].stage is :waiting | :gone { @spares[index] += 1 }
  }

  for event in events {
    @note(index, event)
    if event is :unused(grant)
        and @spares[index] > 0
        and grant + @spares[index] > @last_scanned[index] {
      @spares[index] -= 1
    }
  }

  @limit_spares(index)
}

fn Fan.watch(edit self, seen: Walker?, is_evacuating: Bool) {
  before = replace(edit @last_seen, seen)
  if seen is some(walker) {
    if before is some(was) and was.heading is :onward and walker.heading is :backing_out {
      is_put_off = is_evacuating and was.front <= 85
      @has_turned = not is_put_off and @order.person.turn_at is some(place) and was.front >= place
    }
  } else if before is some(was) and was.front > 100 {
    @stage = :entered
  } else if @has_turned {
    @stage = :gone
  } else if is_evacuating or before?.heading == :backing_out {
    @stage = :waiting
  }
}

fn Model.takes_grant(self, index: Int) -> Bool {
  var gate = copy @lanes[index].gate
  _ = gate.grant(@is_evacuating) catch _ { return false }
  not @is_full()
}

fn Model.scanner(self, index: Int) -> Int? {
  @fans.find_where(fan => fan.stage == :scanning(index))
}

fn Model.run_readers(edit self) {
  for index in 0..lane_count {
    id = @scanner(index) else continue
    if not @takes_grant(index) or @lanes[index].crowd.size() == 10_000 {
      @fans[id].stage = :waiting
    }
  }

  for index in 0..lane_count {
    id = @scanner(index) else continue
    order = @fans[id].order
    if @now - @fans[id].scanned_at < if order.scan == 0 { 1000 } else { 20 * Int(order.scan) } {
      continue
    }

    if order.is_valid() and @is_full() {
      @fans[id].stage = :waiting
    } else if order.is_valid() {
      while @spares[index] > 0 and @lanes[index].gate.grants.available() > 0 {
        @note(index, @lanes[index].gate.lapse_early(1)[0])
        @spares[index] -= 1
      }

      grant = @lanes[index].gate.grant(@is_evacuating)
      @last_scanned[index] = grant
      @note(index, :granted(grant))
      @fans[id].good_scans += 1
      var script = Script { ..order.entrant().script(), holder: id }
      if @fans[id].good_scans > 1 { script.stop = none }
      @lanes[index].crowd.add(script, 1)
      (@fans[id].stage, @fans[id].granted_at) = (:walking(index), @now)
      @limit_spares(index)
    } else {
      @note(index, :rejected)
      @fans[id].stage = :gone
    }
  }

  for edit fan in @fans {
    is_due = (@now - fan.sent_at) * fan.order.size > fan.k * 20 * fan.order.over
    if fan.stage is :expected and is_due { (fan.stage, fan.arrived_at) = (:waiting, @now) }
  }

  for index in 0..lane_count {
    crowd = @lanes[index].crowd
    if @scanner(index) is none and crowd.size() == crowd.walkers.size and @takes_grant(index) {
      first = @fans.filter(fan => fan.stage is :waiting).map(fan => fan.arrived_at).min()
      id = @fans.find_where(fan => fan.stage is :waiting and fan.arrived_at == first) else continue
      (@fans[id].stage, @fans[id].scanned_at) = (:scanning(index), @now)
    }
  }
}

fn Fan.wait(self) -> Int {
  @scanned_at - @arrived_at + @stepped_in_at - (@granted_at + 20)
}

fn Model.count(self, stage: Stage) -> Int { @fans.count(fan => fan.stage == stage) }

fn Model.crowd(self) -> Text {
  at_lanes = @fans.count(fan => fan.stage is :scanning(_) | :walking(_))
  waits = @fans.filter(fan => fan.stage is :entered).map(fan => fan.wait())
  limits = waits.filter(limit => 100 * waits.count(wait => wait <= limit) >= 95 * waits.size)
  mean = if waits.is_empty() { 0 } else { waits.sum() / waits.size }
  "OK expected={@count(:expected)} waiting={@count(:waiting)} at_lanes={at_lanes} "
    + "entered={waits.size} gone={@count(:gone)} longest_line={@longest_line} "
    + "wait_mean={mean} wait_95={limits.min() else 0} wait_max={waits.max() else 0}"
}

// Moves both the model and the venue on, and compares them after every tick.
fn Model.compare_ticks(edit self, ticks: Int) {
  for _ in 0..ticks {
    @now += 20
    @events.clear()
    for index in 0..lane_count { @move_lane(index) }
    @run_readers()
    @longest_line = max(@longest_line, @count(:waiting))

    start = @venue.state.ledger.journal.next_number()
    @venue.run_ticks(1)
    reported = @venue.events_from(start)
    expect reported.lines().size == @events.size
    for i, line in reported.lines() {
      expect line.cut_text(" inside=").0 == "EVENT {start + i} {@events[i]}"
    }

    expect @venue.send("CROWD") == @crowd()
  }
}

fn Model.reopen(edit self, lane: LaneNumber) {
  for action in [Action.set_evacuating(false), :repair, :set_mode(:both)] { @order(lane, action) }
}

type Rounds = List<(Arrival, u8, LaneNumber, Action, Action, u8)> where it.size <= 8

test "in every tick, the events and CROWD are what a plain list of ticket holders gives" (
  rounds: Rounds,
) {
  var model = Model {}
  for (arrival, head_start, lane, first, second, ticks) in rounds {
    model.arrive(arrival)
    model.compare_ticks(head_start)
    model.reopen(lane)
    model.compare_ticks(ticks)
    model.order(lane, first)
    model.order(lane, second)
  }

  model.compare_ticks(50)
  for lane in 1..=lane_count { model.reopen(lane) }
  model.compare_ticks(1000)
}

// Below 0, more places are taken than the capacity allows.
type Places = Int where -1 <= it <= 3
type TightRounds = List<(Arrival, Arrival, Places?, u8, LaneNumber, Action)> where it.size <= 8

// Both parties come at once and scan for equally long, so that lanes often tie for the last place.
test "they're still what the list gives when there are too few places" (rounds: TightRounds) {
  var model = Model {}
  for (first, second, places, ticks, lane, action) in rounds {
    model.arrive(Arrival { ..first, size: 1, over: 0 })
    model.arrive(Arrival { ..second, over: 0, scan: first.scan })
    model.compare_ticks(1)
    model.leave_places(places)
    model.reopen(lane)
    model.compare_ticks(ticks)
    model.order(lane, action)
    model.compare_ticks(ticks)
  }

  for lane in 1..=lane_count { model.reopen(lane) }
  for _ in 0..3 {
    model.leave_places(1)
    model.compare_ticks(300)
  }
}
