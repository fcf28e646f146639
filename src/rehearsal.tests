// Plays generated lines at a whole venue, with a witness in each lane. The replies, the events that
// a watcher gets, STATUS, TOTALS and CAPACITY all have to be what the witnesses say, word for word.
import ./events { Event }
import ./orders { Action, Person, capacity_line, mode_word, part_word }
import ./protocol
import ./refusal { Refusal }
import ./test_venue { TestVenue }
import ./totals { Capacity }
import ./walker { Gap }
import ./witness { Witness }

const lane_count = 3
type LaneNumber = Int where 1 <= it <= lane_count

type Rehearsal {
  venue: TestVenue = TestVenue(lane_count),
  witnesses: List<Witness> = List.filled(lane_count, Witness()),
  is_evacuating: Bool = false,
  capacity: Capacity? = none,
  time_ms: Int = 0,
  inside: Int = 0,
  counts: Map<Text, Int> = Map(),  // of the events so far, by their first word
  due: List<Text> = [],            // the lines of the events that haven't been checked yet
  checked: Int = 0,
}

fn Rehearsal.order(edit self, lane: LaneNumber, action: Action) {
  // A witness only answers for one failed beam.
  if action is :break_part(:beam(_)) and @witnesses[lane - 1].has_failed_beam() {
    @order(lane, :repair)
  }

  var walkers = @walker_counts()
  if action is :walk(_) { walkers[lane - 1] += 1 }
  expected = @predict(lane, action) catch reason { "ERR {reason.name}" }
  expect @venue.send(action.line(lane)) == expected
  expect @walker_counts() == walkers
  @check()
}

fn Rehearsal.set_capacity(edit self, capacity: Capacity?) {
  @capacity = capacity
  @note(none, :capacity_set(capacity))
  expect @venue.send(capacity_line(capacity)) == "OK"
  @check()
}

fn Rehearsal.places(self) -> Int? {
  max((try @capacity) - @inside - @witnesses.sum(witness => witness.pending()), 0)
}

fn Rehearsal.walker_counts(self) -> List<Int> {
  List.filled_by(lane_count, index => @venue.state.lane(index + 1).crowd.size() catch _ {
    panic("a lane")
  })
}

// Returns the reply that an order must get, and notes the event that it must cause.
fn Rehearsal.predict(edit self, lane: LaneNumber, action: Action) -> Text fails Refusal {
  is_evacuating = @is_evacuating
  match action {
    :grant => {
      is_venue_full = @places() == 0
      grant = @witnesses[lane - 1].grant(is_evacuating, is_venue_full)
      @note(lane, :granted(grant))
      return "OK grant={grant}"
    }
    :walk(_) => {}
    :set_mode(mode) => {
      @witnesses[lane - 1].set_mode(mode)
      @note(lane, :mode_set(mode))
    }
    :break_part(fault) => {
      @witnesses[lane - 1].break_part(fault)
      @note(lane, :fault(fault))
    }
    :repair => {
      @witnesses[lane - 1].repair()
      @note(lane, :repaired)
    }
    :set_evacuating(is_on) => {
      if is_on != is_evacuating {
        @note(none, if is_on { :evacuation } else { :all_clear })
      }

      @is_evacuating = is_on
    }
  }

  "OK"
}

fn Rehearsal.wait(edit self, ticks: Int) {
  for _ in 0..ticks {
    @venue.run_ticks(1)
    @time_ms += 20
    for index in 0..lane_count {
      lane = @venue.state.lane(index + 1)
      events = @witnesses[index].tick(lane.crowd.walkers, lane.gate.panels.opening, @is_evacuating)
      for event in events { @note(index + 1, event) }
    }
  }

  @check()
}

fn Rehearsal.note(edit self, lane: Int?, event: Event) {
  var words = wording(event)
  @counts.increment(words.cut(' ').0)
  if event is :passage(passage) {
    @inside = if passage is :exited | :wrong_way { max(@inside - 1, 0) } else { @inside + 1 }
    words.add(" inside={@inside}")
  }

  place: Text = if lane is some(number) { "{number}" } else { "all" }
  @due.push("EVENT {@checked + @due.size + 1} time={@time_ms} lane={place} {words}")
}

// This follows README.md's table of events, and mustn't use `Event.describe`, which it checks.
fn wording(event: Event) -> Text {
  match event {
    :passage(:admitted(grant)) => "admitted grant={grant}"
    :passage(other) => "{other}"
    :turned_back(side) => "turned_back to={side}"
    :granted(grant) => "granted grant={grant}"
    :unused(grant) => "unused grant={grant}"
    :mode_set(mode) => "mode to={mode_word(mode)}"
    :fault(fault) => "fault part={part_word(fault)}"
    :capacity_set(capacity) => capacity_line(capacity).replace("CAPACITY ", "capacity to=")
    else => "{event}"
  }
}

fn Rehearsal.count(self, word: Str) -> Int { @counts.get(word) else 0 }

fn Rehearsal.check(edit self) {
  expect @venue.events_from(@checked + 1).lines().map(line => "{line}") == @due
  @checked += @due.size
  @due.clear()

  fields: List<Text> = [
    "OK inside={@inside} admitted={@count("admitted")} tailgaters={@count("tailgater")}",
    "exited={@count("exited")} wrong_way={@count("wrong_way")} turned_back={@count("turned_back")}",
    "granted={@count("granted")} unused={@count("unused")} luggage={@count("luggage")}",
    "evacuating={@is_evacuating} time={@time_ms}",
  ]
  expect @venue.send("TOTALS") == fields.join(" ")
  expect @venue.send("CAPACITY") == match (@capacity, @places()) {
    (some(limit), some(places)) => "OK capacity={limit} places={places}"
    else => "OK capacity=none places=none"
  }

  var pending = 0
  for lane in 1..=lane_count {
    status = @venue.send("STATUS {lane}")
    expect status == @witnesses[lane - 1].status(@walker_counts()[lane - 1])
    grants = status.words().filter_map(word => word.strip_prefix("grants=")?.to_int())
    pending += grants[0]
  }

  expect @count("granted") == @count("admitted") + @count("unused") + pending
}

// Waits until everyone has gone, and each grant has been used or reported as unused.
fn Rehearsal.finish(edit self) {
  for lane in 1..=lane_count { @order(lane, :repair) }
  deadline = @time_ms + 60_000 * (@walker_counts().sum() + 1)
  while @walker_counts().sum() > 0 or @count("granted") > @count("admitted") + @count("unused") {
    expect @time_ms < deadline
    @wait(100)
  }
}

test "whatever is ordered, each thing that happens is reported once, by its lane, and counted" (
  steps: List<(LaneNumber, Action, u8)>,
) {
  var rehearsal = Rehearsal {}
  for (lane, action, ticks) in steps {
    rehearsal.order(lane, action)
    rehearsal.wait(ticks)
  }

  rehearsal.finish()
}

// Lanes that get the same people report in the same ticks, until an order sets one apart.
test "reports that several lanes make at once are all kept" (
  groups: List<(Person, Gap, Bool, LaneNumber, Action, u8)>,
) {
  var rehearsal = Rehearsal {}
  for (person, gap, has_grant, odd_lane, action, ticks) in groups {
    rehearsal.order(1, :set_evacuating(false))
    for lane in 1..=lane_count {
      rehearsal.order(lane, :repair)
      rehearsal.order(lane, :set_mode(:both))
      if has_grant { rehearsal.order(lane, :grant) }
      rehearsal.order(lane, :walk(person))
      rehearsal.order(lane, :walk(Person { ..person, tailgate_gap: gap }))
    }

    rehearsal.wait(ticks)
    rehearsal.order(odd_lane, action)
    rehearsal.wait(ticks)
  }

  rehearsal.finish()
}

type SmallCapacity = Int where 0 <= it <= 5

// A witness judges those who leave without knowing the capacity.
test "a small capacity stops grants, and changes nothing else in any lane" (
  groups: List<(SmallCapacity?, LaneNumber, Person, Action, u8)>,
) {
  var rehearsal = Rehearsal {}
  for (capacity, lane, person, action, ticks) in groups {
    for opening in [
      Action.set_evacuating(false),
      :repair,
      :set_mode(:both),
      :grant,
      :walk(person),
    ] {
      rehearsal.order(lane, opening)
    }

    rehearsal.wait(ticks)
    rehearsal.set_capacity(capacity)
    rehearsal.order(lane, action)
    rehearsal.order(lane, :grant)
    rehearsal.wait(ticks)
  }

  rehearsal.finish()
}

test "a generated WALK is read as the script that it was written from" (person: Person) {
  expect protocol.parse(Action.walk(person).line(2)) == :command(:walk(2, person.script(), 1))
}
