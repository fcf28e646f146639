// Plays generated crowds and orders at one lane, and compares what the gate reports, from its beams
// alone, with where the people really went.
import ./beams { Beam, Side }
import ./faults { Fault }
import ./gate { Mode }
import ./orders { Action, Person, headcount }
import ./panels { swing_ticks }
import ./ticks { ms_per_tick }
import ./walker { Gap, Pace, lane_length }
import ./witness { Witness }

data Traffic { people_in: Int = 0, people_out: Int = 0, bags: Int = 0 }

type Trial {
  lane: Lane = Lane {},
  witness: Witness? = Witness(),  // none if several beams may be out at once
  is_evacuating: Bool = false,
  renews_grants: Bool = false,
  real: Traffic = Traffic {},
  reported: Traffic = Traffic {},
  open_grants: Set<Int> = Set(),
  tailgaters: Int = 0,
}

fn Trial.act(edit self, action: Action) {
  if edit @witness is some(witness) {
    match action {
      :grant => _ = witness.grant(@is_evacuating) catch _ {}
      :set_mode(mode) => witness.set_mode(mode)
      :break_part(fault) => witness.break_part(fault)
      :repair => witness.repair()
      :walk(_) | :set_evacuating(_) => {}
    }
  }

  match action {
    :grant => @open_grants.add(@lane.gate.grant(@is_evacuating) catch _ { return })
    :walk(person) => @lane.crowd.add(person.script(), 1)
    :set_mode(mode) => @lane.gate.set_mode(mode)
    :break_part(fault) => @lane.gate.break_part(fault)
    :repair => @lane.gate.repair()
    :set_evacuating(is_on) => @is_evacuating = is_on
  }
}

// Returns the walker who is within a stride of the far end. No two can be, in successive ticks.
fn Trial.about_to_pass(self) -> Script? {
  leader = try @lane.crowd.walkers.first()
  if leader.rear() >= lane_length - Pace.run.stride { leader.script } else { none }
}

fn Trial.tick(edit self) {
  (was_open_by, leaving) = (@lane.gate.panels.opening, @about_to_pass())
  reported = @lane.tick(@is_evacuating).events
  if edit @witness is some(witness) {
    expect reported == witness.tick(@lane.crowd.walkers, @lane.gate.panels.opening, @is_evacuating)
  }

  for event in reported { @note(event) }

  if leaving is some(script) and @about_to_pass() is none {
    people = headcount(script)
    if script.from is :outside { @real.people_in += people } else { @real.people_out += people }
    if script.bag_gap is not none { @real.bags += 1 }
  }

  // The panels don't close on anyone, and nobody walks through closed ones.
  if @lane.crowd.blocked_beams()[8..12].has(true) {
    expect @lane.gate.panels.opening >= max(was_open_by, swing_ticks / 2)
  }
}

fn Trial.note(edit self, event: Event) {
  // Each grant is reported once: as used, or as unused.
  if event is :passage(:admitted(grant)) | :unused(grant) {
    expect @open_grants.has(grant)
    @open_grants.swap_remove(grant)
  }

  // People who dawdle short of the first beam can let a grant lapse.
  if event is :unused(_) and @renews_grants and @lane.crowd.size() > 0 {
    expect not @lane.crowd.blocked_beams().has(true)
    @act(:grant)
  }

  if event is :passage(:tailgater) { @tailgaters += 1 }
  match event {
    :passage(:admitted(_)) | :passage(:tailgater) => @reported.people_in += 1
    :passage(:exited) | :passage(:wrong_way) => @reported.people_out += 1
    :luggage => @reported.bags += 1
    else => {}
  }
}

fn Trial.play(edit self, action: Action, then_ticks: u8) {
  @act(action)
  for _ in 0..then_ticks { @tick() }
}

// Once the lane is repaired, nobody may be stuck in it, and no grant may be left hanging.
fn Trial.finish(edit self) {
  @act(:repair)
  var quiet_ticks = 0
  while @lane.crowd.size() > 0 or not @open_grants.is_empty() {
    before = @lane.crowd.size()
    @tick()
    quiet_ticks = if @lane.crowd.size() < before { 0 } else { quiet_ticks + 1 }
    expect quiet_ticks * ms_per_tick < 60_000
  }
}

test "a gate with at most one failed beam counts exactly who and what went through" (
  steps: List<(Action, u8)>,
) {
  var trial = Trial {}
  for (action, ticks) in steps {
    if action is :break_part(:beam(_)) { trial.act(:repair) }
    trial.play(action, ticks)
  }

  trial.finish()
  expect trial.reported == trial.real
}

// The lane is two-way and in service more often here than above, and most people follow closely, so
// that many get through without permission and orders catch them on the way.
test "a crowd with too few grants is reported as it really went, whatever is ordered meanwhile" (
  groups: List<(Person, Gap, Person, Bool, u8, Action, u8)>,
) {
  var trial = Trial {}
  for (leader, gap, follower, has_grant, head_start, action, ticks) in groups {
    trial.act(:repair)
    trial.act(:set_evacuating(false))
    trial.act(:set_mode(:both))
    if has_grant { trial.act(:grant) }
    trial.act(:walk(leader))
    trial.play(:walk(Person { ..follower, from: leader.from, tailgate_gap: gap }), head_start)
    trial.play(action, ticks)
  }

  trial.finish()
  expect trial.reported == trial.real
}

test "with any faults, the panels hit nobody and each grant is reported once" (
  steps: List<(Person, u8, List<Beam>, Action, u8)>,
) {
  var trial = Trial { witness: none }
  for (person, head_start, failures, action, ticks) in steps {
    trial.act(:repair)
    trial.act(:grant)
    trial.play(:walk(person), head_start)
    for beam in failures { trial.act(:break_part(:beam(beam))) }
    trial.play(action, ticks)
  }

  trial.finish()
}

test "in a dense crowd with a grant each, all who don't turn back get in, and none is accused" (
  people: List<Person>,
) {
  var trial = Trial { renews_grants: true }, expected = 0
  trial.act(:set_mode(:both))
  for person in people {
    size = headcount(person.script())
    for _ in 0..size { trial.act(:grant) }
    trial.act(:walk(person))
    if person.from is :outside and person.turn_at is none { expected += size }
  }

  trial.finish()
  expect trial.reported == trial.real
  expect (trial.reported.people_in, trial.tailgaters) == (expected, 0)
}

// An evacuation keeps the lane open for those who leave, and a failed motor for tailgaters from
// either end.
fn Trial.open_up(edit self, is_evacuating: Bool) {
  @act(:set_evacuating(true))
  if is_evacuating { return }
  @play(:break_part(:motor), swing_ticks)
  @act(:set_evacuating(false))
}

test "a dense crowd is counted exactly while one beam after another fails" (
  people: List<Person>,
  failures: List<(Beam, u8)>,
  is_evacuating: Bool,
) {
  var trial = Trial {}
  trial.open_up(is_evacuating)
  for person in people { trial.act(:walk(person)) }
  for (beam, ticks) in failures {
    trial.act(:repair)
    if not is_evacuating { trial.act(:break_part(:motor)) }
    trial.play(:break_part(:beam(beam)), ticks)
  }

  trial.finish()
  expect trial.reported == trial.real
}

// The two are neighbors unless `other` is given. Either may fail or be repaired at any moment.
test "a gate with two unreliable beams counts exactly who went through" (
  beam: Beam,
  other: Beam?,
  groups: List<(Person, Gap, Person, Bool, u8, (Bool, Bool), u8)>,
) {
  var trial = Trial { witness: none }
  (first, second) = (Fault.beam(beam), Fault.beam(other else ((beam + 1) % 20)))
  trial.act(:set_mode(:both))
  for (leader, gap, follower, is_held_open, head_start, is_out_early, ticks) in groups {
    trial.act(:repair)
    trial.act(:set_evacuating(false))
    if is_held_open { trial.open_up(is_evacuating: leader.from is :inside) }
    trial.act(:grant)
    if is_out_early.0 { trial.act(:break_part(first)) }
    if is_out_early.1 { trial.act(:break_part(second)) }
    trial.act(:walk(leader))
    trial.play(:walk(Person { ..follower, from: leader.from, tailgate_gap: gap }), head_start)
    trial.act(:break_part(first))
    trial.play(:break_part(second), ticks)
  }

  trial.finish()

  // A case can hide wholly behind two failed beams, so only the people have to add up.
  expect Traffic { ..trial.reported, bags: 0 } == Traffic { ..trial.real, bags: 0 }
}

// The longest that people can take to clear a lane without stopping: one with a case goes all the
// way through from the panels, and the next then turns at the far end, both at a slow pace.
const clearing_ticks = 11 * 50

test "in an evacuation nobody steps in from outside, and those in the lane are soon out of it" (
  early: List<Person>,
  head_start: u8,
  late: List<(Person, u8)>,
) {
  var trial = Trial {}
  for person in early {
    var script = Script { ..person.script(), from: :outside }
    if edit script.stop is some(stop) { stop.ticks = 3600 * 50 }
    trial.act(:grant)
    trial.lane.crowd.add(script, 1)
  }

  trial.play(:grant, head_start)
  trial.act(:set_evacuating(true))
  for tick in 0..=clearing_ticks {
    for (person, due) in late {
      if due == tick { trial.act(:walk(person)) }
    }

    trial.tick()
    expect not trial.lane.crowd.walkers.any(walker => {
      walker.script.from is :outside and (walker.front == 0 or tick == clearing_ticks)
    })
  }

  trial.finish()
  expect trial.reported == trial.real
}

// ## Cases that a long search found, in which something that has been reported shows again

const leaver = Person {
  from: :inside,
  pace: :normal,
  is_pair: false,
  bag_gap: none,
  tailgate_gap: none,
  stop: none,
  turn_at: none,
}

test "nobody is counted twice if an end beam is repaired just as they leave" {
  person = Person {
    ..leaver,
    from: each(Side.all),
    pace: :run,
    bag_gap: each(none, some(20)),
    tailgate_gap: 20,
    turn_at: each(none, some(199)),
  }

  (beam, mode) = (each(0, 19), each(Mode.entry, :both))
  for ticks in 0..=60 {
    var trial = Trial {}
    trial.open_up(is_evacuating: person.from is :inside)
    trial.act(:set_mode(mode))
    trial.act(:break_part(:beam(beam)))
    trial.play(:walk(person), 20)
    trial.play(:set_evacuating(false), u8(ticks))
    trial.finish()
    expect trial.reported == trial.real
  }
}

test "a case that shows again like that doesn't open the panels for someone without permission" {
  var trial = Trial {}
  trial.act(:walk(leaver))
  trial.act(:walk(Person { ..leaver, pace: :slow, is_pair: true, bag_gap: 20 }))
  trial.act(:walk(Person { ..leaver, pace: :brisk }))
  trial.play(:set_mode(:both), 147)
  trial.play(:set_mode(:entry), 2)
  trial.play(:grant, 199)
  trial.play(:break_part(:beam(0)), 2)
  trial.finish()
  expect trial.reported == Traffic { people_out: 3, bags: 1 }
}
