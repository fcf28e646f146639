// A model of one lane, for tests. A witness knows what a gate can't: who is a person, a pair or a
// case, and where each of them really is. From that and the rules in README.md and NOTES.md, it
// says exactly what the gate has to report in each tick, and how its panels have to move. It calls
// none of the gate's code.
import ./beams { Beam, Side }
import ./events { Event, Passage }
import ./faults { Fault }
import ./gate { Mode }
import ./orders { headcount, mode_word }
import ./refusal { Refusal }
import ./walker { Heading, Script, Walker }

const fully_open = 20
const grant_lifetime_ticks = 500
const longest_stride = 6

// The first beam beside the panels, as it's met from either end, and how far in it stands.
const panel_beam = 8
const panel_beam_cm = 85

// One person's or one pair's time in the lane.
data Visit {
  script: Script,
  front: Int = 0,
  heading: Heading = :onward,
  widest: Int = 0,
  permitted: Int? = none,  // how many of them may pass, once they've reached the panels
  bag_stage: Stage = :approaching,
  is_reported: Bool = false,
  has_left: Bool = false,
}

// A person, a pair or a case that's blocking beams. `is_person` is false until they've blocked
// four.
data Sight { from: Side, is_person: Bool, stage: Stage }
type Stage = approaching | reached_panels | reported

data Grant { number: Int, empty_ticks: Int = 0 }

pub type Witness {
  mode: Mode = :entry,
  has_motor_failed: Bool = false,
  failed_beam: Beam? = none,
  issued: Int = 0,
  grants: List<Grant> = [],  // those that are pending, oldest first
  visits: List<Visit> = [],
  opening: Int = 0,
  swing: Int = 0,  // the last result of `swing_due`
}

pub fn Witness.new() -> Witness { Witness {} }

// ## Orders

pub fn Witness.set_mode(edit self, mode: Mode) { @mode = mode }

// The witness only answers for a lane with at most one failed beam.
pub fn Witness.break_part(edit self, fault: Fault) {
  match fault {
    :motor => @has_motor_failed = true
    :beam(beam) => {
      expect @failed_beam is none
      @failed_beam = beam
    }
  }
}

pub fn Witness.repair(edit self) { (@has_motor_failed, @failed_beam) = (false, none) }

// Returns the number that the grant must get, or fails as the gate must.
pub fn Witness.grant(edit self, is_evacuating: Bool, is_venue_full: Bool = false) -> Int {
  if is_evacuating { fail Refusal.evacuating }
  if @has_fault() { fail Refusal.out_of_service }
  if @mode is :exit | :closed { fail Refusal.no_entry }
  if @grants.size == 1000 { fail Refusal.too_many_grants }
  if is_venue_full { fail Refusal.venue_full }
  @issued += 1
  @grants.push(Grant { number: @issued })
  @issued
}

pub fn Witness.pending(self) -> Int { @grants.size }

pub fn Witness.has_failed_beam(self) -> Bool { @failed_beam is not none }

fn Witness.has_fault(self) -> Bool { @has_motor_failed or @failed_beam is not none }

// ## Ticks

// Looks at the lane after a tick, checks its panels, and returns what the gate must have reported.
pub fn Witness.tick(
  edit self,
  walkers: [Walker],
  opening: Int,
  is_evacuating: Bool,
) -> List<Event> {
  @follow(walkers, is_evacuating)
  var events = List<Event>(), sights = List<Sight>()
  for index in 0..@visits.size {
    var visit = @visits[index]
    if @observe_people(edit visit, edit events, is_evacuating) is some(sight) { sights.push(sight) }
    if @observe_bag(edit visit, edit events) is some(sight) { sights.push(sight) }
    @visits[index] = visit
  }

  @visits.retain(visit => not visit.has_left)
  if sights.is_empty() { events.append(@age_grants()) }
  events.append(@swing_panels(@swing_due(sights, is_evacuating)))
  expect opening == @opening
  events
}

// Moves each visit to where its walker now is, and starts one for whoever has stepped in.
fn Witness.follow(edit self, walkers: [Walker], is_evacuating: Bool) {
  var matched = 0
  for index in 0..@visits.size {
    if is_evacuating and @visits[index].script.from is :outside {
      @visits[index].script.stop = none
    }

    visit = @visits[index]
    if walkers.get(matched) is some(walker) and visit.has_become(walker) {
      // Only a tailgater steps between the panels without permission.
      if visit.front <= panel_beam_cm < walker.front and visit.script.tailgate_gap is none {
        expect @allowance(visit.script, is_evacuating) > 0
      }

      @visits[index] = Visit { ..visit, front: walker.front, heading: walker.heading }
      matched += 1
    } else if visit.front <= longest_stride {
      @visits[index] = Visit { ..visit, front: 0, heading: :backing_out, has_left: true }
    } else {
      // The only other way out is by the far end.
      expect visit.heading is :onward and visit.front >= 230
      @visits[index] = Visit { ..visit, front: visit.front + longest_stride, has_left: true }
    }
  }

  for walker in walkers[matched..] { @visits.push(Visit { script: walker.script }) }
}

// Walkers have no names, but nobody moves far in a tick, or goes on again once they've turned.
fn Visit.has_become(self, walker: Walker) -> Bool {
  moved = walker.front - @front
  walker.script == @script
    and moved.abs() <= longest_stride
    and (walker.heading is not :onward or (@heading is :onward and moved >= 0))
}

// Adds what's due for this visit's people, and returns what the beams can see of them.
fn Witness.observe_people(
  edit self,
  edit visit: Visit,
  edit events: List<Event>,
  is_evacuating: Bool,
) -> Sight? {
  script = visit.script
  seen = @beams_between(visit.rear(), visit.front, script.from)
  visit.widest = max(visit.widest, seen.size)

  if visit.permitted is none and seen.any(beam => beam >= panel_beam) {
    visit.permitted = @allowance(script, is_evacuating)
  }

  if seen.is_empty() and not visit.is_reported {
    if visit.front >= 200 {
      permitted = visit.permitted else panic("they passed the panels")
      for person in 0..headcount(script) {
        events.push(:passage(@pass(script.from, person < permitted)))
      }

      visit.is_reported = true
    } else if visit.heading is not :onward {
      people = if visit.widest < 4 { 0 } else if visit.widest < 7 { 1 } else { 2 }
      expect people <= headcount(script)
      events.grow_by(people, :turned_back(script.from))
      visit.is_reported = true
    }
  }

  if seen.is_empty() { return none }
  if visit.is_reported { return visit.glimpse() }
  stage: Stage = if visit.permitted is none { :approaching } else { :reached_panels }
  Sight { from: script.from, is_person: visit.widest >= 4, stage }
}

// The same, for their case.
fn Witness.observe_bag(self, edit visit: Visit, edit events: List<Event>) -> Sight? {
  (from, front) = (visit.script.from, try visit.bag_front())
  seen = @beams_between(front - 20, front, from)
  if visit.bag_stage is :reported {
    return if seen.is_empty() { none } else { visit.glimpse() }
  }

  if seen.is_empty() {
    if front >= 200 { events.push(:luggage) }
    visit.bag_stage = if front >= 200 { :reported } else { :approaching }
    return none
  }

  if seen.any(beam => beam >= panel_beam) { visit.bag_stage = :reached_panels }
  Sight { from, is_person: false, stage: visit.bag_stage }
}

// What has left past a failed end beam shows again if that's repaired at once. No gate could tell
// it from a foot that's coming in by that end.
fn Visit.glimpse(self) -> Sight {
  is_at_outside_end = (@heading is :onward) == (@script.from is :inside)
  from: Side = if is_at_outside_end { :outside } else { :inside }
  Sight { from, is_person: false, stage: :reported }
}

fn Visit.rear(self) -> Int { @front - 40 * headcount(@script) }

fn Visit.bag_front(self) -> Int? { @rear() - (try @script.bag_gap) }

// Whether they or their case really stand in a beam, which is numbered from the outside.
fn Visit.blocks(self, beam: Int) -> Bool {
  at = if @script.from is :outside { 10 * beam + 5 } else { 195 - 10 * beam }
  @rear() <= at < @front or (@bag_front() is some(front) and front - 20 <= at < front)
}

fn Witness.is_blocked(self, beam: Int) -> Bool { @visits.any(visit => visit.blocks(beam)) }

// The beams that something seems to block, numbered from the end at which it came in. A failed one
// reads as its neighbor toward the panels does.
fn Witness.beams_between(self, rear: Int, front: Int, from: Side) -> List<Int> {
  failed = @failed_beam.map(beam => if from is :outside { beam } else { 19 - beam })
  var seen = List<Int>()
  for beam in 0..20 {
    read_at = if failed != beam { beam } else if beam < 10 { beam + 1 } else { beam - 1 }
    if rear <= 10 * read_at + 5 < front { seen.push(beam) }
  }

  seen
}

// How many of a script's people may pass, if they reach the panels now.
fn Witness.allowance(self, script: Script, is_evacuating: Bool) -> Int {
  if script.from is :inside {
    may_leave = is_evacuating or (@mode is :exit | :both and not @has_fault())
    return if may_leave { headcount(script) } else { 0 }
  }

  if is_evacuating or @has_fault() or @mode is :exit | :closed { return 0 }
  promised = @visits.sum(visit => if visit.is_reported { 0 } else { visit.permitted else 0 })
  min(headcount(script), @grants.size - promised)
}

fn Witness.pass(edit self, from: Side, is_permitted: Bool) -> Passage {
  match (from, is_permitted) {
    (:outside, true) => :admitted(@grants.remove(0).number)
    (:outside, false) => :tailgater
    (:inside, true) => :exited
    (:inside, false) => :wrong_way
  }
}

fn Witness.age_grants(edit self) -> List<Event> {
  for edit grant in @grants { grant.empty_ticks += 1 }
  lapsed = @grants.filter(grant => grant.empty_ticks == grant_lifetime_ticks)
  @grants.retain(grant => grant.empty_ticks < grant_lifetime_ticks)
  lapsed.map(grant => Event.unused(grant.number))
}

// ## The panels

// Returns 1 if the panels have to swing toward open, -1 if toward closed, and 0 if neither.
fn Witness.swing_due(self, sights: [Sight], is_evacuating: Bool) -> Int {
  if is_evacuating { return 1 }
  if @has_motor_failed { return 0 }

  is_obstructed = [8, 9, 10, 11].any(beam => @failed_beam == beam or @is_blocked(beam))
  if is_obstructed and @opening > 0 { return 1 }
  if @is_wanted_open(sights) { 1 } else { -1 }
}

// `sights` begins with whatever is furthest along the lane.
fn Witness.is_wanted_open(self, sights: [Sight]) -> Bool {
  if sights.first_where(sight => sight.stage is :approaching) is some(next) and next.is_person {
    return @may_pass(next.from)
  }

  @may_pass(:outside)
    or sights.any(sight => sight.stage is :reached_panels or @may_pass(sight.from))
}

fn Witness.may_pass(self, from: Side) -> Bool { @allowance(Script { from }, false) > 0 }

fn Witness.swing_panels(edit self, swing: Int) -> List<Event> {
  opening = (@opening + swing).clamp(0, fully_open)
  var events = List<Event>()
  if swing > 0 and @panels_word() == "closing" { events.push(:reversed) }
  if opening > @opening and opening == fully_open { events.push(:opened) }
  if opening < @opening and opening == 0 { events.push(:closed) }
  (@opening, @swing) = (opening, swing)
  events
}

// ## Status

// Returns the reply that STATUS must get. The witness can't see the queue, so it's told `walkers`.
pub fn Witness.status(self, walkers: Int) -> Text {
  picture = List.filled_by(20, beam => if @is_blocked(beam) { "#" } else { "." }).join("")
  faults: Text = match (@has_motor_failed, @failed_beam) {
    (false, none) => "none"
    (true, none) => "motor"
    (false, some(beam)) => "beam{beam}"
    (true, some(beam)) => "motor,beam{beam}"
  }

  "OK mode={mode_word(@mode)} panels={@panels_word()} grants={@grants.size} "
    + "walkers={walkers} beams={picture} faults={faults}"
}

fn Witness.panels_word(self) -> Text {
  if @opening == 0 { return "closed" }
  if @opening == fully_open { return "open" }
  if @swing > 0 { "opening" } else if @swing < 0 { "closing" } else { "ajar" }
}
