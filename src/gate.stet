// The controller of one lane. All that it knows of people is which beams they block.
import ./beams { Beams, Shadow, Side }
import ./departures { grants_used, is_on_own_side, is_sighting, times_due }
import ./events {
  Event, Passage, admissions, issues, lapses, lapses_in_order, passages, settle_once,
}
import ./faults { Fault, Faults }
import ./grants { Grants }
import ./panels { Motion, Panels, swing_ticks }
import ./refusal { Refusal }
import ./tracker { Crossing, Figure, held_by, vanished }

// The directions in which a lane may be used.
pub table Mode | word: Str | allows_entry: Bool | allows_exit: Bool {
  entry        | "in"      | true               | false
  exit         | "out"     | false              | true
  both         | "both"    | true               | true
  closed       | "closed"  | false              | false
}

pub type Gate {
  pub readonly mode: Mode = :entry,
  pub readonly panels: Panels = Panels(),
  pub readonly grants: Grants = Grants(),
  pub readonly faults: Faults = Faults {},
  figures: List<Figure> = [],
}
  // A grant is only ever set aside for someone who is still in the lane.
  claim @grants.held == held_by(@figures)

pub fn Gate.new() -> Gate { Gate {} }

pub fn Gate.set_mode(edit self, mode: Mode) { @mode = mode }

pub fn Gate.break_part(edit self, fault: Fault) { @faults.add(fault) }

pub fn Gate.repair(edit self) { @faults = Faults {} }

// Returns why the lane is letting nobody in, if that's so.
fn Gate.entry_refusal(self, is_evacuating: Bool) -> Refusal? {
  if is_evacuating { return :evacuating }
  if not @faults.is_empty() { return :out_of_service }
  if not @mode.allows_entry { return :no_entry }
  none
}

pub fn Gate.would_grant(self, is_evacuating: Bool) -> Bool {
  @entry_refusal(is_evacuating) is none and not @grants.is_full()
}

// Returns the new grant's number.
pub fn Gate.grant(edit self, is_evacuating: Bool) -> Size {
  if @entry_refusal(is_evacuating) is some(reason) { fail reason }
  @grants.issue()
}

// How many grants are set aside for whoever is blocking these beams.
pub fn Gate.grants_held_at(self, blocked: Beams) -> Int {
  @figures.sum(figure => {
    if blocked[figure.shadow.first..figure.shadow.last + 1].has(true) {
      figure.grants_held()
    } else {
      0
    }
  })
}

// The lamp at each end shows whether the next person from there may go through.
pub fn Gate.is_green(self, from: Side, is_evacuating: Bool) -> Bool {
  match from {
    :outside => @entry_refusal(is_evacuating) is none and @grants.available() > 0
    :inside => is_evacuating or (@mode.allows_exit and @faults.is_empty())
  }
}

spec fn Gate.can_see_any(self, blocked: Beams) -> Bool {
  any beam in 0..20 { blocked[beam] and not @faults.failed_beams[beam] }
}

// Runs the gate for one tick, and returns what happened.
pub fn Gate.tick(edit self, blocked: Beams, is_evacuating: Bool) -> List<Event> {
  // **Safety.** The panels don't move toward closed while a beam beside them is blocked or failed.
  claim every beam in 8..=11 {
    if blocked[beam] or @faults.failed_beams[beam] { @panels.opening >= old @panels.opening }
  }

  // **One grant, one passage.** Each admission spends a grant, and nothing else does.
  claim admissions(result) == @grants.spent - old @grants.spent
  claim lapses(result) == @grants.lapsed - old @grants.lapsed
  claim settle_once(result, old @grants.settled(), @grants.settled())
  claim issues(result) == 0 and @grants.issued == old @grants.issued

  // **Unused grants.** Time only runs out for a grant in an empty lane, and always does there.
  claim @grants.idle_ticks == old @grants.idle_ticks + if @figures.is_empty() { 1 } else { 0 }
  claim if not blocked.has(true) { @figures.is_empty() }

  // Nobody loses a grant while they're standing in the lane.
  claim if @can_see_any(blocked) { lapses(result) == 0 and not @figures.is_empty() }

  // **Backing out.** Of the figures that leave, only those that went through spend a grant. Every
  // other grant is still pending, unless its time is up.
  spec leaving = vanished(old @figures, (old self).read_shadows(blocked))
  claim admissions(result) == leaving.sum(figure => grants_used(figure))
  claim @grants.pending() == old @grants.pending() - admissions(result) - lapses(result)

  // Each figure that leaves is reported as just what it was, and nobody else is reported.
  claim every event: Event {
    if is_sighting(event) {
      result.count_of(event) == leaving.sum(figure => times_due(figure, event))
    }
  }

  // However the beams are read, nobody is counted while all are still on their own side.
  claim if (old @figures).all(figure => is_on_own_side(figure)) {
    @grants.spent == old @grants.spent and passages(result) == 0
  }

  // An empty lane has no grant set aside, so the next person can use any that's pending.
  claim if not blocked.has(true) { @grants.available() == @grants.pending() }

  // Nobody gets past the panels unjudged, and nobody is given a grant while the lane is shut.
  claim every figure in @figures { is_on_own_side(figure) or figure.crossing is not none }
  claim if is_evacuating or not @faults.is_empty() or @mode is :exit | :closed {
    @grants.held + @grants.spent <= old @grants.held + old @grants.spent
  }

  claim if is_evacuating { @panels.opening == min(old @panels.opening + 1, swing_ticks) }

  var events = @follow_figures(blocked)
  @judge_arrivals(is_evacuating)
  events.append(@lapse_by_time())
  events.append(@move_panels(@choose_motion(blocked, is_evacuating)))
  events
}

// What a tick would make of a gate, and what it would report. Only claims use this.
pub fn Gate.ticked(self, blocked: Beams, is_evacuating: Bool) -> (Gate, List<Event>)? {
  var gate = copy self
  events = gate.tick(blocked, is_evacuating)
  (gate, events)
}

// ## Lapsing grants

// A grant's time only runs while the lane is empty.
fn Gate.lapse_by_time(edit self) -> List<Event> {
  claim result.all(event => event is :unused(_))
  claim @grants.idle_ticks == old @grants.idle_ticks + if @figures.is_empty() { 1 } else { 0 }
  claim settle_once(result, old @grants.settled(), @grants.settled())
  claim admissions(result) == 0 and lapses(result) == @grants.lapsed - old @grants.lapsed

  if @figures.is_empty() { @grants.idle() } else { [] }
}

// Lapses the oldest grants before their time.
pub fn Gate.lapse_early(edit self, count: Size) -> List<Event> {
  require count <= @grants.available()

  claim result.size == count and @grants.lapsed == old @grants.lapsed + count
  claim every i, event in result {
    event is :unused(grant) and grant == old @grants.settled() + i + 1
  }

  claim settle_once(result, old @grants.settled(), @grants.settled())
  claim admissions(result) == 0 and issues(result) == 0 and lapses(result) == count

  @grants.lapse_oldest(count)
}

// ## Passages

fn Gate.read_shadows(self, blocked: Beams) -> List<Shadow> {
  failed = @faults.failed_beams
  beams.shadows(tracker.reopen_gaps(@figures, beams.bridge(blocked, failed), failed))
}

fn Gate.follow_figures(edit self, blocked: Beams) -> List<Event> {
  spec leaving = vanished(old @figures, (old self).read_shadows(blocked))
  claim admissions(result) == leaving.sum(figure => grants_used(figure))
  claim every event: Event {
    if is_sighting(event) {
      result.count_of(event) == leaving.sum(figure => times_due(figure, event))
    }
  }

  claim admissions(result) == @grants.spent - old @grants.spent and lapses(result) == 0
  claim settle_once(result, old @grants.settled(), @grants.settled())
  claim issues(result) == 0 and @grants.idle_ticks == old @grants.idle_ticks
  claim @grants.held + @grants.spent <= old @grants.held + old @grants.spent
  claim if (old @figures).all(figure => is_on_own_side(figure)) {
    @grants.spent == old @grants.spent and passages(result) == 0
  }

  claim if not blocked.has(true) { @figures.is_empty() }
  claim if @can_see_any(blocked) { not @figures.is_empty() }

  shadows = @read_shadows(blocked)
  gone = tracker.follow(edit @figures, shadows, @faults.failed_beams)
  var events = List<Event>()
  for index, figure in gone {
    invariant @grants.held == held_by(@figures) + held_by(gone) - held_by(gone[..index])

    // Each figure spends the numbers that follow the last one's, so none is reported twice.
    invariant settle_once(events, old @grants.settled(), @grants.settled())

    events.append(settle(figure, edit @grants))
  }

  events
}

// Permission is decided at the panels, and not at the far end. Otherwise a tailgater could take a
// grant that was issued, after they slipped through, for the next person.
fn Gate.judge_arrivals(edit self, is_evacuating: Bool) {
  claim every figure in @figures { is_on_own_side(figure) or figure.crossing is not none }
  claim @figures.size == old @figures.size
  claim if @entry_refusal(is_evacuating) is not none { @grants.held == old @grants.held }

  for index in 0..@figures.size {
    invariant every i in 0..index {
      is_on_own_side(@figures[i]) or @figures[i].crossing is not none
    }

    figure = @figures[index]
    if figure.crossing is not none or not figure.has_reached_panels() { continue }
    people = figure.people()
    permitted = match (@is_green(figure.from, is_evacuating), figure.from) {
      (true, :outside) => @grants.hold(people)
      (true, :inside) => people
      (false, _) => 0
    }

    @figures[index].crossing = Crossing { people, permitted }
  }
}

// Reports a figure that has left the lane, and spends or releases the grants that it held.
fn settle(figure: Figure, edit grants: Grants) -> List<Event> {
  // **Backing out.** Whatever leaves by the end at which it came in makes no passage, and the
  // grants that it held can be used again.
  claim if figure.shadow.nearer_end() == figure.from {
    grants.available() == old grants.available() + figure.grants_held()
      and result.all(event => event is :turned_back(_))
  }

  claim admissions(result) == grants_used(figure)
  claim every event: Event {
    if is_sighting(event) { result.count_of(event) == times_due(figure, event) }
  }

  claim settle_once(result, old grants.settled(), grants.settled())
  claim issues(result) == 0
  claim grants.held == old grants.held - figure.grants_held()
  claim admissions(result) == grants.spent - old grants.spent and lapses(result) == 0

  if figure.is_on_far_side() and figure.crossing is some(crossing) {
    if crossing.people == 0 { return [:luggage] }
    var events = List<Event>()
    for person in 0..crossing.people {
      invariant grants.held == old grants.held - min(person, figure.grants_held())
      invariant admissions(events) == min(person, figure.grants_held())
      invariant every event: Event {
        if is_sighting(event) {
          events.count_of(event) == match (event, figure.from) {
            (:passage(:tailgater), :outside) | (:passage(:wrong_way), :inside) =>
              max(person - crossing.permitted, 0)
            (:passage(:exited), :inside) => min(person, crossing.permitted)
            else => 0
          }
        }
      }

      events.push(:passage(pass(figure.from, person < crossing.permitted, edit grants)))
    }

    return events
  }

  grants.release(figure.grants_held())
  List.filled(figure.people(), Event.turned_back(figure.from))
}

fn pass(from: Side, is_permitted: Bool, edit grants: Grants) -> Passage {
  match from {
    :outside => if is_permitted { :admitted(grants.spend()) } else { :tailgater }
    :inside => if is_permitted { :exited } else { :wrong_way }
  }
}

// ## The panels

fn Gate.choose_motion(self, blocked: Beams, is_evacuating: Bool) -> Motion {
  // An evacuation releases the panels onto their springs, so it needs no motor.
  if is_evacuating { return :open }
  if @faults.has_motor_failed { return :stay }

  // A failed beam counts as blocked. Panels that are already shut can't hit anyone.
  is_obstructed = beams.any_beside_panels(blocked) or beams.any_beside_panels(@faults.failed_beams)
  if is_obstructed and @panels.phase() is not :closed { return :open }

  if @wants_open() { :open } else { :close }
}

// Whether there's a reason to be open, when there's no evacuation.
fn Gate.wants_open(self) -> Bool {
  if @next_at_panels() is some(next) and next.people() > 0 { return @is_green(next.from, false) }

  // Someone who has gone through may be trailing luggage, and may yet back out.
  @is_green(:outside, false)
    or @figures.any(figure => figure.crossing is not none or @is_green(figure.from, false))
}

fn Gate.next_at_panels(self) -> Figure? {
  @figures.filter(figure => figure.crossing is none).max_by(figure => figure.progress())
}

fn Gate.move_panels(edit self, motion: Motion) -> List<Event> {
  claim admissions(result) == 0 and lapses(result) == 0
  claim result.all(event => event is :reversed | :opened | :closed)

  before = @panels.phase()
  @panels.swing(motion)
  after = @panels.phase()

  var events = List<Event>()
  if before is :closing and motion is :open { events.push(:reversed) }
  if after != before and after is :open { events.push(:opened) }
  if after != before and after is :closed { events.push(:closed) }
  events
}
