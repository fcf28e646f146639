// The controller of one lane. All that it knows of people is which beams they block.
import ./beams { Beams, Side }
import ./events { Event, Passage }
import ./faults { Fault, Faults }
import ./grants { Grants }
import ./panels { Motion, Panels }
import ./refusal { Refusal }
import ./tracker { Crossing, Figure }

// The directions in which a lane may be used.
pub table Mode | word: Str | allows_entry: Bool | allows_exit: Bool {
  entry        | "in"      | true               | false
  exit         | "out"     | false              | true
  both         | "both"    | true               | true
  closed       | "closed"  | false              | false
}

pub type Gate {
  pub readonly mode: Mode = :entry,
  pub readonly panels: Panels = Panels(),
  pub readonly grants: Grants = Grants(),
  pub readonly faults: Faults = Faults {},
  figures: List<Figure> = [],
}

pub fn Gate.new() -> Gate { Gate {} }

pub fn Gate.set_mode(edit self, mode: Mode) { @mode = mode }

pub fn Gate.break_part(edit self, fault: Fault) { @faults.add(fault) }

pub fn Gate.repair(edit self) { @faults = Faults {} }

// Returns why the lane is letting nobody in, if that's so.
fn Gate.entry_refusal(self, is_evacuating: Bool) -> Refusal? {
  if is_evacuating { return :evacuating }
  if not @faults.is_empty() { return :out_of_service }
  if not @mode.allows_entry { return :no_entry }
  none
}

// Returns the new grant's number.
pub fn Gate.grant(edit self, is_evacuating: Bool) -> Size {
  if @entry_refusal(is_evacuating) is some(reason) { fail reason }
  @grants.issue()
}

// The lamp at each end shows whether the next person from there may go through.
pub fn Gate.is_green(self, from: Side, is_evacuating: Bool) -> Bool {
  match from {
    :outside => @entry_refusal(is_evacuating) is none and @grants.available() > 0
    :inside => is_evacuating or (@mode.allows_exit and @faults.is_empty())
  }
}

// Runs the gate for one tick, and adds what happened to `events`.
pub fn Gate.tick(edit self, blocked: Beams, is_evacuating: Bool, edit events: List<Event>) {
  shadows = beams.shadows(beams.bridge(blocked, @faults.failed_beams))
  for figure in tracker.follow(edit @figures, shadows) { settle(figure, edit @grants, edit events) }

  @judge_arrivals(is_evacuating)
  if @figures.is_empty() {
    for grant in @grants.idle() { events.push(:unused(grant)) }
  }

  @move_panels(@choose_motion(blocked, is_evacuating), edit events)
}

// ## Passages

// Permission is decided at the panels, and not at the far end. Otherwise a tailgater could take a
// grant that was issued, after they slipped through, for the next person.
fn Gate.judge_arrivals(edit self, is_evacuating: Bool) {
  for index in 0..@figures.size {
    figure = @figures[index]
    if figure.crossing is not none or not figure.has_reached_panels() { continue }
    people = figure.people()
    permitted = match (@is_green(figure.from, is_evacuating), figure.from) {
      (true, :outside) => @grants.hold(people)
      (true, :inside) => people
      (false, _) => 0
    }

    @figures[index].crossing = Crossing { people, permitted }
  }
}

// Reports a figure that has left the lane, and spends or releases the grants that it held.
fn settle(figure: Figure, edit grants: Grants, edit events: List<Event>) {
  if figure.is_on_far_side() and figure.crossing is some(crossing) {
    if crossing.people == 0 { events.push(:luggage) }
    for person in 0..crossing.people {
      events.push(:passage(pass(figure.from, person < crossing.permitted, edit grants)))
    }
  } else {
    grants.release(figure.grants_held())
    for _ in 0..figure.people() { events.push(:turned_back(figure.from)) }
  }
}

fn pass(from: Side, is_permitted: Bool, edit grants: Grants) -> Passage {
  match from {
    :outside => if is_permitted { :admitted(grants.spend()) } else { :tailgater }
    :inside => if is_permitted { :exited } else { :wrong_way }
  }
}

// ## The panels

fn Gate.choose_motion(self, blocked: Beams, is_evacuating: Bool) -> Motion {
  // An evacuation releases the panels onto their springs, so it needs no motor.
  if is_evacuating { return :open }
  if @faults.has_motor_failed { return :stay }

  // A failed beam counts as blocked. Panels that are already shut can't hit anyone, so they stay
  // so.
  is_obstructed = beams.any_beside_panels(blocked) or beams.any_beside_panels(@faults.failed_beams)
  if is_obstructed and @panels.phase() is not :closed { return :open }

  if @wants_open() { :open } else { :close }
}

// Whether there's a reason to be open, when there's no evacuation.
fn Gate.wants_open(self) -> Bool {
  if @next_at_panels() is some(next) and next.people() > 0 { return @is_green(next.from, false) }

  // Someone who has gone through may be trailing luggage, and may yet back out.
  @is_green(:outside, false)
    or @figures.any(figure => figure.crossing is not none or @is_green(figure.from, false))
}

fn Gate.next_at_panels(self) -> Figure? {
  @figures.filter(figure => figure.crossing is none).max_by(figure => figure.progress())
}

fn Gate.move_panels(edit self, motion: Motion, edit events: List<Event>) {
  before = @panels.phase()
  @panels.swing(motion)
  if @panels.phase() == before { return }
  if before is :closing and motion is :open { events.push(:reversed) }
  match @panels.phase() {
    :open => events.push(:opened)
    :closed => events.push(:closed)
    :opening | :closing | :ajar => {}
  }
}
