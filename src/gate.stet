// The controller of one lane. All that it knows of people is which beams they block.
import ./beams { Beams }
import ./events { Event }
import ./grants { Grants }
import ./panels { Motion, Panels }
import ./refusal { Refusal }
import ./tracker { Figure }

// The directions in which a lane may be used.
pub table Mode | word: Str | allows_entry: Bool | allows_exit: Bool {
  entry        | "in"      | true               | false
  exit         | "out"     | false              | true
  both         | "both"    | true               | true
  closed       | "closed"  | false              | false
}

pub type Gate {
  pub readonly mode: Mode = :entry,
  pub readonly panels: Panels = Panels(),
  pub readonly grants: Grants = Grants(),
  figures: List<Figure> = [],
}

pub fn Gate.new() -> Gate { Gate {} }

pub fn Gate.set_mode(edit self, mode: Mode) { @mode = mode }

// Returns why the lane is letting nobody in, if that's so.
fn Gate.entry_refusal(self, is_evacuating: Bool) -> Refusal? {
  if is_evacuating { return :evacuating }
  if not @mode.allows_entry { return :no_entry }
  none
}

// Returns the new grant's number.
pub fn Gate.grant(edit self, is_evacuating: Bool) -> Size {
  if @entry_refusal(is_evacuating) is some(reason) { fail reason }
  @grants.issue()
}

// The lamp shows whether the next person may go through.
pub fn Gate.is_entry_green(self, is_evacuating: Bool) -> Bool {
  @entry_refusal(is_evacuating) is none and @grants.available() > 0
}

pub fn Gate.is_exit_green(self, is_evacuating: Bool) -> Bool { is_evacuating or @mode.allows_exit }

// Runs the gate for one tick, and adds what happened to `events`.
pub fn Gate.tick(edit self, blocked: Beams, is_evacuating: Bool, edit events: List<Event>) {
  _ = tracker.follow(edit @figures, beams.shadows(blocked))
  if @figures.is_empty() {
    for grant in @grants.idle() { events.push(:unused(grant)) }
  }

  @move_panels(@choose_motion(blocked, is_evacuating), edit events)
}

// ## The panels

fn Gate.choose_motion(self, blocked: Beams, is_evacuating: Bool) -> Motion {
  // Panels that are already shut can't hit anyone, so a blocked beam doesn't open them.
  could_hit = beams.any_beside_panels(blocked) and @panels.phase() is not :closed
  if is_evacuating or could_hit or @wants_open() { :open } else { :close }
}

// Whether there's a reason to be open, when there's no evacuation.
fn Gate.wants_open(self) -> Bool {
  @is_entry_green(false)
    or (@is_exit_green(false) and @figures.any(figure => figure.from is :inside))
}

fn Gate.move_panels(edit self, motion: Motion, edit events: List<Event>) {
  before = @panels.phase()
  @panels.swing(motion)
  if @panels.phase() == before { return }
  match @panels.phase() {
    :open => events.push(:opened)
    :closed => events.push(:closed)
    :opening | :closing => {}
  }
}
