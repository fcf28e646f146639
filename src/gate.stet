// The controller of one lane.
import ./events { Event }
import ./grants { Grants }
import ./panels { Motion, Panels }
import ./refusal { Refusal }

// The directions in which a lane may be used.
pub table Mode | word: Str | allows_entry: Bool | allows_exit: Bool {
  entry        | "in"      | true               | false
  exit         | "out"     | false              | true
  both         | "both"    | true               | true
  closed       | "closed"  | false              | false
}

pub type Gate {
  pub readonly mode: Mode = :entry,
  pub readonly panels: Panels = Panels(),
  pub readonly grants: Grants = Grants(),
}

pub fn Gate.new() -> Gate { Gate {} }

pub fn Gate.set_mode(edit self, mode: Mode) { @mode = mode }

// Returns why the lane is letting nobody in, if that's so.
fn Gate.entry_refusal(self, is_evacuating: Bool) -> Refusal? {
  if is_evacuating { return :evacuating }
  if not @mode.allows_entry { return :no_entry }
  none
}

// Returns the new grant's number.
pub fn Gate.grant(edit self, is_evacuating: Bool) -> Size {
  if @entry_refusal(is_evacuating) is some(reason) { fail reason }
  @grants.issue()
}

// The lamp shows whether the next person may go through.
pub fn Gate.is_entry_green(self, is_evacuating: Bool) -> Bool {
  @entry_refusal(is_evacuating) is none and @grants.available() > 0
}

// Runs the gate for one tick, and adds what happened to `events`.
pub fn Gate.tick(edit self, is_evacuating: Bool, edit events: List<Event>) {
  for grant in @grants.idle() { events.push(:unused(grant)) }

  wants_open = is_evacuating or @is_entry_green(is_evacuating)
  @move_panels(if wants_open { :open } else { :close }, edit events)
}

fn Gate.move_panels(edit self, motion: Motion, edit events: List<Event>) {
  before = @panels.phase()
  @panels.swing(motion)
  if @panels.phase() == before { return }
  match @panels.phase() {
    :open => events.push(:opened)
    :closed => events.push(:closed)
    :opening | :closing => {}
  }
}
