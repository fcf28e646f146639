// The controller of one lane.
import ./events { Event }
import ./panels { Motion, Panels }

// The directions in which a lane may be used.
pub table Mode | word: Str | allows_entry: Bool | allows_exit: Bool {
  entry        | "in"      | true               | false
  exit         | "out"     | false              | true
  both         | "both"    | true               | true
  closed       | "closed"  | false              | false
}

pub type Gate { pub readonly mode: Mode = :entry, pub readonly panels: Panels = Panels() }

pub fn Gate.new() -> Gate { Gate {} }

pub fn Gate.set_mode(edit self, mode: Mode) { @mode = mode }

// Runs the gate for one tick, and adds what happened to `events`.
pub fn Gate.tick(edit self, is_evacuating: Bool, edit events: List<Event>) {
  @move_panels(if is_evacuating { :open } else { :close }, edit events)
}

fn Gate.move_panels(edit self, motion: Motion, edit events: List<Event>) {
  before = @panels.phase()
  @panels.swing(motion)
  if @panels.phase() == before { return }
  match @panels.phase() {
    :open => events.push(:opened)
    :closed => events.push(:closed)
    :opening | :closing => {}
  }
}
