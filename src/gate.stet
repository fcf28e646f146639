// The controller of one lane.
import ./panels { Panels }

// The directions in which a lane may be used.
pub table Mode | word: Str | allows_entry: Bool | allows_exit: Bool {
  entry        | "in"      | true               | false
  exit         | "out"     | false              | true
  both         | "both"    | true               | true
  closed       | "closed"  | false              | false
}

pub type Gate { pub readonly mode: Mode = :entry, pub readonly panels: Panels = Panels() }

pub fn Gate.new() -> Gate { Gate {} }

pub fn Gate.set_mode(edit self, mode: Mode) { @mode = mode }

pub fn Gate.tick(edit self, is_evacuating: Bool) {
  @panels.swing(if is_evacuating { :open } else { :close })
}
