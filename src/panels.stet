// A lane's pair of panels, which swing together.
must not panic

import ./ticks { ms_per_tick }

// How long the panels take to open or close fully.
pub const swing_ticks = 400 / ms_per_tick

// How far the panels are open, in ticks of movement from closed.
type Opening = Int where 0 <= it <= swing_ticks

pub type Motion = open | close | stay
pub type Phase = closed | opening | open | closing | ajar

pub type Panels { pub readonly opening: Opening = 0, last_motion: Motion = :close }

pub fn Panels.new() -> Panels { Panels {} }

pub fn Panels.phase(self) -> Phase {
  if @opening == 0 { return :closed }
  if @opening == swing_ticks { return :open }
  match @last_motion {
    :open => :opening
    :close => :closing
    :stay => :ajar
  }
}

// Moves the panels for one tick. They rest when they reach either end.
pub fn Panels.swing(edit self, motion: Motion) {
  @last_motion = motion
  match motion {
    :open => if @opening < swing_ticks { @opening += 1 }
    :close => if @opening > 0 { @opening -= 1 }
    :stay => {}
  }
}
