// One scripted person in a lane. Distances are in centimeters, from the end at which they came in.
import ./beams { Beams, Side, approach_beams, beam_count }
import ./panels { Panels }
import ./ticks { ticks_per_second }

const beam_spacing = 10
pub const lane_length = beam_count * beam_spacing

const person_depth = 40

// How long someone waits to be let through before they give up.
const patience_ticks = 10 * ticks_per_second

// The tracker needs each stride to be no longer than `beam_spacing`.
pub table Pace | stride: Int {
  slow         | 1
  normal       | 2
  brisk        | 3
  run          | 6
}

// What a caller asks someone to do.
pub data Script {
  from: Side,
  pace: Pace = :normal,
  stop: Stop? = none,
  turn_at: Place? = none,  // where they change their mind and back out
}

pub type Place = Int where 1 <= it <= lane_length
pub data Stop { at: Place, ticks: Size }

// What a person can see of the gate.
pub data View { panels: Panels, is_entry_green: Bool, is_exit_green: Bool }

// `front` is the point that's furthest into the lane, even while they're backing out.
pub type Walker {
  pub readonly script: Script,
  pub readonly front: Int = 0,
  pub readonly heading: Heading = :onward,
  stopped_ticks: Size = 0,
  waited_ticks: Size = 0,
}

pub type Heading =
  | onward
  | backing_out
  | giving_way  // backing out to let someone else do so, and will then try again

// The part of the lane that a body takes up, from `rear` to just short of `front`.
data Body { rear: Int, front: Int }

fn beam_position(beam: Int) -> Int { beam * beam_spacing + beam_spacing / 2 }

// The panels swing between these two beams.
const swing_start = beam_position(approach_beams)
const swing_end = lane_length - swing_start

fn Body.is_in_swing(self, moved_by: Int = 0) -> Bool {
  @front + moved_by > swing_start and @rear + moved_by <= swing_end
}

pub fn Walker.new(script: Script) -> Walker { Walker { script } }

fn Walker.person(self) -> Body { Body { rear: @front - person_depth, front: @front } }

pub fn Walker.rear(self) -> Int { @person().rear }

pub fn Walker.has_reached_panels(self) -> Bool { @front > swing_start }

pub fn Walker.has_left(self) -> Bool {
  if @heading is :onward { @rear() >= lane_length } else { @front <= 0 }
}

pub fn Walker.block_beams(self, edit blocked: Beams) {
  body = @person()
  for beam in 0..beam_count {
    if body.rear <= beam_position(beam) < body.front {
      blocked[beams.counted_from(@script.from, beam)] = true
    }
  }
}

pub fn Walker.give_way(edit self) {
  if @heading is :onward { @heading = :giving_way }
}

// Takes one tick's step, if the gate allows it. `room` is how far the others let them go, or none
// if nobody is in the way.
pub fn Walker.step(edit self, view: View, room: Int?) {
  if @is_at_scripted_stop() {
    @stopped_ticks += 1
  } else if @heading is :onward and @script.turn_at is some(place) and @front >= place {
    @heading = :backing_out
  } else {
    @walk(view, room)
  }
}

fn Walker.is_at_scripted_stop(self) -> Bool {
  stop = @script.stop else return false
  @heading is :onward and @front >= stop.at and @stopped_ticks < stop.ticks
}

fn Walker.walk(edit self, view: View, room: Int?) {
  stride = if room is some(limit) { min(@script.pace.stride, limit) } else { @script.pace.stride }
  distance = if @heading is :onward { stride } else { -stride }
  if not @is_stopped_by_gate(view, distance) {
    @front += distance
  } else if not @has_reached_panels() {
    @waited_ticks += 1
    if @waited_ticks >= patience_ticks { @heading = :backing_out }
  }
}

fn Walker.is_stopped_by_gate(self, view: View, distance: Int) -> Bool {
  body = @person()
  if body.is_in_swing() or not body.is_in_swing(moved_by: distance) { return false }
  is_green = if @script.from is :outside { view.is_entry_green } else { view.is_exit_green }
  not (view.panels.phase() is :open and (is_green or @has_reached_panels()))
}
