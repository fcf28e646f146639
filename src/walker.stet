// One scripted person in a lane. Distances are in centimeters, from the end at which they came in.
import ./beams { Beams, Side, approach_beams, beam_count }
import ./panels { Panels, swing_ticks }
import ./ticks { ticks_per_second }

const beam_spacing = 10
pub const lane_length = beam_count * beam_spacing

const person_depth = 40
const bag_depth = 20

// The distance that people keep from each other.
pub const min_gap = 20

// How long someone waits to be let through before they give up.
const patience_ticks = 10 * ticks_per_second

// The tracker needs each stride to be no longer than `beam_spacing`.
pub table Pace | stride: Int {
  slow         | 1
  normal       | 2
  brisk        | 3
  run          | 6
}

// What a caller asks someone to do.
pub data Script {
  from: Side,
  pace: Pace = :normal,
  is_pair: Bool = false,      // two people, pressed together so that they cast one shadow
  bag_gap: Gap? = none,       // how far behind them they pull a case
  tailgate_gap: Gap? = none,  // how closely they follow the one ahead, ignoring the lamp
  stop: Stop? = none,
  turn_at: Place? = none,  // where they change their mind and back out
  holder: Size? = none,    // their number, if they're a ticket holder
}

pub type Gap = Int where min_gap <= it <= 80
pub type Place = Int where 1 <= it <= lane_length
pub data Stop { at: Place, ticks: Size }

pub fn Script.following_gap(self) -> Gap { @tailgate_gap else min_gap }

pub fn Script.is_inbound(self) -> Bool { @from is :outside }

// How many people a script would bring in.
pub fn Script.entrants(self) -> Size {
  if @from is :inside { 0 } else if @is_pair { 2 } else { 1 }
}

// What a person can see of the gate.
pub data View {
  panels: Panels,
  is_entry_green: Bool,
  is_exit_green: Bool,
  is_evacuating: Bool,
  is_in_service: Bool,
}

// `front` is the point that's furthest into the lane, even while they're backing out.
pub type Walker {
  pub readonly script: Script,
  pub readonly front: Int = 0,
  pub readonly heading: Heading = :onward,
  has_turned: Bool = false,  // by their own script
  ticks_in_lane: Size = 0,
  stopped_ticks: Size = 0,
  waited_ticks: Size = 0,
}

pub type Heading =
  | onward
  | backing_out
  | giving_way  // backing out to let someone else do so, and will then try again
  | led_away    // taken out of the lane by a steward

// How a ticket holder's time at a lane ended.
pub data Outcome { holder: Size, fate: Fate }
pub type Fate = entered(ticks_in_lane: Size) | gone_home | back_in_line

// The part of the lane that a body takes up, from `rear` to just short of `front`.
data Body { rear: Int, front: Int }

fn beam_position(beam: Int) -> Int { beam * beam_spacing + beam_spacing / 2 }

// The panels swing between these two beams.
const swing_start = beam_position(approach_beams)
const swing_end = lane_length - swing_start

fn Body.is_in_swing(self) -> Bool { @front > swing_start and @rear <= swing_end }

fn Body.would_enter_swing(self, distance: Int) -> Bool {
  moved = Body { rear: @rear + distance, front: @front + distance }
  moved.is_in_swing() and not @is_in_swing()
}

fn Body.block_beams(self, from: Side, edit blocked: Beams) {
  for beam in 0..beam_count {
    if @rear <= beam_position(beam) < @front { blocked[beams.counted_from(from, beam)] = true }
  }
}

pub fn Walker.new(script: Script) -> Walker { Walker { script } }

fn Walker.person(self) -> Body {
  depth = if @script.is_pair { 2 * person_depth } else { person_depth }
  Body { rear: @front - depth, front: @front }
}

fn Walker.bag(self) -> Body? {
  front = @person().rear - (try @script.bag_gap)
  Body { rear: front - bag_depth, front }
}

pub fn Walker.rear(self) -> Int { (@bag() else @person()).rear }

pub fn Walker.has_reached_panels(self) -> Bool { @front > swing_start }

// How many of them are on their way in to the panels, or will be once they've given way.
pub fn Walker.entrants_to_come(self) -> Size {
  is_approaching = @heading is :onward and not @has_reached_panels()
  if is_approaching or @heading is :giving_way { @script.entrants() } else { 0 }
}

pub fn Walker.has_left(self) -> Bool {
  match @heading {
    :onward => @rear() >= lane_length
    :backing_out | :giving_way => @front <= 0
    :led_away => true
  }
}

// For someone who came from outside, and has left the lane.
pub fn Walker.fate(self) -> Fate {
  person = @person()
  if person.rear + person.front >= lane_length { return :entered(@ticks_in_lane) }
  if @heading is :backing_out and @has_turned { :gone_home } else { :back_in_line }
}

pub fn Walker.block_beams(self, edit blocked: Beams) {
  @person().block_beams(@script.from, edit blocked)
  if @bag() is some(bag) { bag.block_beams(@script.from, edit blocked) }
}

pub fn Walker.give_way(edit self) {
  if @heading is :onward { @heading = :giving_way }
}

// Takes one tick's step, if the gate allows it. `room` is how far the others let them go, or none
// if nobody is in the way.
pub fn Walker.step(edit self, view: View, room: Int?) {
  // **The way out.** In an evacuation, nobody from outside stands for a stop, and those who haven't
  // reached the panels back out. People who are leaving keep their stops.
  claim if view.is_evacuating and @script.from is :outside {
    @stopped_ticks == old @stopped_ticks and (old @front > 85 or @heading is :backing_out)
  } else {
    @script == old @script
  }

  @ticks_in_lane += 1

  // A lane is single file, so in an evacuation anyone from outside is in the way.
  if view.is_evacuating and @script.is_inbound() {
    @script.stop = none
    if not @has_reached_panels() { @heading = :backing_out }
  }

  if @is_at_scripted_stop() {
    @stopped_ticks += 1
  } else if @heading is :onward and @script.turn_at is some(place) and @front >= place {
    @heading = :backing_out
    @has_turned = true
  } else {
    @walk(view, room)
  }
}

fn Walker.is_at_scripted_stop(self) -> Bool {
  stop = @script.stop else return false
  @heading is :onward and @front >= stop.at and @stopped_ticks < stop.ticks
}

fn Walker.walk(edit self, view: View, room: Int?) {
  stride = if room is some(limit) { min(@script.pace.stride, limit) } else { @script.pace.stride }
  distance = if @heading is :onward { stride } else { -stride }
  if not @is_stopped_by_gate(view, distance) {
    @front += distance
    @waited_ticks = 0
  } else if not @has_reached_panels() {
    @wait(:backing_out)
  } else if view.is_in_service {
    // A gate that misread them while several beams were out may keep them shut in after its repair.
    @wait(:led_away)
  }
}

fn Walker.wait(edit self, when_patience_ends: Heading) {
  @waited_ticks += 1
  if @waited_ticks >= patience_ticks { @heading = when_patience_ends }
}

fn Walker.is_stopped_by_gate(self, view: View, distance: Int) -> Bool {
  is_entering_swing = @person().would_enter_swing(distance)
    or (@bag() is some(bag) and bag.would_enter_swing(distance))
  if not is_entering_swing { return false }

  // Tailgaters, and those who are already partway through, squeeze past half-open panels.
  if @script.tailgate_gap is not none or @has_reached_panels() {
    return view.panels.opening < swing_ticks / 2
  }

  is_green = if @script.from is :outside { view.is_entry_green } else { view.is_exit_green }
  not (is_green and view.panels.phase() is :open)
}
