// What generated tests order, and the lines that say so.
import ./beams { Side }
import ./faults { Fault }
import ./gate { Mode }
import ./walker { Gap, Pace, Place, Script, Stop }

// Waits and stops are short, so that a run is cheap and people meet each other.
pub type Action =
  | grant
  | walk(Person)
  | set_mode(Mode)
  | break_part(Fault)
  | repair
  | set_evacuating(Bool)

pub data Person {
  from: Side,
  pace: Pace,
  is_pair: Bool,
  bag_gap: Gap?,
  tailgate_gap: Gap?,
  stop: (Place, u8)?,
  turn_at: Place?,
}

pub fn Person.script(self) -> Script {
  Person { from, pace, is_pair, bag_gap, tailgate_gap, turn_at, .. } = self
  stop: Stop? = if @stop is some((at, ticks)) and ticks > 0 { Stop { at, ticks } } else { none }
  Script { from, pace, is_pair, bag_gap, tailgate_gap, stop, turn_at }
}

// These two mustn't use `Script.entrants`, which they check.
pub fn headcount(script: Script) -> Int {
  if script.is_pair { 2 } else { 1 }
}

pub fn people_coming_in(script: Script) -> Int {
  if script.from is :outside { headcount(script) } else { 0 }
}

pub fn Action.line(self, lane: Int) -> Text {
  match self {
    :grant => "GRANT {lane}"
    :walk(person) => "WALK {lane} {person.words()}"
    :set_mode(mode) => "MODE {lane} {mode_word(mode)}"
    :break_part(fault) => "FAULT {lane} {part_word(fault)}"
    :repair => "REPAIR {lane}"
    :set_evacuating(is_on) => if is_on { "EVACUATE" } else { "ALLCLEAR" }
  }
}

pub fn capacity_line(capacity: Int?) -> Text {
  if capacity is some(limit) { "CAPACITY {limit}" } else { "CAPACITY none" }
}

fn Person.words(self) -> Text {
  var words: Text = if @from is :outside { "in" } else { "out" }
  words.add(" pace={@pace.name}")
  if @is_pair { words.add(" pair") }
  if @bag_gap is some(gap) { words.add(" bag={gap}") }
  if @tailgate_gap is some(gap) { words.add(" tailgate={gap}") }
  if @stop is some((at, ticks)) and ticks > 0 { words.add(" stop={at},{20 * Int(ticks)}") }
  if @turn_at is some(place) { words.add(" turn={place}") }
  words
}

pub table mode_word(mode: Mode) -> Str {
  :entry  => "in"
  :exit   => "out"
  :both   => "both"
  :closed => "closed"
}

pub fn part_word(fault: Fault) -> Text {
  if fault is :beam(beam) { "beam{beam}" } else { "motor" }
}

// ## Ticket holders

pub type Few = Int where 1 <= it <= 4

// `over` and `scan` are in ticks, and 0 leaves the option out.
pub data Arrival { size: Few, over: u8, scan: u8, luck: Few, person: Person }

pub fn Arrival.entrant(self) -> Person { Person { ..@person, from: :outside, tailgate_gap: none } }

// One party in four has bad tickets.
pub fn Arrival.is_valid(self) -> Bool { @luck != 2 }

pub fn Arrival.line(self) -> Text {
  var line = Action.walk(@entrant()).line(1).replace("WALK 1 in", "ARRIVE {@size}")
  if @over > 0 { line.add(" over={20 * Int(@over)}") }
  if @scan > 0 { line.add(" scan={20 * Int(@scan)}") }
  if not @is_valid() { line.add(" invalid") }
  line
}
