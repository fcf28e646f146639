// Parses a line into a request.
import ./beams { Beam, Side }
import ./concourse { Party, PartySize }
import ./crowd { Headcount }
import ./faults { Fault }
import ./gate { Mode }
import ./refusal { Refusal }
import ./ticks { ms_per_tick }
import ./totals { Capacity }
import ./walker { Gap, Pace, Place, Script, Stop, min_gap }

const max_duration_ms = 3_600_000
const default_bag_gap = 30

pub type Query = status(lane: Int) | totals | crowd | capacity

pub type Command =
  | grant(lane: Int)
  | set_mode(lane: Int, mode: Mode)
  | walk(lane: Int, script: Script, count: Headcount)
  | arrive(Party)
  | break_part(lane: Int, fault: Fault)
  | repair(lane: Int)
  | evacuate
  | all_clear
  | set_capacity(Capacity?)

pub type Request = query(Query) | command(Command) | step(ticks: Size) | watch(from: Int?)

pub fn parse(line: [u8]) -> Request fails Refusal {
  text = line.utf8() else fail Refusal.unknown_command
  words = text.words().list()
  verb = words.first() else fail Refusal.unknown_command
  parse_arguments(Verb.from_name(verb.lower_ascii()) else fail Refusal.unknown_command, words[1..])
    else fail Refusal.bad_arguments
}

type Verb =
  | status
  | totals
  | crowd
  | grant
  | mode
  | walk
  | arrive
  | fault
  | repair
  | evacuate
  | allclear
  | capacity
  | step
  | watch

fn parse_arguments(verb: Verb, arguments: [Str]) -> Request? {
  match (verb, arguments) {
    (:status, [lane]) => :query(:status(try number(lane)))
    (:totals, []) => :query(:totals)
    (:crowd, []) => :query(:crowd)
    (:grant, [lane]) => :command(:grant(try number(lane)))
    (:mode, [lane, word]) => {
      :command(:set_mode(try number(lane), try Mode.all.first_where(mode => mode.word == word)))
    }
    (:walk, [lane, direction, ..]) => :command(try parse_walk(lane, direction, arguments[2..]))
    (:arrive, [size, ..]) => :command(:arrive(try parse_party(size, arguments[1..])))
    (:fault, [lane, part]) => :command(:break_part(try number(lane), try parse_fault(part)))
    (:repair, [lane]) => :command(:repair(try number(lane)))
    (:evacuate, []) => :command(:evacuate)
    (:allclear, []) => :command(:all_clear)
    (:capacity, []) => :query(:capacity)
    (:capacity, ["none"]) => :command(:set_capacity(none))
    (:capacity, [size]) => :command(:set_capacity(try Capacity.of(try number(size))))
    (:step, [ms]) => :step(try duration_in_ticks(ms))
    (:watch, []) => :watch(none)
    (:watch, [from]) => :watch(try number(from))
    else => none
  }
}

fn parse_walk(lane: Str, direction: Str, options: [Str]) -> Command? {
  from: Side = match direction {
    "in" => :outside
    "out" => :inside
    else => return none
  }

  var script = Script { from }, count: Headcount = 1, seen = Set<Text>()
  for option in options {
    (name, value) = option.cut('=')
    if not seen.add(name) { return none }
    match (name, value) {
      ("count", some(word)) => count = try Headcount.of(try number(word))
      ("tailgate", none) => script.tailgate_gap = min_gap
      ("tailgate", some(word)) => script.tailgate_gap = try Gap.of(try number(word))
      else => script = try with_option(script, name, value)
    }
  }

  :walk(try number(lane), script, count)
}

fn parse_party(size: Str, options: [Str]) -> Party? {
  var party = Party { size: try PartySize.of(try number(size)) }, seen = Set<Text>()
  for option in options {
    (name, value) = option.cut('=')
    if not seen.add(name) { return none }
    match (name, value) {
      ("over", some(word)) => party.over_ticks = try duration_in_ticks(word)
      ("scan", some(word)) => party.ticket.scan_ticks = try duration_in_ticks(word)
      ("invalid", none) => party.ticket.is_valid = false
      else => party.ticket.script = try with_option(party.ticket.script, name, value)
    }
  }

  party
}

// Applies one of the options that WALK and ARRIVE share.
fn with_option(take script: Script, name: Str, value: Str?) -> Script? {
  match (name, value) {
    ("pace", some(word)) => script.pace = try Pace.from_name(word)
    ("pair", none) => script.is_pair = true
    ("bag", none) => script.bag_gap = default_bag_gap
    ("bag", some(word)) => script.bag_gap = try Gap.of(try number(word))
    ("stop", some(word)) => script.stop = try parse_stop(word)
    ("turn", some(word)) => script.turn_at = try Place.of(try number(word))
    else => return none
  }

  script
}

fn parse_stop(word: Str) -> Stop? {
  (place, ms) = word.cut(',')
  Stop { at: try Place.of(try number(place)), ticks: try duration_in_ticks(try ms) }
}

fn parse_fault(part: Str) -> Fault? {
  if part == "motor" { return :motor }
  :beam(try Beam.of(try number(try part.strip_prefix("beam"))))
}

fn number(word: Str) -> Int? { Int.of(try word.parse_digits(10)) }

// Reads a number of milliseconds, which has to be a whole number of ticks.
fn duration_in_ticks(word: Str) -> Size? {
  ms = try number(word)
  if 0 < ms <= max_duration_ms and ms % ms_per_tick == 0 { ms / ms_per_tick } else { none }
}
