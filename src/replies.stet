// Carries out queries and commands, and words their replies.
import ./concourse { Concourse }
import ./lane { Lane }
import ./protocol { Command, Query }
import ./refusal { Refusal }
import ./venue { Venue }

pub fn answer(venue: Venue, query: Query) -> Text {
  match query {
    :status(lane) => status(venue.lane(lane))
    :totals => totals(venue)
    :crowd => crowd(venue.concourse)
    :capacity => capacity(venue)
  }
}

fn status(lane: Lane) -> Text {
  gate = lane.gate
  faults = gate.faults.list().map(fault => fault.word()).join(",")
  picture = lane.crowd.blocked_beams().map(is_blocked => if is_blocked { "#" } else { "." })
  fields: List<Text> = [
    "mode={gate.mode.word}",
    "panels={gate.panels.phase().name}",
    "grants={gate.grants.pending()}",
    "walkers={lane.crowd.size()}",
    "beams={picture.join("")}",
    "faults={if faults.is_empty() { "none" } else { faults }}",
  ]
  "OK {fields.join(" ")}"
}

fn totals(venue: Venue) -> Text {
  counts = venue.ledger.totals
  fields: List<Text> = [
    "inside={counts.inside}",
    "admitted={counts.admitted}",
    "tailgaters={counts.tailgaters}",
    "exited={counts.exited}",
    "wrong_way={counts.wrong_way}",
    "turned_back={counts.turned_back}",
    "granted={counts.granted}",
    "unused={counts.unused}",
    "luggage={counts.luggage}",
    "evacuating={venue.is_evacuating()}",
    "time={venue.time_ms()}",
  ]
  "OK {fields.join(" ")}"
}

fn crowd(concourse: Concourse) -> Text {
  fields: List<Text> = [
    "expected={concourse.expected.size()}",
    "waiting={concourse.waiting.size()}",
    "at_lanes={concourse.at_lanes()}",
    "entered={concourse.entered.people}",
    "gone={concourse.gone}",
    "longest_line={concourse.longest_line}",
    "wait_mean={concourse.entered.mean()}",
    "wait_95={concourse.entered.percentile_95()}",
    "wait_max={concourse.entered.longest}",
  ]
  "OK {fields.join(" ")}"
}

fn capacity(venue: Venue) -> Text {
  limit = venue.capacity else return "OK capacity=none places=none"
  "OK capacity={limit} places={venue.ledger.totals.places_left(limit)}"
}

pub fn run(edit venue: Venue, command: Command) -> Text {
  claim if fails { identical(venue, old venue) }

  // **Evacuation.** EVACUATE always starts one, and only ALLCLEAR ends it.
  claim match command {
    :evacuate => succeeds and venue.is_evacuating()
    :all_clear => succeeds and not venue.is_evacuating()
    else => venue.is_evacuating() == (old venue).is_evacuating()
  }

  match command {
    :grant(lane) => return "OK grant={venue.grant(lane)}"
    :set_mode(lane, mode) => venue.set_mode(lane, mode)
    :walk(lane, script, count) => venue.send_walkers(lane, script, count)
    :arrive(party) => venue.send_holders(party)
    :break_part(lane, fault) => venue.break_part(lane, fault)
    :repair(lane) => venue.repair(lane)
    :evacuate => venue.evacuate()
    :all_clear => venue.give_all_clear()
    :set_capacity(limit) => venue.set_capacity(limit)
  }

  "OK"
}

pub fn refuse(reason: Refusal) -> Text { "ERR {reason.name} {reason.explanation}" }
