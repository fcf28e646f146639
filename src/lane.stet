// One lane, which joins a gate to the people who walk through it.
import ./beams
import ./crowd { Crowd, Headcount }
import ./events { Event, admissions, issues, lapses, settle_once }
import ./gate { Gate }
import ./spares { Spares, grants_needed }
import ./walker { Outcome, Script, View }

pub data Lane { gate: Gate = Gate(), crowd: Crowd = Crowd(), spares: Spares = Spares() }

// What a gate reported in a tick, and what became of the ticket holders who left its lane.
pub data Report { events: List<Event>, outcomes: List<Outcome> }

pub fn Lane.tick(edit self, is_evacuating: Bool) -> Report {
  // The panels don't close on anyone, even one who stepped between them in this very tick.
  claim if @is_obstructed() { @gate.panels.opening >= old @gate.panels.opening }

  // The gate is given every beam as it is, and all that it reports is passed on.
  claim (old @gate).ticked(@crowd.blocked_beams(), is_evacuating) is some((after, events))
    and identical(@gate, after)
    and result.events == events

  claim @has_only_unneeded_spares()
  claim admissions(result.events) == @gate.grants.spent - old @gate.grants.spent
  claim lapses(result.events) == @gate.grants.lapsed - old @gate.grants.lapsed
  claim issues(result.events) == 0 and @gate.grants.issued == old @gate.grants.issued
  claim settle_once(result.events, old @gate.grants.settled(), @gate.grants.settled())

  outcomes = @crowd.tick(View {
    panels: @gate.panels,
    is_entry_green: @gate.is_green(:outside, is_evacuating),
    is_exit_green: @gate.is_green(:inside, is_evacuating),
    is_evacuating,
    is_in_service: @gate.faults.is_empty(),
  })

  // The gate goes second, so that its panels never act on an old reading.
  events = @gate.tick(@crowd.blocked_beams(), is_evacuating)

  @spares.note_tick(outcomes, events)
  @spares.give_up_needed(@gate, @crowd)
  Report { events, outcomes }
}

pub fn Lane.add_walkers(edit self, script: Script, count: Headcount) {
  @crowd.add(script, count)
  @spares.give_up_needed(@gate, @crowd)
}

// ## Terms for claims

pub spec fn Lane.is_obstructed(self) -> Bool {
  beams.any_beside_panels(@crowd.blocked_beams())
    or beams.any_beside_panels(@gate.faults.failed_beams)
}

pub spec fn Lane.has_room_for_grant(self) -> Bool {
  @gate.mode is :entry | :both and @gate.faults.is_empty() and @gate.grants.pending() < 1000
}

pub spec fn Lane.has_only_unneeded_spares(self) -> Bool {
  @spares.count == 0 or @spares.count + grants_needed(@gate, @crowd) <= @gate.grants.pending()
}

// What a tick would make of a lane, and what it would report. Only claims use this.
pub fn Lane.ticked(self, is_evacuating: Bool) -> (Lane, List<Event>)? {
  var lane = copy self
  events = lane.tick(is_evacuating).events
  (lane, events)
}

// What a GRANT and then a WALK would make of a lane once its spares had lapsed, and the reports of
// those. Only claims use this.
pub fn Lane.with_entrant(self, script: Script) -> (Lane, List<Event>)? {
  var lane = copy self
  lapsed = lane.spares.lapse_for_scan(edit lane.gate)
  grant = lane.gate.grant(false) catch _ { return none }
  lane.spares.note_scanned_grant(grant)
  lane.add_walkers(script, 1) catch _ { return none }
  (lane, lapsed)
}
