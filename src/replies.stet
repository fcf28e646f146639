// Carries out queries and commands, and words their replies.
import ./protocol { Command, Query }
import ./refusal { Refusal }
import ./venue { Lane, Venue }

pub fn answer(venue: Venue, query: Query) -> Text {
  match query {
    :status(lane) => status(venue.lane(lane))
  }
}

fn status(lane: Lane) -> Text {
  gate = lane.gate
  "OK mode={gate.mode.word} panels={gate.panels.phase().name} grants={gate.grants.pending()}"
}

pub fn run(edit venue: Venue, command: Command) -> Text {
  match command {
    :grant(lane) => return "OK grant={venue.grant(lane)}"
    :set_mode(lane, mode) => venue.set_mode(lane, mode)
    :evacuate => venue.evacuate()
    :all_clear => venue.give_all_clear()
  }

  "OK"
}

pub fn refuse(reason: Refusal) -> Text { "ERR {reason.name} {reason.explanation}" }
