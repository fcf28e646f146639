// Carries out queries and commands, and words their replies.
import ./protocol { Command, Query }
import ./refusal { Refusal }
import ./venue { Venue }

pub fn answer(venue: Venue, query: Query) -> Text {
  match query {
    :status(lane) => "OK mode={venue.lane(lane).gate.mode.word}"
  }
}

pub fn run(edit venue: Venue, command: Command) -> Text {
  match command {
    :set_mode(lane, mode) => venue.set_mode(lane, mode)
  }

  "OK"
}

pub fn refuse(reason: Refusal) -> Text { "ERR {reason.name} {reason.explanation}" }
