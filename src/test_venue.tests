// A venue that tests drive through the protocol's lines, with no network or clock.
import ./protocol
import ./replies
import ./totals { Totals }
import ./venue { LaneCount, Venue }

pub data TestVenue { state: Venue }

pub fn TestVenue.new(lane_count: LaneCount) -> TestVenue { TestVenue { state: Venue(lane_count) } }

// ## Sending lines

// Carries out lines that are separated by "; ", and returns the last reply. The others must be OK.
pub fn TestVenue.send(edit self, lines: Str) -> Text {
  var reply = "OK"
  for line in lines.split_text("; ") {
    expect reply.starts_with("OK")
    reply = @respond(line) catch reason { "ERR {reason.name}" }
  }

  reply
}

fn TestVenue.respond(edit self, line: Str) -> Text {
  match protocol.parse(line) {
    :query(query) => replies.answer(@state, query)
    :command(command) => replies.run(edit @state, command)
    :watch(_) => panic("only a connection can watch")
    :step(ticks) => {
      @run_ticks(ticks)
      "OK"
    }
  }
}

pub fn TestVenue.run_ticks(edit self, ticks: Int) {
  for _ in 0..ticks { @state.tick() }
}

// Like `send`, but the last reply must be OK too.
pub fn TestVenue.run(edit self, lines: Str) { expect @send(lines).starts_with("OK") }

// Like `run`, but returns the events that the lines caused.
pub fn TestVenue.play(edit self, lines: Str) -> Text {
  start = @state.ledger.journal.next_number()
  @run(lines)
  page = @state.ledger.journal.page_from(start)
  expect page.next_number == @state.ledger.journal.next_number()
  page.text.lines().map(line => line.words().list()[4..].join(" ")).join(", ")
}

// Whether the reply to the last of some lines has all of these fields.
pub fn TestVenue.shows(edit self, lines: Str, fields: Str) -> Bool {
  reply = @send(lines)
  fields.words().all(field => reply.words().has(field))
}

// ## Looking

pub fn TestVenue.totals(self) -> Totals { @state.ledger.totals }

// Returns one field of a lane's status.
pub fn TestVenue.status(self, name: Str, lane: Int = 1) -> Text {
  line = replies.answer(@state, :status(lane))
  word = line.words().first_where(word => word.starts_with("{name}=")) else panic("no such field")
  word.trim_prefix("{name}=")
}

// The first page of what a watcher would be sent, from the event with this number on.
pub fn TestVenue.events_from(self, number: Int) -> Text {
  @state.ledger.journal.page_from(number).text
}

// The time and the lane of each event on the first page that has this word.
pub fn TestVenue.times_of(self, word: Str) -> Text {
  events = @events_from(1)
  events.lines()
    .filter(line => line.words().has(word))
    .map(line => line.words().list()[2..4].join(" "))
    .join(", ")
}
