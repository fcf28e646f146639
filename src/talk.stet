// Handles one connection: it reads each line, carries it out, and sends the reply.
import net
import shared_state
import tasks
import server/listener
import ./protocol { Request }
import ./refusal { Refusal }
import ./replies
import ./sharing { Shared }
import ./timekeeper { ClockKind }

const max_line_size = 1024

pub const options: listener.Options = listener.Options {
  shutdown_timeout: 4s,
  idle_timeout: 1h,  // The caller may be a person who is typing.
  read_timeout: 60s,
  files_per_connection: 0,
  memory_per_connection: 192 << 10,  // a page of events, and the output that's held back
}

// `next_event` is the number of the next event to send, or none if the client isn't watching.
type Session { clock: ClockKind, next_event: Int? = none }

pub fn handle_connection(edit connection: listener.Connection, clock: ClockKind) {
  var session = Session { clock }
  loop {
    session.send_events(edit connection)
    connection.mark_idle()  // A shutdown doesn't wait for a connection that is between requests.
    line = connection.read_line_or(max_line_size, sharing.event_added, () => session.is_behind())
      else continue

    reply = session.respond(edit connection, protocol.parse(line)) catch Refusal(reason) {
      // The client may be speaking some other protocol, so its later lines mustn't run.
      if reason is :unknown_command { return connection.send("{replies.refuse(reason)}\n") }
      replies.refuse(reason)
    }

    // A script that has read a reply can rely on having seen the events that came before it.
    session.send_events(edit connection)
    connection.send("{reply}\n")
  }
}

fn Session.respond(edit self, edit connection: listener.Connection, request: Request) -> Text {
  // **A refused request** commits no change to the venue, and doesn't start or move a watch.
  claim if fails Refusal(_) {
    not (shared_state.change returned _)
      and @next_event == old @next_event
      and connection.idle_timeout == old connection.idle_timeout
  }

  match request {
    :query(query) => shared_state.read(Shared, state => replies.answer(state, query))
    :command(command) => sharing.change(state => replies.run(edit state, command))
    :step(ticks) => @step(edit connection, ticks)
    :watch(from) => @watch(edit connection, from)
  }
}

fn Session.step(edit self, edit connection: listener.Connection, ticks: Size) -> Text {
  if @clock is :real { fail Refusal.real_clock }
  var due: Int = ticks
  while due > 0 {
    due -= timekeeper.run_batch(due)
    @send_events(edit connection)
    if not tasks.yield_now() { fail listener.EndReason.aborted }
  }

  "OK time={shared_state.read(Shared, state => state.time_ms())}"
}

// ## Watching

fn journal_end() -> Int {
  shared_state.read(Shared, state => state.ledger.journal.next_number())
}

fn Session.watch(edit self, edit connection: listener.Connection, from: Int?) -> Text {
  end = journal_end()
  start = from else end
  if not (1 <= start <= end) { fail Refusal.no_such_event }
  @next_event = start
  connection.idle_timeout = forever  // A watcher may only listen.
  "OK next={start}"
}

fn Session.is_behind(self) -> Bool { @next_event is some(next) and next < journal_end() }

// Sends the events so far. Those that happen meanwhile wait, so that requests still get a turn.
fn Session.send_events(edit self, edit connection: listener.Connection) {
  end = journal_end()
  while @next_event is some(next) and next < end {
    page = shared_state.read(Shared, state => state.ledger.journal.page_from(next))
    connection.send(page.text)
    @next_event = page.next_number
  }
}

// ## Ending

// The listener calls this whenever a connection ends, unless handle_connection returned normally.
pub fn send_goodbye(socket: net.Conn, reason: listener.EndReason) {
  match reason {
    :full => _ = Net.write(socket, "ERR busy the server has too many connections\n")
    :too_long => _ = Net.write(socket, "ERR too_long a line may have {max_line_size} bytes\n")
    :draining | :idle | :stopped(_) | :closed | :aborted => {}
  }
}
