// Handles one connection: it reads each line, carries it out, and sends the reply.
import net
import shared_state
import tasks
import server/listener
import ./protocol { Request }
import ./refusal { Refusal }
import ./replies
import ./timekeeper { ClockKind }
import ./venue { Shared }

const max_line_size = 1024

pub const options: listener.Options = listener.Options {
  shutdown_timeout: 4s,
  files_per_connection: 0,
}

pub fn handle_connection(edit connection: listener.Connection, clock: ClockKind) {
  loop {
    connection.mark_idle()  // A shutdown doesn't wait for a connection that is between requests.
    line = connection.read_line(max_line_size)
    reply = respond(protocol.parse(line), clock) catch Refusal(reason) {
      // The client may be speaking some other protocol, so its later lines mustn't run.
      if reason is :unknown_command { return connection.send("{replies.refuse(reason)}\n") }
      replies.refuse(reason)
    }

    connection.send("{reply}\n")
  }
}

fn respond(request: Request, clock: ClockKind) -> Text {
  match request {
    :query(query) => shared_state.read(Shared, venue => replies.answer(venue, query))
    :command(command) => shared_state.change(Shared, (venue, _) => replies.run(edit venue, command))
    :step(ticks) => {
      if clock is :real { fail Refusal.real_clock }
      step(ticks)
      "OK time={shared_state.read(Shared, venue => venue.time_ms())}"
    }
  }
}

fn step(ticks: Size) {
  var due: Int = ticks
  while due > 0 {
    due -= timekeeper.run_batch(due)
    if not tasks.yield_now() { fail listener.EndReason.aborted }
  }
}

// The listener calls this whenever a connection ends, unless handle_connection returned normally.
pub fn send_goodbye(socket: net.Conn, reason: listener.EndReason) {
  match reason {
    :full => _ = Net.write(socket, "ERR busy the server has too many connections\n")
    :too_long => _ = Net.write(socket, "ERR too_long a line may have {max_line_size} bytes\n")
    :draining | :idle | :stopped(_) | :closed | :aborted => {}
  }
}
