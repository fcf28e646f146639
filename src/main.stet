// gates --port PORT [--lanes N] [--clock real|manual]
//
// Plays a row of stadium entry gates. README.md has the protocol.

import cli
import net
import tasks
import server/listener
import ./sharing { Shared }
import ./talk
import ./timekeeper { ClockKind }
import ./venue { LaneCount }

data Options {
  port: net.Port,            // where to listen, on this machine
  lanes: LaneCount = 4,      // how many lanes there are
  clock: ClockKind = :real,  // whether time passes by itself, or only by STEP
}

Options is cli.Cli { clock as "--clock" }

// The exit code is 2 for a bad option, and 1 for any other failure.
fn main() { serve(talk.options) }

fn serve(listener_options: listener.Options) {
  options = cli.read<Options>("gates")
  with Shared = sharing.share(options.lanes) {
    has_listened = listener.serve(
      "127.0.0.1",
      options.port,
      listener_options,
      port => Console.line("listening on 127.0.0.1:{port}"),
      connection => talk.handle_connection(edit connection, options.clock),
      talk.send_goodbye,
      background: () => if options.clock is :real { timekeeper.follow_real_clock() },
    )
    if not has_listened { tasks.quit(1) }
  }
}
