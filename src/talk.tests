// Gives the real server generated lines, some of them damaged, and generated bytes. A mirror runs
// only the requests that it accepts on a venue of its own, so if the server does any part of a
// refused one, or loses or repeats an event, the two soon differ.
import server/scenarios { write_bytes }
import ./main
import ./orders { Action, capacity_line }
import ./venue { Venue }

with scenarios

const lane_count = 2

// The first and last of these aren't lanes.
type LaneNumber = Int where 0 <= it <= lane_count + 1

type Line =
  | order(Action, LaneNumber)
  | status(LaneNumber)
  | totals
  | arrive(size: u8, over_ticks: u8, is_invalid: Bool)
  | crowd
  | set_capacity(u8?)
  | capacity
  | step(ticks: u8)
  | watch(from: u8?)

// Words that are nearly right, or at the edge of a range.
const odd_words: List<Text> = [
  "0", "1", "01", "-1", "+1", "1.0", "20", "9223372036854775807", "9223372036854775808", "in", "IN",
  "=", "bag=", "bag=81", "count=10000", "count=10001", "stop=,", "stop=1,20,20", "beam19", "beam20",
  "é", "GRANT", "none", "1000000", "1000001",
]

type Damage =
  | intact
  | drop_word(at: u8)
  | add_word(at: u8, odd: u8)
  | change_word(at: u8, odd: u8)
  | add_byte(at: u8, byte: u8)
  | cut(at: u8)

fn Line.text(self) -> Text {
  match self {
    :order(action, lane) => action.line(lane)
    :status(lane) => "STATUS {lane}"
    :totals => "TOTALS"
    :arrive(size, ticks, is_invalid) =>
      "ARRIVE {size} over={20 * Int(ticks)} {if is_invalid { "invalid" } else { "scan=200" }}"
    :crowd => "CROWD"
    :set_capacity(capacity) => capacity_line(capacity.map(limit => Int(limit)))
    :capacity => "CAPACITY"
    :step(ticks) => "STEP {20 * Int(ticks)}"
    :watch(from) => if from is some(number) { "WATCH {number}" } else { "WATCH" }
  }
}

fn Damage.apply(self, line: Str) -> List<u8> {
  var words: List<Text> = line.words().map(word => "{word}")
  match self {
    :intact => {}
    :drop_word(at) => _ = words.remove(at % words.size)
    :add_word(at, odd) => words.insert(1 + at % words.size, odd_words[odd % odd_words.size])
    :change_word(at, odd) => words[at % words.size] = odd_words[odd % odd_words.size]
    :add_byte(at, byte) => {
      var bytes = copy line.bytes
      bytes.insert(at % (line.size + 1), byte)
      return bytes
    }
    :cut(at) => return copy line.bytes[..at % line.size]
  }

  words.join(" ").into_bytes()
}

type Mirror {
  venue: Venue = Venue(lane_count),
  next_event: Int? = none,  // the caller's place, if it's watching
  audited: Int = 1,         // the same, for a second connection that always watches
}

// Sends bytes and a newline on the caller's connection, and checks all that comes back.
fn Mirror.exchange(edit self, bytes: [u8]) {
  var expected = "", is_closed = false
  for line in bytes.split('\n') {
    reply = @reply_to(line.strip_suffix("\r") else line) catch reason {
      is_closed = reason is :unknown_command
      "ERR {reason.name} {reason.explanation}"
    }

    if @next_event is some(next) {
      expected.add(@events_from(next))
      @next_event = @end()
    }

    expected.add("{reply}\n")
    if is_closed { break }
  }

  answer = write_bytes("caller", concat([bytes, "\n"]), 1s)
  expect answer.bytes().utf8_lossy() == expected and answer.is_closed() == is_closed
  if is_closed { @reconnect() }
  @audit()
}

fn Mirror.reply_to(edit self, line: [u8]) -> Text {
  match protocol.parse(line) {
    :query(query) => replies.answer(@venue, query)
    :command(command) => {
      var draft = copy @venue
      reply = replies.run(edit draft, command)
      @venue = draft
      reply
    }
    :step(ticks) => {
      for _ in 0..ticks { @venue.tick() }
      "OK time={@venue.time_ms()}"
    }
    :watch(from) => {
      start = from else @end()
      if start < 1 or start > @end() { fail Refusal.no_such_event }
      @next_event = start
      "OK next={start}"
    }
  }
}

fn Mirror.end(self) -> Int { @venue.ledger.journal.next_number() }

fn Mirror.events_from(self, start: Int) -> Text {
  page = @venue.ledger.journal.page_from(start)
  if page.next_number == @end() { page.text } else { page.text + @events_from(page.next_number) }
}

// The listener drops a connection whose first bytes look like HTTP or TLS, so this sends others.
fn Mirror.reconnect(edit self) {
  scenarios.close("caller")
  @next_event = none
  expect write_bytes("caller", "TOTALS\n", 1s).bytes().starts_with("OK ")
}

fn Mirror.audit(edit self) {
  var expected = @events_from(@audited)
  @audited = @end()
  for query in [protocol.Query.status(1), :status(2), :totals, :crowd, :capacity] {
    expected.add("{replies.answer(@venue, query)}\n")
  }

  queries = "STATUS 1\nSTATUS 2\nTOTALS\nCROWD\nCAPACITY\n"
  expect write_bytes("auditor", queries, 1s).bytes().utf8_lossy() == expected
}

fn with_mirror(scene: fn(edit Mirror)) {
  settings = ["--port", "8090", "--clock", "manual", "--lanes", "2"]
  scenarios.run(main.main, settings: settings, () => {
    var mirror = Mirror {}
    expect write_bytes("auditor", "WATCH\n", 1s).bytes() == "OK next=1\n"
    expect write_bytes("caller", "TOTALS\n", 1s).bytes().starts_with("OK ")
    scene(edit mirror)

    // What a refusal left behind in a queue or a grant's deadline would only show later.
    mirror.exchange("STEP 12000")
  })
}

test "a line is either carried out whole, or refused with nothing done" (
  lines: List<(Line, Damage)>,
) {
  with_mirror(
    mirror => for (line, damage) in lines {
      mirror.exchange(damage.apply(line.text()))
      mirror.exchange(line.text())
    }
  )
}

type Noise = List<u8> where it.size <= 200

test "bytes after a command are refused, unless they make it another" (
  lines: List<(Line?, Noise)>,
) {
  with_mirror(
    mirror => for (line, noise) in lines { mirror.exchange(concat([line?.text() else "", noise])) }
  )
}

test "a connection that begins with noise is closed, and the order after it isn't run" (
  noise: List<u8>,
) {
  with_mirror(mirror => {
    // The first byte makes sure that the noise isn't a command by chance.
    first = each(u8(0), 0x16, 'Z', 0xff)
    answer = write_bytes("stranger", concat([[first], noise, "\nEVACUATE\n"]), 1s)
    expect answer.is_closed() and not answer.bytes().contains("OK")
    mirror.audit()
  })
}

test "a web page can't give an order by posting it" {
  with_mirror(mirror => {
    request = "POST / HTTP/1.1\r\nHost: localhost\r\nContent-Length: 9\r\n\r\nEVACUATE\n"
    expect write_bytes("browser", request, 1s).is_closed()
    mirror.audit()
  })
}
