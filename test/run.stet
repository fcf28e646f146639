// Runs the built server at its limits, over real sockets: 100 lanes, each with a full queue and all
// the grants that it can hold, for the longest step. Then 100,000 ticket holders let themselves in,
// without a capacity, with one, and with half of them turning back.
import exec
import net
import settings
import tasks
import unix
import server/listener

const lane_count = 100

// Sends a request `times` times on a new connection, and returns the last reply. Each has to begin
// with `start`.
fn ask(port: net.Port, request: Str, times: Size = 1, start: Str = "OK") -> Text {
  socket = net.connect("127.0.0.1", port)
  var connection = listener.wrap_outgoing(socket.id(), 120s), reply = ""
  connection.send("{request}\n".repeat(times))
  for _ in 0..times {
    reply = connection.read_line(1024).utf8_lossy()
    if not reply.starts_with(start) { panic("{request} got {reply}") }
  }

  reply
}

fn expect_fields(reply: Str, fields: Str) {
  if not fields.words().all(field => reply.words().has(field)) { panic("{reply} lacks {fields}") }
}

fn rehearse(port: net.Port) {
  tasks.each_index(lane_count, index => {
    _ = ask(port, "GRANT {index + 1}", times: 1000)
    _ = ask(port, "WALK {index + 1} in count=10000 bag")
  })

  _ = ask(port, "STEP 3600000")
  expect_fields(
    ask(port, "TOTALS"),
    "inside=100000 admitted=100000 tailgaters=0 unused=0 luggage=100000",
  )

  _ = ask(port, "EVACUATE")
  _ = ask(port, "STEP 2000")
  tasks.each_index(lane_count, index => {
    expect_fields(ask(port, "STATUS {index + 1}"), "panels=open walkers=0")
    _ = ask(port, "WALK {index + 1} out count=1000 pace=run")
  })

  _ = ask(port, "STEP 360000")
  expect_fields(ask(port, "TOTALS"), "inside=0 exited=100000 wrong_way=0")
}

fn time_ms(port: net.Port) -> Int {
  ask(port, "TOTALS").cut_last('=').1?.to_int() else panic("TOTALS ends with the time")
}

// Work takes no time in a scene, so only here can an order arrive in the middle of a step. The
// queues make the step last for seconds, and it's left running for the shutdown to deal with.
fn evacuate_during_step(port: net.Port) {
  _ = ask(port, "ALLCLEAR")
  _ = ask(port, "STEP 400")
  for lane in 1..=lane_count {
    expect_fields(ask(port, "STATUS {lane}"), "panels=closed")
    _ = ask(port, "WALK {lane} out count=10000")
  }

  start = time_ms(port)
  socket = net.connect("127.0.0.1", port)
  var stepper = listener.wrap_outgoing(socket.id(), 120s)
  stepper.send("STEP 3600000\n")
  stepper.flush()
  while time_ms(port) == start {}

  _ = ask(port, "EVACUATE")
  (open_by, end) = (time_ms(port) + 400, start + 3_600_000)
  while time_ms(port) < min(open_by, end) {}
  expect_fields(ask(port, "STATUS {lane_count}"), "panels=open")
  if time_ms(port) == end { panic("the evacuation waited for the step") }
}

fn admit_ticket_holders(port: net.Port) {
  _ = ask(port, "ARRIVE 100000 over=3000000 scan=2000")
  _ = ask(port, "ARRIVE 1", start: "ERR crowd_full ")
  _ = ask(port, "STEP 3600000")
  expect_fields(ask(port, "TOTALS"), "inside=100000 admitted=100000 tailgaters=0 granted=100000")
  expect_fields(ask(port, "CROWD"), "entered=100000 wait_max=0")

  // As many again come all at once, and each lane takes one every 1,020 ms.
  _ = ask(port, "ARRIVE 1")
  _ = ask(port, "ARRIVE 99999")
  _ = ask(port, "STEP 1100000")
  expect_fields(
    ask(port, "CROWD"),
    "entered=200000 longest_line=99900 wait_mean=254745 wait_95=916980 wait_max=1018980",
  )
}

// All the lanes finish their scans together, so in the end a hundred of them tie for 50 places.
fn stop_at_capacity(port: net.Port) {
  _ = ask(port, "CAPACITY 99950")
  _ = ask(port, "ARRIVE 100000")
  _ = ask(port, "STEP 3600000")
  expect_fields(ask(port, "TOTALS"), "inside=99950 granted=99950")
  expect_fields(ask(port, "CROWD"), "waiting=50 at_lanes=0")
  _ = ask(port, "GRANT {lane_count}", start: "ERR venue_full ")

  _ = ask(port, "CAPACITY 1000000")
  _ = ask(port, "STEP 5000")
  expect_fields(ask(port, "CROWD"), "entered=100000")
  expect_fields(ask(port, "CAPACITY"), "capacity=1000000 places=900000")
}

// Half of the holders turn back, and leave spares in lanes that never stand empty. Then a million
// tailgaters are queueing outside when an evacuation begins.
fn turn_back_and_evacuate(port: net.Port) {
  _ = ask(port, "ARRIVE 50000 turn=40")
  _ = ask(port, "ARRIVE 49900")
  _ = ask(port, "ARRIVE 100 pair")
  _ = ask(port, "STEP 3600000")
  expect_fields(ask(port, "TOTALS"), "admitted=50000 tailgaters=100 granted=100000 unused=50000")

  for lane in 1..=lane_count { _ = ask(port, "WALK {lane} in tailgate count=9999") }
  _ = ask(port, "EVACUATE")
  for lane in 1..=lane_count { _ = ask(port, "WALK {lane} out") }
  _ = ask(port, "STEP 2380")
  expect_fields(ask(port, "TOTALS"), "tailgaters=100 exited=100")
}

fn main() {
  with_server(port => {
    rehearse(port)
    evacuate_during_step(port)
  })

  with_server(admit_ticket_holders)
  with_server(stop_at_capacity)
  with_server(turn_back_and_evacuate)
}

fn with_server<E>(use: fn(net.Port) fails E) {
  program = Env.get("PROGRAM") else panic("PROGRAM isn't set")
  port = settings.port("PORT") else panic("PORT isn't set")
  command =
    exec.any_program(program, ["--port", "{port}", "--lanes", "{lane_count}", "--clock", "manual"])
  :started(server) = exec.start(command, exec.Start { output: :pipe, error: :inherit })
    else panic("the server didn't start")
  if Exec.stream(server, :output)?.next() is none { panic("the server didn't start") }

  use(port)

  // On Windows, :term is a kill.
  stopped = exec.stop(server, :term, 10s)
  if stopped is not :exited(0) and Process.system() is not :windows {
    panic("the server didn't stop cleanly")
  }
}
