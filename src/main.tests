// These tests run the real main on a simulated network and clock, so a wait takes no time and a
// race can be repeated.
import tasks
import server/scenarios { checkpoint, close, send_sigterm, wait, write_bytes }
import ./refusal { Refusal }

with scenarios

fn with_server(scenario: fn()) { scenarios.run(main, settings: ["--port", "8090"], scenario) }

fn with_manual_clock(scenario: fn()) {
  scenarios.run(main, settings: ["--port", "8090", "--clock", "manual"], scenario)
}

// Sends text on the named connection, which stays open, and returns what arrives within a second.
fn send(connection: Str, text: Str) -> Text {
  write_bytes(connection, text, 1s).bytes().utf8_lossy()
}

test "callers share the lanes" {
  with_server(() => {
    expect send("a", "MODE 2 out\n") == "OK\n"
    expect send("b", "STATUS 2\n").starts_with("OK mode=out")
    expect send("b", "status 1\r\n").starts_with("OK mode=in")
  })
}

test "a refused command leaves the connection open, and a line that isn't a command closes it" {
  with_server(() => {
    expect send("a", "MODE 5 out\n") == "ERR no_such_lane there's no lane with that number\n"
    expect send("a", "MODE 1 up\n").starts_with("ERR bad_arguments ")

    reply = write_bytes("a", "HELLO\nMODE 1 out\n", 1s)
    expect reply.bytes() == "ERR unknown_command that isn't a command\n"
    expect reply.is_closed()
    expect send("b", "STATUS 1\n").starts_with("OK mode=in")
  })
}

test "a line that's too long is refused" {
  with_server(() => {
    expect send("a", "STATUS {"1".repeat(1024)}\n") == "ERR too_long a line may have 1024 bytes\n"
  })
}

test "a connection that isn't watching is closed after an hour of silence" {
  with_manual_clock(() => {
    expect send("a", "REPAIR 1\n") == "OK\n"
    wait(59m)
    expect not write_bytes("a", "", 1s).is_closed()
    wait(2m)
    expect write_bytes("a", "", 1s).is_closed()
  })
}

test "the server doesn't start with no lanes, or with more than a hundred" {
  with_manual_clock(() => {
    expect scenarios.run_command("--port 8091 --lanes {each(0, 101)}").exit_code == 2
  })
}

test "a second server on the same port fails" {
  with_manual_clock(() => { expect scenarios.run_command("--port 8090").exit_code == 1 })
}

fn serve_two_callers() -> u8 {
  serve(listener.Options { ..talk.options, max_connections: 2 }) catch _ { panic("bad options") }
  0
}

test "a full server turns a new caller away, and still takes an evacuation from an old one" {
  scenarios.run(serve_two_callers, settings: ["--port", "8090", "--clock", "manual"], () => {
    for i in 0..2 { expect send("client-{i}", "STATUS 1\n").starts_with("OK ") }
    reply = write_bytes("late", "MODE 1 out\n", 1s)
    expect reply.bytes() == "ERR busy the server has too many connections\n" and reply.is_closed()
    expect send("client-0", "EVACUATE\nSTEP 400\n") == "OK\nOK time=400\n"

    close("client-0")
    wait(1s)
    expect send("later", "STATUS 1\n").starts_with("OK mode=in panels=open ")
  })
}

test "a full server drops a connection that has never sent anything, and keeps one that has" {
  scenarios.run(serve_two_callers, settings: ["--port", "8090", "--clock", "manual"], () => {
    expect send("used", "TOTALS\n").starts_with("OK ")
    expect send("silent", "") == ""
    wait(10s)
    expect send("late", "TOTALS\n").starts_with("OK ")

    reply = write_bytes("silent", "", 1s)
    expect reply.bytes() == "ERR busy the server has too many connections\n" and reply.is_closed()
    expect send("later", "TOTALS\n").starts_with("ERR busy ")
    expect send("used", "EVACUATE\n") == "OK\n"
  })
}

test "a shutdown doesn't wait for an idle client" {
  with_server(() => {
    expect send("a", "MODE 1 both\n") == "OK\n"
    since = checkpoint()
    send_sigterm()
    expect since.exit_codes() == [0]
    expect checkpoint().at - since.at < 1000
  })
}

test "on the real clock the panels move by themselves, and STEP is refused" {
  with_server(() => {
    expect send("a", "EVACUATE\n") == "OK\n"
    expect send("a", "STATUS 4\n").contains("panels=opening")
    wait(400ms)
    expect send("a", "STATUS 4\n").words().has("panels=open")
    expect send("a", "STEP 20\n").starts_with("ERR real_clock ")
  })
}

test "a manual clock moves only by STEP, and steps that are taken at once add up" {
  with_manual_clock(() => {
    wait(5s)
    _ = simulate(only: [], () => tasks.map_index(3, i => send("client-{i}", "STEP 2500\n")))
    expect send("a", "STEP 20\n") == "OK time=7520\n"
  })
}

test "the real clock doesn't drift, and makes up the ticks that a stall cost it" {
  with_server(() => {
    (start, started_at) = (time_ms(), checkpoint().at)
    wait(5s)
    scenarios.main_host().pause(5s)
    wait(10s)
    passed = time_ms() - start
    expect (passed - (checkpoint().at - started_at)).abs() <= 20
  })
}

fn time_ms() -> Int {
  send("clock", "TOTALS\n").trim().cut_last('=').1?.to_int() else panic("TOTALS ends with the time")
}

test "callers who grant at once each get a grant of their own" {
  with_server(() => {
    answers = simulate(only: [], () => tasks.map_index(3, i => send("client-{i}", "GRANT 1\n")))
    expect answers.sorted() == ["OK grant=1\n", "OK grant=2\n", "OK grant=3\n"]
  })
}

// ## Refusals

// All that a caller can see of a server with four lanes, without changing it.
fn everything() -> Text {
  seen =
    send("auditor", "STATUS 1\nSTATUS 2\nSTATUS 3\nSTATUS 4\nTOTALS\nCROWD\nCAPACITY\nWATCH 1\n")
  expect seen.lines().count(line => line.starts_with("OK ")) == 8
  seen
}

// The lines that lead up to a refusal, and the one that gets it. A new refusal needs a row.
table cause_of(reason: Refusal) -> (Text, Text) {
  :unknown_command => ("", "OPEN 1")
  :bad_arguments   => ("", "WALK 1 in count=5 bag hat")
  :no_such_lane    => ("", "GRANT 5")
  :no_such_event   => ("", "WATCH 99")
  :no_entry        => ("MODE 1 out\n", "GRANT 1")
  :out_of_service  => ("FAULT 1 beam3\n", "GRANT 1")
  :evacuating      => ("EVACUATE\n", "GRANT 1")
  :too_many_grants => ("GRANT 1\n".repeat(999), "GRANT 1")
  :venue_full      => ("CAPACITY 1\n", "GRANT 2")
  :queue_full      => ("WALK 1 in count=9990\n", "WALK 1 in count=10")
  :crowd_full      => ("ARRIVE 2\n", "ARRIVE 99999")
  :real_clock      => ("", "STEP 60000")
}

test "each kind of refusal leaves everything as it was" {
  reason = each(Refusal.all.filter(reason => reason is not :real_clock))
  (lead_up, line) = cause_of(reason)
  with_manual_clock(() => {
    expect not send("a", "GRANT 1\nWALK 1 in\nSTEP 1000\n{lead_up}").contains("ERR")
    before = everything()
    expect send("b", "{line}\n") == "ERR {reason.name} {reason.explanation}\n"
    expect everything() == before
  })
}

test "a STEP that's refused doesn't move the real clock" {
  with_server(() => {
    expect send("a", "GRANT 1\n{cause_of(:real_clock).1}\n").contains("\nERR real_clock ")
    expect send("a", "STATUS 1\n").words().has("grants=1")
  })
}

test "a WATCH that's refused neither starts a watch nor ends one" {
  with_manual_clock(() => {
    refused = "ERR no_such_event there's no event with that number\n"
    expect send("a", "WATCH 2\nREPAIR 1\n") == "{refused}OK\n"
    expect send("a", "WATCH\nWATCH 0\nREPAIR 2\n")
      == "OK next=2\n{refused}EVENT 2 time=0 lane=2 repaired\nOK\n"
  })
}

test "a command may fill a line, and one byte more stops it and all that follow" {
  with_manual_clock(() => {
    ending = each("\n", "\r\n")
    expect send("a", "{"GRANT 1".pad_end(1024)}{ending}") == "OK grant=1\n"
    before = everything()
    reply = write_bytes("a", "{"GRANT 1".pad_end(1025)}{ending}GRANT 2\n", 1s)
    expect reply.bytes() == "ERR too_long a line may have 1024 bytes\n" and reply.is_closed()
    expect everything() == before
  })
}

// It might have been GRANT 12.
test "a line that's cut off isn't carried out" {
  with_manual_clock(() => {
    before = everything()
    expect send("a", "GRANT 1") == ""
    if each(true, false) { close("a") }
    wait(2m)
    expect everything() == before
  })
}

test "callers who race for a lane's last grant get one between them" {
  with_manual_clock(() => {
    _ = send("a", "GRANT 1\n".repeat(999))
    answers = simulate(only: [], () => tasks.map_index(3, i => send("client-{i}", "GRANT 1\n")))
    expect answers.count(answer => answer == "OK grant=1000\n") == 1
    expect answers.count(answer => answer.starts_with("ERR too_many_grants ")) == 2
    expect send("a", "TOTALS\n").words().has("granted=1000")
  })
}

test "callers who race for the last places in the crowd get just those between them" {
  with_manual_clock(() => {
    expect send("a", "ARRIVE 99998\n") == "OK\n"
    answers = simulate(only: [], () => tasks.map_index(3, i => send("client-{i}", "ARRIVE 2\n")))
    expect answers.count(answer => answer == "OK\n") == 1
    expect answers.count(answer => answer.starts_with("ERR crowd_full ")) == 2
    expect send("a", "CROWD\n").starts_with("OK expected=100000 ")
  })
}

test "callers and a reader who race for the venue's last place get one between them" {
  with_manual_clock(() => {
    _ = send("a", "CAPACITY 1\nARRIVE 1\nSTEP 1000\n")
    lines = ["GRANT 2\n", "GRANT 3\n", "STEP 20\n"]
    answers = simulate(only: [], () => tasks.map_index(3, i => send("client-{i}", lines[i])))
    seen = send("a", "WATCH 1\n")
    expect seen.count(" granted ") == 1
    for i in 0..2 {
      has_won = seen.contains(" lane={i + 2} granted ")
      expect answers[i].starts_with(if has_won { "OK grant=1\n" } else { "ERR venue_full " })
    }
  })
}

// ## Watching

test "a watcher is sent what others cause, however long it has been silent" {
  with_manual_clock(() => {
    expect send("watcher", "WATCH\n") == "OK next=1\n"
    wait(2h)
    expect send("a", "MODE 3 both\n") == "OK\n"
    expect send("watcher", "") == "EVENT 1 time=0 lane=3 mode to=both\n"
    expect send("watcher", "EVACUATE\n") == "EVENT 2 time=0 lane=all evacuation\nOK\n"
  })
}

// The others' steps can come between any two of a caller's lines. So the tailgater is one of a
// pair, who can't be parted, and two steps are too short for a grant to lapse.
test "watchers get each event once and in order, while several callers grant, walk and step" {
  with_manual_clock(() => {
    for watcher in ["first", "second"] { expect send(watcher, "WATCH\n") == "OK next=1\n" }
    _ = simulate(only: [], () => tasks.map_index(3, i => {
      send("client-{i}", "GRANT {i + 1}\nWALK {i + 1} in pair\nSTEP 4000\n")
    }))

    seen = send("first", "")
    expect send("second", "") == seen and send("late", "WATCH 1\n") == "{seen}OK next=1\n"
    for lane in 1..=3 {
      for event in ["granted grant=1", "opened", "admitted grant=1", "tailgater", "closed"] {
        expect seen.count(" lane={lane} {event}") == 1
      }
    }

    expect send("a", "TOTALS\n").starts_with("OK inside=6 admitted=3 tailgaters=3 ")
  })
}

test "each ticket is scanned once, while several callers send parties and step" {
  with_manual_clock(() => {
    _ = simulate(only: [], () => tasks.map_index(3, i => {
      send("client-{i}", "ARRIVE 2 over=400\nSTEP 1200\nARRIVE 1 invalid\n")
    }))

    expect send("a", "STEP 6000\nCROWD\n")
      .contains(" expected=0 waiting=0 at_lanes=0 entered=6 gone=3 ")
    seen = send("a", "WATCH 1\n")
    expect (seen.count(" granted "), seen.count(" rejected\n")) == (6, 3)
  })
}

test "a silent watcher is sent events that happen in the same tick" {
  with_manual_clock(() => {
    _ = send("watcher", "EVACUATE\nWATCH\n")
    expect send("a", "STEP 400\n") == "OK time=400\n"
    expect send("watcher", "")
      == List.filled_by(4, i => "EVENT {i + 2} time=400 lane={i + 1} opened\n").join("")
  })
}

test "a watcher can start from an earlier event, but not from a later one" {
  with_manual_clock(() => {
    _ = send("a", "EVACUATE\nSTEP 1000\n")
    expect send("b", "WATCH {each(0, 7)}\n").starts_with("ERR no_such_event ")
    expect send("b", "WATCH 4\n")
      == "EVENT 4 time=400 lane=3 opened\nEVENT 5 time=400 lane=4 opened\nOK next=4\n"
  })
}

test "a long history arrives whole and in order" {
  with_manual_clock(() => {
    _ = send("a", "MODE 1 in\n".repeat(1001))
    expected = List.filled_by(1001, i => "EVENT {i + 1} time=0 lane=1 mode to=in\n").join("")
    expect send("b", "WATCH 1\n") == "{expected}OK next=1\n"
  })
}

test "a watcher that stops reading holds up nobody" {
  with_manual_clock(() => {
    expect send("stalled", "WATCH\n") == "OK next=1\n"
    expect send("a", "MODE 1 in\n".repeat(4000)) == "OK\n".repeat(4000)
    expect send("a", "EVACUATE\nSTEP 400\nSTATUS 1\n").words().has("panels=open")
  })
}

test "a watcher's STEP waits while it reads nothing, but stops for good after a minute of that" {
  with_manual_clock(() => {
    expect send("a", "MODE 1 out\nWALK 1 out count=3000 pace=run\n") == "OK\nOK\n"
    _ = write_bytes("watcher", "WATCH\nSTEP 3600000\n", 0s)
    (silence, is_cut_off) = each((50s, false), (70s, true))
    wait(silence)
    stalled_at = time_ms()
    expect stalled_at < 3_600_000

    reply = write_bytes("watcher", "", 10s)
    expect reply.is_closed() == is_cut_off
    expect time_ms() == if is_cut_off { stalled_at } else { 3_600_000 }
  })
}

// ## A whole session

test "the example in README.md" {
  with_manual_clock(() => {
    requests = """
      WATCH
      GRANT 1
      WALK 1 in turn=120
      WALK 1 in bag
      WALK 1 in tailgate
      STEP 10000
      STATUS 1
      TOTALS
      """
    expected = """
      OK next=1
      EVENT 1 time=0 lane=1 granted grant=1
      OK grant=1
      OK
      OK
      OK
      EVENT 2 time=400 lane=1 opened
      EVENT 3 time=2400 lane=1 turned_back to=outside
      EVENT 4 time=4800 lane=1 admitted grant=1 inside=1
      EVENT 5 time=5300 lane=1 luggage
      EVENT 6 time=5900 lane=1 tailgater inside=2
      EVENT 7 time=6280 lane=1 closed
      OK time=10000
      OK mode=in panels=closed grants=0 walkers=0 beams=.................... faults=none
      OK inside=2 admitted=1 tailgaters=1 exited=0 wrong_way=0 turned_back=1 granted=1 unused=0 luggage=1 evacuating=false time=10000
      """
    expect send("a", "{requests}\n") == "{expected}\n"
  })
}

test "the rehearsal in README.md" {
  (lanes, ending) = each(
    ("4", "longest_line=516 wait_mean=138476 wait_95=324460 wait_max=347240"),
    ("6", "longest_line=1 wait_mean=0 wait_95=0 wait_max=760"),
  )
  scenarios.run(main, settings: ["--port", "8090", "--clock", "manual", "--lanes", lanes], () => {
    expect send("a", "ARRIVE 2000 over=900000 scan=2000\nSTEP 300000\n") == "OK\nOK time=300000\n"
    expect send("a", "FAULT 1 motor\nSTEP 1500000\n") == "OK\nOK time=1800000\n"
    expect send("a", "CROWD\n")
      == "OK expected=0 waiting=0 at_lanes=0 entered=2000 gone=0 {ending}\n"
  })
}
