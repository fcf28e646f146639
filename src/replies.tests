// These tests drive a venue through the protocol's lines, with no network or clock.
import ./test_venue { TestVenue }

// How far the first walker in lane 1 has got, in centimeters.
fn TestVenue.front(self) -> Int { @state.lane(1).crowd.walkers[0].front }

test "bad arguments are refused" {
  var venue = TestVenue(2)
  expect venue.send(each("STATUS 0", "STATUS 3", "MODE 3 in")) == "ERR no_such_lane"
  for line in [
    "STATUS",
    "STATUS -1",
    "STATUS 99999999999999999999",
    "MODE 1",
    "EVACUATE 1",
    "WALK 1",
    "WALK 1 up",
    "WALK 1 in count=0",
    "WALK 1 in count=10001",
    "WALK 1 in count=1 count=2",
    "WALK 1 in pace",
    "WALK 1 in hat",
    "WALK 1 in turn=0",
    "WALK 1 in turn=201",
    "WALK 1 in stop=100",
    "WALK 1 in stop=100,0",
    "WALK 1 in bag=19",
    "WALK 1 in tailgate=81",
    "WALK 1 in pair=2",
    "FAULT 1 beam",
    "FAULT 1 beam20",
    "FAULT 1 lamp",
    "STEP 0",
    "STEP 30",
    "STEP 3600020",
  ] {
    expect venue.send(line) == "ERR bad_arguments"
  }
}

expect protocol.parse("STEP 3600000") == :step(180_000)

// ## Grants

test "a grant opens its own lane, and is reported if nobody comes in ten seconds" {
  var venue = TestVenue(2)
  expect venue.play("GRANT 1; STEP 5000; GRANT 1; STEP 4980")
    == "granted grant=1, opened, granted grant=2"
  expect venue.status("panels", 2) == "closed"
  expect venue.play("STEP 20") == "unused grant=1"
  expect venue.play("STEP 4980") == ""
  expect venue.play("STEP 400") == "unused grant=2, closed"
}

test "a lane that isn't set for entry takes no grant, and lets those that it has lapse" {
  var venue = TestVenue(1)
  expect venue.send("GRANT 1; MODE 1 {each("out", "closed")}; GRANT 1") == "ERR no_entry"
  expect venue.play("STEP 10000") == "unused grant=1"
}

test "a lane holds a thousand grants" {
  var venue = TestVenue(1)
  for number in 1..=1000 { expect venue.send("GRANT 1") == "OK grant={number}" }
  expect venue.send("GRANT 1") == "ERR too_many_grants"
}

// ## Walking

test "someone with no grant waits at the panels, and gives up after ten seconds" {
  var venue = TestVenue(1)
  venue.run("WALK 1 in; STEP 10000")
  expect venue.send("STATUS 1")
    == "OK mode=in panels=closed grants=0 walkers=1 beams=....####............ faults=none"
  venue.run("STEP 2000")
  expect venue.status("walkers") == "0"
}

test "someone gives up when they've stood at the panels for just ten seconds" {
  var venue = TestVenue(1)
  venue.run("WALK 1 in; STEP 840")
  for (step, front) in [(20, 84), (10_000, 84), (20, 82)] {
    venue.run("STEP {step}")
    expect venue.front() == front
  }
}

test "each pace has its speed" {
  var venue = TestVenue(1)
  (option, cm_per_second) =
    each(("pace=slow", 50), ("", 100), ("pace=normal", 100), ("pace=brisk", 150), ("pace=run", 300))
  venue.run("WALK 1 in {option}; STEP 20; STEP 200")  // They step in during the first tick.
  expect venue.front() == cm_per_second / 5
}

test "a lane opens for someone who is leaving only if it's set for that" {
  var venue = TestVenue(1)
  (mode, phase) = each(("out", "open"), ("both", "open"), ("in", "closed"), ("closed", "closed"))
  venue.run("MODE 1 {mode}; WALK 1 out; STEP 1000")
  expect venue.status("panels") == phase
}

test "the panels close on someone with no grant as soon as the beams beside them are clear" {
  var venue = TestVenue(1)
  venue.run("GRANT 1; WALK 1 in count=2 pace=slow; STEP 3120")
  expect venue.status("beams") == "...####....####....." and venue.status("panels") == "open"
  venue.run("STEP 20")
  expect venue.status("beams") == "...####.....####...." and venue.status("panels") == "closing"
}

test "a lane's queue holds ten thousand" {
  var venue = TestVenue(1)
  expect venue.send("WALK 1 in count=10000; WALK 1 out") == "ERR queue_full"
  expect venue.status("walkers") == "10000"
}

// ## Passages

test "one grant admits one person, at any pace, and the next is turned away" {
  var venue = TestVenue(1)
  pace = each("slow", "normal", "brisk", "run")
  venue.run("GRANT 1; WALK 1 in count=2 pace={pace}; STEP 30000")
  expect venue.send("TOTALS").starts_with(
    "OK inside=1 admitted=1 tailgaters=0 exited=0 wrong_way=0 turned_back=1 granted=1 unused=0 "
  )
}

test "a grant lets in someone who is already waiting" {
  var venue = TestVenue(1)
  expect venue.play("WALK 1 in; STEP 5000; GRANT 1; STEP 5000")
    == "granted grant=1, opened, admitted grant=1 inside=1, closed"
}

test "grants don't lapse while a queue is moving through the lane" {
  var venue = TestVenue(1)
  venue.run("{"GRANT 1; ".repeat(50)}WALK 1 in count=50; STEP 60000")
  expect venue.totals().admitted == 50 and venue.totals().unused == 0
}

test "people take turns in a two-way lane, and one who leaves doesn't use a grant" {
  var venue = TestVenue(1)
  venue.run("MODE 1 both; GRANT 1; GRANT 1")
  expect venue.play("WALK 1 in; WALK 1 out; WALK 1 in; STEP 10000")
    == "opened, admitted grant=1 inside=1, exited inside=0, admitted grant=2 inside=1, closed"
}

test "someone who leaves an empty venue doesn't hide a later arrival" {
  var venue = TestVenue(1)
  venue.run("MODE 1 both; GRANT 1")
  expect venue.play("WALK 1 out; WALK 1 in; STEP 10000")
    == "opened, exited inside=0, admitted grant=1 inside=1, closed"
}

test "someone who has been let through is admitted, whatever is ordered after that" {
  var venue = TestVenue(1)
  venue.run("GRANT 1; WALK 1 in; STEP 1000; {each("MODE 1 closed", "EVACUATE")}; STEP 20000")
  expect venue.totals().admitted == 1 and venue.totals().unused == 0
}

// ## Stopping and turning back

test "a stop lasts for just its time" {
  var venue = TestVenue(1)
  venue.run("WALK 1 in stop=40,1000")
  for (step, front) in [(400, 38), (20, 40), (1000, 40), (20, 42)] {
    venue.run("STEP {step}")
    expect venue.front() == front
  }
}

test "someone who backs out leaves the grant for another try, however far they got" {
  var venue = TestVenue(1)
  expect venue.play("GRANT 1; WALK 1 in turn={each(40, 85, 100, 160, 200)}; STEP 5000")
    == "granted grant=1, opened, turned_back to=outside"
  expect venue.play("WALK 1 in; STEP 5000") == "admitted grant=1 inside=1, closed"
}

test "the next person gives way to someone who backs out, and the panels reopen for that" {
  var venue = TestVenue(1)
  venue.run("GRANT 1; WALK 1 in stop=200,2000 turn=200; WALK 1 in")
  expect venue.play("STEP 4000") == "opened, closed"
  expect venue.play("STEP 10000")
    == "turned_back to=outside, opened, turned_back to=outside, admitted grant=1 inside=1, closed"
}

test "someone who stands between the panels keeps them open, and keeps the grant" {
  var venue = TestVenue(1)
  venue.run("GRANT 1; WALK 1 in stop=120,60000; STEP 2000; MODE 1 closed")
  expect venue.play("WALK 1 in; STEP 59000") == ""
  expect venue.play("STEP 15000") == "closed, admitted grant=1 inside=1, turned_back to=outside"
}

test "someone who dawdles short of the first beam doesn't keep a grant alive" {
  var venue = TestVenue(1)
  expect venue.play("GRANT 1; WALK 1 in stop=1,11000; STEP 30000")
    == "granted grant=1, opened, unused grant=1, closed, turned_back to=outside"
}

test "someone who starts to leave and turns back is still inside" {
  var venue = TestVenue(1)
  venue.run("MODE 1 both; GRANT 1; WALK 1 in; STEP 5000")
  expect venue.play("WALK 1 out turn=150; STEP 5000") == "opened, turned_back to=inside, closed"
  expect venue.totals().inside == 1
}

// ## Tailgaters and luggage

test "a tailgater who is too close to shut out is reported, and counted as inside" {
  var venue = TestVenue(1)
  expect venue.play("GRANT 1; WALK 1 in; WALK 1 in tailgate; STEP 5000")
    == "granted grant=1, opened, admitted grant=1 inside=1, tailgater inside=2, closed"
}

test "closing panels reverse for a tailgater who pushes in between them" {
  var venue = TestVenue(1)
  venue.run("GRANT 1")
  expect venue.play("WALK 1 in; WALK 1 in tailgate=40; STEP 5000")
    == "opened, reversed, opened, admitted grant=1 inside=1, tailgater inside=2, closed"
}

test "a tailgater who leaves more room is shut out" {
  var venue = TestVenue(1)
  expect venue.play("GRANT 1; WALK 1 in; WALK 1 in tailgate=60; STEP 15000")
    == "granted grant=1, opened, closed, admitted grant=1 inside=1, turned_back to=outside"
}

test "a tailgater doesn't take a grant that's issued after they slip through" {
  var venue = TestVenue(1)
  venue.run("GRANT 1; WALK 1 in; WALK 1 in tailgate; STEP 1600; GRANT 1")
  expect venue.play("WALK 1 in; STEP 5000")
    == "admitted grant=1 inside=1, tailgater inside=2, admitted grant=2 inside=3, closed"
}

test "two people who are pressed together need two grants" {
  var venue = TestVenue(1)
  expect venue.play("GRANT 1; WALK 1 in pair; STEP 5000")
    .ends_with("opened, admitted grant=1 inside=1, tailgater inside=2, closed")
  expect venue.play("GRANT 1; GRANT 1; WALK 1 in pair; STEP 5000")
    .ends_with("opened, admitted grant=2 inside=3, admitted grant=3 inside=4, closed")
}

test "trailing luggage uses no grant" {
  var venue = TestVenue(1)
  venue.run("GRANT 1; GRANT 1")
  expect venue.play("WALK 1 in {each("bag", "bag=20", "bag=80")}; STEP 15000")
    == "opened, admitted grant=1 inside=1, luggage, unused grant=2, closed"
}

test "the panels stay open for luggage at a distance at which they'd shut a person out" {
  var venue = TestVenue(1)
  venue.run("GRANT 1; WALK 1 in bag={each(60, 80)}; STEP 400")
  while venue.totals().luggage == 0 {
    expect venue.status("panels") == "open"
    venue.run_ticks(1)
  }
}

test "an open entry lane shuts on someone who walks out, and reports one who outruns it" {
  var venue = TestVenue(1)
  venue.run("GRANT 1; STEP 400")
  expect venue.play("WALK 1 out tailgate; STEP 13000") == "closed, turned_back to=inside, opened"
  expect venue.play("WALK 1 out tailgate pace=run; STEP 2000")
    == "reversed, opened, wrong_way inside=0"
  expect venue.status("grants") == "1"
}

// ## Faults

test "a lane with a fault lets nobody through until it's repaired" {
  var venue = TestVenue(1)
  part = each("motor", "beam0", "beam9", "beam19")
  expect venue.send("MODE 1 both; FAULT 1 {part}; GRANT 1") == "ERR out_of_service"
  expect venue.status("faults") == part
  expect venue.play("WALK 1 out; STEP 15000") == "turned_back to=inside"
  expect venue.play("REPAIR 1; WALK 1 out; STEP 5000")
    == "repaired, opened, exited inside=0, closed"
}

test "faults add up, and one repair mends them all" {
  var venue = TestVenue(2)
  venue.run("FAULT 1 beam12; FAULT 1 motor; FAULT 1 beam3; FAULT 1 beam3; FAULT 2 beam0")
  expect venue.status("faults") == "motor,beam3,beam12"
  venue.run("REPAIR 1")
  expect (venue.status("faults"), venue.status("faults", 2)) == ("none", "beam0")
}

test "open panels stay open while a beam beside them has failed" {
  var venue = TestVenue(1)
  beam = each(0..20)
  venue.run("GRANT 1; STEP 400; FAULT 1 beam{beam}; STEP 20000")
  expect venue.status("panels") == if 8 <= beam <= 11 { "open" } else { "closed" }
}

test "a failed motor leaves the panels where they are, and whoever walks in is reported" {
  var venue = TestVenue(1)
  venue.run("GRANT 1; STEP 300; FAULT 1 motor")
  expect venue.play("WALK 1 in tailgate; STEP 15000") == "tailgater inside=1, unused grant=1"
  expect venue.status("panels") == "ajar"
}

test "people and luggage are still counted out past any one failed beam" {
  var venue = TestVenue(1)
  venue.run("FAULT 1 beam{each(0..20)}; EVACUATE")
  walk = "WALK 1 out count=2 tailgate pace={each("normal", "run")}"
  venue.run("{walk}; {walk} bag=20; {walk} pair; STEP 12000")
  expect (venue.totals().exited, venue.totals().luggage, venue.totals().turned_back) == (8, 2, 0)
}

test "a case that's pulled past two failed beams doesn't use the next person's grant" {
  var venue = TestVenue(1)
  venue.run("GRANT 1; GRANT 1; WALK 1 in bag=80; STEP 1000; FAULT 1 beam0; FAULT 1 beam1")
  expect venue.play("STEP 700; REPAIR 1; STEP 8000")
    == "repaired, admitted grant=1 inside=1, luggage"
}

test "someone who backs out with a case past two failed beams keeps their grant" {
  var venue = TestVenue(1)
  venue.run("GRANT 1; WALK 1 in bag=20 turn=200; STEP 1000")
  venue.run("FAULT 1 beam12; FAULT 1 beam13; STEP 5000")
  expect venue.send("TOTALS")
    .starts_with("OK inside=0 admitted=0 tailgaters=0 exited=0 wrong_way=0 turned_back=1 ")
  expect venue.status("grants") == "1"
}

test "people who are close together are counted out past two failed beams in a row" {
  var venue = TestVenue(1)
  beam = each(0..19)
  venue.run("FAULT 1 beam{beam}; FAULT 1 beam{beam + 1}; EVACUATE")
  expect venue.play("WALK 1 out count=3 tailgate; STEP 8000")
    == "opened, exited inside=0, exited inside=0, exited inside=0"
}

test "someone who waits for two beams beside the panels to be repaired isn't then accused" {
  var venue = TestVenue(1)
  venue.run("MODE 1 both; GRANT 1; FAULT 1 beam8; FAULT 1 beam9; WALK 1 in; STEP 2000")
  expect venue.play("REPAIR 1; STEP 5000") == "repaired, opened, admitted grant=1 inside=1, closed"
  venue.run("FAULT 1 beam11; FAULT 1 beam10; WALK 1 out; STEP 2000")
  expect venue.play("REPAIR 1; STEP 5000") == "repaired, opened, exited inside=0, closed"
}

// These beams hide the gap between a case and the foot behind it, so the two look like a person.
const misread_case = "GRANT 1; WALK 1 in bag=51; WALK 1 in turn=20; STEP 1000; "
  + "FAULT 1 beam2; FAULT 1 beam3; FAULT 1 beam4"

test "a lane isn't jammed for good when failed beams make it shut out someone's luggage" {
  var venue = TestVenue(1)
  venue.run("{misread_case}; STEP 2000")
  expect venue.status("panels") == "closed" and venue.status("beams") == "......##......####.."
  expect venue.play("REPAIR 1; STEP 11000").contains("admitted grant=1 inside=1")
  expect venue.status("walkers") == "0"
}

test "someone who is shut in by a fault waits for the repair, however long that takes" {
  var venue = TestVenue(1)
  venue.run("GRANT 1; WALK 1 in stop=200,2000 turn=200; WALK 1 in; STEP 4000; FAULT 1 motor")
  expect venue.play("STEP 60000") == "turned_back to=outside"  // The one behind gives way.
  expect venue.play("REPAIR 1; STEP 10000")
    == "repaired, opened, turned_back to=outside, admitted grant=1 inside=1, closed"
}

test "a steward comes ten seconds after the repair, and not before it" {
  var venue = TestVenue(1)
  venue.run("{misread_case}; STEP 60000")
  venue.run("REPAIR 1; STEP 9980")
  expect venue.status("walkers") == "1"
  venue.run("STEP 20")
  expect venue.status("walkers") == "0" and venue.totals().inside == 1
}

// ## Evacuation

test "in an evacuation people are counted out through any lane" {
  var venue = TestVenue(2)
  venue.run("MODE 2 closed; GRANT 1; GRANT 1; WALK 1 in count=2; STEP 5000")
  expect venue.play("EVACUATE; WALK 1 out pace=run; WALK 2 out; STEP 5000")
    == "evacuation, opened, opened, exited inside=1, exited inside=0"
}

test "no entry is granted during an evacuation" {
  var venue = TestVenue(1)
  expect venue.send("EVACUATE; GRANT 1") == "ERR evacuating"
  expect venue.send("ALLCLEAR; GRANT 1") == "OK grant=1"
}

test "an evacuation opens every lane until the all-clear, whatever its faults or mode" {
  var venue = TestVenue(4)
  venue.run("MODE 2 out; MODE 3 both; MODE 4 closed")
  venue.run("FAULT 2 beam9; FAULT 4 motor")
  for (lines, phase) in [
    ("EVACUATE; STEP 380", "opening"),
    ("EVACUATE; STEP 20", "open"),
    ("MODE 1 closed; FAULT 1 motor; REPAIR 2; STEP 60000", "open"),
    ("REPAIR 1; REPAIR 4; ALLCLEAR; STEP 380", "closing"),
    ("STEP 20", "closed"),
  ] {
    expect venue.send(lines) == "OK"
    for lane in 1..=4 { expect venue.status("panels", lane) == phase }
  }

  expect venue.status("mode", 2) == "out"
}

test "panels with a failed motor stay open after the all-clear, until they're repaired" {
  var venue = TestVenue(1)
  venue.run("FAULT 1 motor; EVACUATE; STEP 400; ALLCLEAR; STEP 5000")
  expect venue.shows("STATUS 1", "panels=open faults=motor")
  expect venue.play("REPAIR 1; STEP 400") == "repaired, closed"
  expect venue.times_of("closed") == "time=5800 lane=1"
}

test "a queue outside doesn't hold up those who are being evacuated" {
  var venue = TestVenue(1)
  venue.run("WALK 1 in count=500; STEP 2000")
  expect venue.play("EVACUATE; WALK 1 out; STEP 4000")
    == "evacuation, opened, turned_back to=outside, exited inside=0"
}

test "those who were to enter leave the queue, even from behind people who are leaving" {
  var venue = TestVenue(1)
  venue.run("WALK 1 out count=3; WALK 1 in count=9997; EVACUATE; STEP 20")
  expect venue.send("WALK 1 out count=500") == "OK"
  expect venue.status("walkers") == "503"
}

test "nobody walks in during an evacuation, even if a grant is pending" {
  var venue = TestVenue(1)
  expect venue.play("GRANT 1; EVACUATE; WALK 1 in {each("", "tailgate")}; STEP 15000")
    == "granted grant=1, evacuation, opened, unused grant=1"
}

test "a tailgater backs out in an evacuation, unless they've reached the panels" {
  var venue = TestVenue(1)
  (ms, fields) = each((1460, "tailgaters=0 turned_back=1"), (1480, "tailgaters=1 turned_back=0"))
  venue.run("GRANT 1; WALK 1 in; WALK 1 in tailgate; STEP {ms}")
  expect venue.shows("EVACUATE; STEP 5000; TOTALS", "admitted=1 {fields}")
}

test "tailgaters outside don't hold up those who are being evacuated" {
  var venue = TestVenue(1)
  venue.run("WALK 1 in tailgate count=50; EVACUATE; WALK 1 out count=5; STEP 30000")
  expect venue.times_of("exited")
    == [2380, 3240, 4100, 4960, 5820].map(ms => "time={ms} lane=1").join(", ")
  expect venue.shows("TOTALS", "tailgaters=0 exited=5 wrong_way=0 turned_back=0")
}

test "an evacuation ends the stop of someone who is standing in the way out" {
  var venue = TestVenue(1)
  venue.run("ARRIVE 1 stop=100,600000; STEP 3000; EVACUATE; WALK 1 out count=5; STEP 30000")
  expect venue.times_of("admitted") == "time=4360 lane=1"
  expect venue.shows("TOTALS", "inside=0 admitted=1 tailgaters=0 exited=5")
  expect venue.shows("CROWD", "entered=1")
}

test "a stop that an evacuation cancels isn't made after the all-clear, but a turn still is" {
  var venue = TestVenue(1)
  (turn, fields) = each(("", "admitted=1 turned_back=0"), ("turn=180", "admitted=0 turned_back=1"))
  venue.run("GRANT 1; WALK 1 in stop={each(90, 150)},600000 {turn}; STEP 1000")
  expect venue.shows("EVACUATE; STEP 20; ALLCLEAR; STEP 5000; TOTALS", fields)
}

test "someone who is leaving keeps their stop in an evacuation" {
  var venue = TestVenue(1)
  venue.run("EVACUATE; WALK 1 out stop=100,5000; STEP 10000")
  expect venue.times_of("exited") == "time=7380 lane=1"
}

// ## Ticket holders

const no_waits = "wait_mean=0 wait_95=0 wait_max=0"

test "a bad ARRIVE or CROWD is refused, and sends nobody" {
  var venue = TestVenue(1)
  for line in [
    "ARRIVE",
    "ARRIVE 0",
    "ARRIVE 100001",
    "ARRIVE 1 tailgate",
    "ARRIVE 1 count=2",
    "ARRIVE 1 scan=0",
    "ARRIVE 1 scan=3600020",
    "ARRIVE 1 over=0",
    "ARRIVE 1 over=30",
    "ARRIVE 1 over=20 over=20",
    "ARRIVE 1 invalid=1",
    "ARRIVE 1 bag=81",
    "WALK 1 in invalid",
    "CROWD 1",
  ] {
    expect venue.send(line) == "ERR bad_arguments"
  }

  expect venue.send("CROWD")
    == "OK expected=0 waiting=0 at_lanes=0 entered=0 gone=0 longest_line=0 {no_waits}"
}

test "each of a party arrives in the first tick after their share of its time" {
  var venue = TestVenue(1)
  expect venue.shows("MODE 1 closed; STEP 500; ARRIVE 4 over=120; CROWD", "expected=4 waiting=0")
  for arrived in [1, 2, 2, 3, 4, 4] {
    expect venue.shows(
      "STEP 20; CROWD",
      "expected={4 - arrived} waiting={arrived} longest_line={arrived}",
    )
  }
}

test "there's room for 100,000 ticket holders, even in an evacuation" {
  var venue = TestVenue(1)
  expect venue.send("EVACUATE; ARRIVE 2; STEP 20; ARRIVE 99999") == "ERR crowd_full"
  expect venue.send("ARRIVE 99998; ARRIVE 1") == "ERR crowd_full"
  expect venue.shows("CROWD", "expected=99998 waiting=2")
}

test "people who arrive far enough apart don't wait" {
  var venue = TestVenue(1)
  expect venue.shows("ARRIVE 3 over=10000; STEP 3320; CROWD", "expected=2")
  expect venue.shows("STEP 20; CROWD", "expected=1")
  expect venue.send("STEP 20000; CROWD")
    == "OK expected=0 waiting=0 at_lanes=0 entered=3 gone=0 longest_line=0 {no_waits}"
  expect venue.times_of("granted") == "time=1020 lane=1, time=4340 lane=1, time=7680 lane=1"
  expect venue.times_of("admitted").starts_with("time=3400 ")
}

test "the line takes the free readers, lowest lane first" {
  var venue = TestVenue(2)
  expect venue.shows("ARRIVE 5 scan=3000; STEP 1000; CROWD", "waiting=3 at_lanes=2")
  expect venue.shows("STATUS 1", "grants=0 walkers=0")
  venue.run("STEP 20000")
  expect venue.times_of("granted")
    == "time=3020 lane=1, time=3020 lane=2, time=6040 lane=1, time=6040 lane=2, time=9060 lane=1"
  expect venue.send("CROWD")
    .ends_with("entered=5 gone=0 longest_line=3 wait_mean=2416 wait_95=6040 wait_max=6040")
}

test "someone whose lane breaks as they scan starts again at another" {
  var venue = TestVenue(2)
  venue.run("ARRIVE 1 scan=3000; STEP 1000; FAULT 1 motor; STEP 10000")
  expect venue.times_of("granted") == "time=4020 lane=2"
  expect venue.send("CROWD")
    .ends_with("entered=1 gone=0 longest_line=0 wait_mean=1000 wait_95=1000 wait_max=1000")
}

test "a scan is broken off, even in its last tick, if the lane would refuse a grant or a walker" {
  var venue = TestVenue(1)
  order: Text = each(
    "FAULT 1 beam0",
    "MODE 1 out",
    "EVACUATE",
    "WALK 1 out count=10000",
    "{"GRANT 1; ".repeat(999)}GRANT 1",
  )
  venue.run("ARRIVE 1 {each("", "invalid")}; STEP 1000; {order}")
  expect venue.play("STEP 20") == ""
  expect venue.shows("CROWD", "waiting=1 at_lanes=0 gone=0")
}

test "a scan finishes if the lane has just room, or was repaired before the tick" {
  var venue = TestVenue(1)
  order: Text =
    each("FAULT 1 motor; REPAIR 1", "WALK 1 out count=9999", "{"GRANT 1; ".repeat(998)}GRANT 1")
  venue.run("ARRIVE 1; STEP 1000; {order}")
  expect venue.play("STEP 20") == "granted grant={venue.status("grants")}"
}

test "a bad ticket is rejected, and frees the reader in the same tick" {
  var venue = TestVenue(1)
  expect venue.play("ARRIVE 2 invalid; STEP 5000") == "rejected, rejected"
  expect venue.times_of("rejected") == "time=1020 lane=1, time=2020 lane=1"
  expect venue.shows("CROWD", "waiting=0 at_lanes=0 gone=2 longest_line=1")
}

test "a ticket holder has entered only once their case has" {
  var venue = TestVenue(1)
  expect venue.shows("ARRIVE 1 bag=80; STEP 4420; TOTALS", "admitted=1")
  expect venue.shows("CROWD", "at_lanes=1 entered=0")
  expect venue.shows("STEP 20; CROWD", "at_lanes=0 entered=1")
}

test "a ticket holder's companion is a tailgater" {
  var venue = TestVenue(1)
  expect venue.shows("ARRIVE 1 pair; STEP 10000; TOTALS", "inside=2 admitted=1 tailgaters=1")
  expect venue.shows("CROWD", "entered=1")
}

test "those with a bad ticket or a change of mind go home" {
  var venue = TestVenue(1)
  venue.run("ARRIVE 1 invalid; ARRIVE 1 turn=120; STEP 30000")
  expect venue.events_from(1)
    .starts_with("EVENT 1 time=1020 lane=1 rejected\nEVENT 2 time=2020 lane=1 granted grant=1\n")
  expect venue.shows("TOTALS", "inside=0 turned_back=1 granted=1 unused=1")
  expect venue.shows("CROWD", "entered=0 gone=2 longest_line=1 {no_waits}")
}

test "an evacuation sends ticket holders back to the line until the all-clear" {
  var venue = TestVenue(1)
  expect venue.shows("ARRIVE 2; STEP 1200; EVACUATE; STEP 20000; CROWD", "waiting=2 at_lanes=0")
  expect venue.shows("ALLCLEAR; STEP 20000; TOTALS", "admitted=2 granted=3 unused=1")
  expect venue.times_of("granted") == "time=1020 lane=1, time=22220 lane=1, time=23240 lane=1"
  expect venue.send("CROWD")
    .ends_with("entered=2 gone=0 longest_line=2 wait_mean=21710 wait_95=22220 wait_max=22220")
}

test "one whom an evacuation takes out of a lane's queue is back in the line in that tick" {
  var venue = TestVenue(1)
  expect venue.shows("ARRIVE 1; STEP 1020; EVACUATE; STEP 20; CROWD", "waiting=1 at_lanes=0")
}

test "one who backs out in an evacuation goes home only if they had already turned" {
  var venue = TestVenue(1)
  (ms, fields) = each((1640, "waiting=1 gone=0"), (1660, "waiting=0 gone=1"))
  expect venue.shows("ARRIVE 1 turn=60; STEP {ms}; EVACUATE; STEP 5000; CROWD", fields)
}

test "a ticket holder whose grant is taken gives up, and scans again" {
  var venue = TestVenue(1)
  venue.run("WALK 1 in; ARRIVE 1; STEP 60000")
  expect venue.shows("TOTALS", "inside=2 admitted=2 turned_back=1 granted=2")
  expect venue.shows("CROWD", "entered=1 gone=0")
}

test "one who gives up before they come to their turn scans again too" {
  var venue = TestVenue(1)
  expect venue.shows("WALK 1 in; ARRIVE 1 turn=120; STEP 60000; TOTALS", "turned_back=2 granted=2")
  expect venue.shows("CROWD", "entered=0 gone=1")
}

test "a wait includes the time that a holder spends stuck at a lane" {
  var venue = TestVenue(1)
  expect venue.send("MODE 1 both; ARRIVE 1; STEP 500; WALK 1 out count=10; STEP 60000; CROWD")
    .ends_with("wait_mean=9620 wait_95=9620 wait_max=9620")
  expect (venue.times_of("granted"), venue.times_of("admitted"))
    == ("time=1020 lane=1", "time=13020 lane=1")
}

test "a wait includes the time spent behind the case of the one ahead" {
  var venue = TestVenue(1)
  expect venue.send("ARRIVE 3 bag; STEP 20000; CROWD")
    .ends_with("wait_mean=1100 wait_95=2200 wait_max=2200")
  expect venue.times_of("granted") == "time=1020 lane=1, time=2040 lane=1, time=3140 lane=1"
  expect venue.times_of("admitted") == "time=3400 lane=1, time=4500 lane=1, time=5600 lane=1"
}

test "one who dawdles until their grant lapses walks straight in after their next scan" {
  var venue = TestVenue(1)
  expect venue.shows("ARRIVE 1 stop=1,12000; STEP 40000; CROWD", "entered=1 wait_max=24700")
  expect venue.times_of("unused") == "time=11020 lane=1"
  expect venue.times_of("grant=2") == "time=25720 lane=1, time=28100 lane=1"
  expect venue.times_of("admitted") == "time=28100 lane=1"
}

test "a holder keeps their stop if a scan is broken off, but not after a good one" {
  var venue = TestVenue(1)
  (ms, admitted) = each((1000, 9420), (1020, 4440))
  venue.run("ARRIVE 1 stop=100,5000; STEP {ms}; EVACUATE; STEP 20; ALLCLEAR; STEP 20000")
  expect venue.times_of("admitted") == "time={admitted} lane=1"
}

test "a few dawdlers don't keep the rest of the line out" {
  var venue = TestVenue(4)
  expect venue.shows(
    "ARRIVE 8 stop=1,12000; ARRIVE 1000; STEP 3600000; CROWD",
    "waiting=0 at_lanes=0 entered=1008",
  )
}

test "a ticket holder who gives way doesn't scan again" {
  var venue = TestVenue(1)
  expect venue.shows("ARRIVE 1 turn=200; ARRIVE 1; STEP 30000; TOTALS", "turned_back=2 granted=2")
  expect venue.shows("CROWD", "at_lanes=0 entered=1 gone=1")

  // They waited 1020 ms for the reader, could have stepped in at 2060, and last did so at 5060.
  expect venue.shows("CROWD", "wait_max=4020")
}

test "one whom a steward leads away on the inside has entered" {
  var venue = TestVenue(1)
  venue.run("ARRIVE 1 bag=51; STEP 1020; WALK 1 in turn=20; STEP 1000")
  venue.run("FAULT 1 beam2; FAULT 1 beam3; FAULT 1 beam4; STEP 60000")
  expect venue.shows("REPAIR 1; STEP 9980; CROWD", "at_lanes=1 entered=0")
  expect venue.shows("STEP 20; CROWD", "at_lanes=0 entered=1")
}

test "those at lanes count toward the 100,000, and those who have entered or gone don't" {
  var venue = TestVenue(2)
  expect venue.send("ARRIVE 1; ARRIVE 1 invalid; STEP 20; ARRIVE 99999") == "ERR crowd_full"
  expect venue.send("STEP 1000; ARRIVE 100000") == "ERR crowd_full"
  expect venue.send("STEP 5000; ARRIVE 100000") == "OK"
}

// ## Spare grants

test "companions don't get in on the grants of those who turned back long before" {
  var venue = TestVenue(1)
  expect venue.shows(
    "ARRIVE 20 turn=120; ARRIVE 500; ARRIVE 20 pair; STEP 3600000; TOTALS",
    "inside=540 admitted=520 tailgaters=20 granted=540 unused=20",
  )
}

test "a spare lapses just before the next scan's grant" {
  var venue = TestVenue(1)
  venue.run("ARRIVE 1 turn=120; STEP 4000")
  expect venue.play("ARRIVE 1 pair; STEP 20000")
    == "unused grant=1, granted grant=2, admitted grant=2 inside=1, tailgater inside=2, closed"
  expect venue.times_of("unused") == "time=5020 lane=1"
  expect venue.times_of("granted") == "time=1020 lane=1, time=5020 lane=1"
  expect venue.times_of(each("admitted", "tailgater")) == "time=7800 lane=1"
}

test "someone who comes before the next scan gets in on a spare" {
  var venue = TestVenue(1)
  venue.run("ARRIVE 1 turn=120; STEP 4000")
  expect venue.play("WALK 1 in; STEP 20000") == "admitted grant=1 inside=1, closed"
  expect venue.times_of("admitted") == "time=6380 lane=1"
}

test "one who scans again after an evacuation doesn't leave a grant for a companion" {
  var venue = TestVenue(1)
  venue.run("ARRIVE 200; ARRIVE 1 pair; STEP 1200; EVACUATE; STEP 1000; ALLCLEAR; STEP 600000")
  expect venue.times_of("unused") == "time=3220 lane=1"
  expect venue.events_from(1).contains(" unused grant=1\n")
  expect venue.shows("TOTALS", "inside=202 admitted=201 tailgaters=1 granted=202 unused=1")
}

test "once a spare has lapsed by itself, a scan leaves a caller's grant alone" {
  var venue = TestVenue(1)
  expect venue.shows(
    "ARRIVE 1 turn=120; STEP 20000; GRANT 1; ARRIVE 1 pair; STEP 20000; TOTALS",
    "inside=2 admitted=2 tailgaters=0 granted=3 unused=1",
  )
}

// The grants that lapse at the next scan, and the one that it makes.
fn TestVenue.next_scan(edit self) -> Text {
  @play("ARRIVE 1 scan=20; STEP 40")
    .split_text(", ")
    .filter(event => event.contains(" grant="))
    .join(", ")
}

test "a GRANT makes no spare and ends none, and the oldest grant is the one that goes" {
  var venue = TestVenue(1)
  venue.run(each("GRANT 1; ARRIVE 1 turn=120; STEP 4000", "ARRIVE 1 turn=120; STEP 4000; GRANT 1"))
  expect venue.next_scan() == "unused grant=1, granted grant=3"
}

test "when the older of a spare and a caller's grant lapses, the other stays what it was" {
  var venue = TestVenue(1)
  (lines, events) = each(
    ("ARRIVE 1 turn=120; STEP 8000; GRANT 1; STEP 6000", "granted grant=3"),
    ("GRANT 1; ARRIVE 1 turn=120; STEP 12800", "unused grant=2, granted grant=3"),
  )
  expect venue.shows("{lines}; TOTALS", "granted=2 unused=1")
  expect venue.next_scan() == events
}

test "a spare is gone once someone needs it, even if they then back out" {
  var venue = TestVenue(1)
  venue.run("ARRIVE 1 turn=120; STEP 4000")
  venue.run(each("WALK 1 in; GRANT 1; STEP 3000", "WALK 1 in turn=120; STEP 3000"))
  expect venue.status("grants") == "1" and not venue.next_scan().contains("unused")
}

test "a pair needs two grants, and someone who is leaving needs none" {
  var venue = TestVenue(1)
  (walk, events) = each(("in pair", ""), ("in", "unused grant=1, "), ("out", "unused grant=1, "))
  venue.run("ARRIVE 1 turn=120; STEP 4000; GRANT 1; WALK 1 {walk}")
  expect venue.next_scan() == "{events}granted grant=3"
}

test "a spare that a pair needed before it backed out can admit a companion much later" {
  var venue = TestVenue(1)
  expect venue.shows(
    "ARRIVE 20 pair turn=120; ARRIVE 500; ARRIVE 20 pair; STEP 3600000; TOTALS",
    "inside=540 admitted=522 tailgaters=18 turned_back=40 granted=540 unused=18",
  )
}

test "a companion who is past the panels, or a case, doesn't keep a spare from lapsing" {
  var venue = TestVenue(1)
  venue.run("ARRIVE 1 {each("pair", "pair bag=80 stop=200,3000")}; ARRIVE 1 turn=40; STEP 8000")
  expect venue.shows("ARRIVE 1 pair; STEP 8000; TOTALS", "admitted=2 tailgaters=2 unused=1")
}

test "one who is taken out of the queue leaves a spare" {
  var venue = TestVenue(1)
  venue.run("ARRIVE 1; STEP 1020; EVACUATE; STEP 20")
  expect venue.play("ALLCLEAR; STEP 1020").ends_with("unused grant=1, granted grant=2")
}

test "someone sent by WALK leaves no spare" {
  var venue = TestVenue(1)
  venue.run("GRANT 1; WALK 1 in turn=120; STEP 4000")
  expect venue.play("ARRIVE 1 pair; STEP 20000")
    == "granted grant=2, admitted grant=1 inside=1, admitted grant=2 inside=2, closed"
  expect venue.times_of("admitted") == "time=7800 lane=1, time=7800 lane=1"
  expect venue.shows("TOTALS", "tailgaters=0 granted=2 unused=0")
}

test "a scan leaves another lane's spare alone" {
  var venue = TestVenue(2)
  venue.run("MODE 1 closed; ARRIVE 1 turn=120; STEP 4000; MODE 1 in; ARRIVE 1; STEP 20000")
  expect venue.times_of("granted") == "time=1020 lane=2, time=5020 lane=1"
  expect venue.times_of("grant=1").starts_with("time=1020 lane=2, time=5020 lane=1")
  expect venue.times_of("unused") == "time=13340 lane=2"
}

test "a bad ticket ends no spare" {
  var venue = TestVenue(1)
  venue.run("ARRIVE 1 turn=120; STEP 4000")
  expect venue.play("ARRIVE 1 invalid; STEP 1020") == "rejected"
  expect venue.next_scan() == "unused grant=1, granted grant=2"
}

test "a spare that's set aside for someone who is backing out lapses at a later scan" {
  var venue = TestVenue(1)

  // The walker takes the holder's grant. Both turn, and the holder is out first.
  venue.run("ARRIVE 1 turn=20; STEP 1000; WALK 1 in pace=slow turn=100; STEP 2400")
  expect venue.shows("CROWD", "gone=1")
  expect venue.next_scan() == "granted grant=2"
  expect venue.shows("STEP 6000; TOTALS", "admitted=1 unused=0")
  expect venue.next_scan() == "unused grant=2, granted grant=3"
}

test "a scan needs a place, and room for a grant, before the spares lapse" {
  var venue = TestVenue(1)
  venue.run("ARRIVE 1 turn=120; STEP 4000; ARRIVE 1; STEP 1000")
  venue.run(each("CAPACITY 1", "{"GRANT 1; ".repeat(998)}GRANT 1"))
  expect venue.play("STEP 20") == "" and venue.shows("CROWD", "waiting=1")
}

test "a spare holds the last place until its time is up" {
  var venue = TestVenue(1)
  venue.run("CAPACITY 1; ARRIVE 1 turn=120; ARRIVE 1; STEP 30000")
  expect venue.times_of("unused") == "time=13340 lane=1"
  expect venue.times_of("granted") == "time=1020 lane=1, time=14340 lane=1"
  expect venue.times_of("admitted") == "time=16720 lane=1"
  expect venue.times_of("grant=2") == "time=14340 lane=1, time=16720 lane=1"
  expect venue.shows("CROWD", "entered=1 gone=1 wait_max=13320")
}

test "a spare that lapses gives its place to a scan that ends in a higher lane" {
  var venue = TestVenue(2)
  venue.run("ARRIVE 1 turn=120; STEP 4000; CAPACITY 2")
  expect venue.play("ARRIVE 2; STEP 1020") == "unused grant=1, granted grant=2, granted grant=1"
}

// ## Capacity

const no_capacity = "OK capacity=none places=none"

test "each CAPACITY order is reported, even in an evacuation or if it changes nothing" {
  var venue = TestVenue(1)
  venue.run(each("ALLCLEAR", "EVACUATE"))
  for word in ["none", "0", "0", "1000000", "none"] {
    expect venue.play("CAPACITY {word}; CAPACITY") == "capacity to={word}"
    expect venue.send("CAPACITY") == "OK capacity={word} places={word}"
  }
}

test "a bad CAPACITY is refused, and changes nothing" {
  var venue = TestVenue(1)
  expect venue.send("CAPACITY {each("-1", "1000001", "full", "1 2", "none 1")}")
    == "ERR bad_arguments"
  expect venue.send("CAPACITY") == no_capacity
  expect venue.events_from(1) == ""
}

test "lowering the capacity takes back no grant, and sends nobody out" {
  var venue = TestVenue(1)
  venue.run("GRANT 1; CAPACITY 0; WALK 1 in; STEP 5000")
  expect venue.shows("TOTALS", "inside=1 admitted=1 tailgaters=0")
  expect venue.send("CAPACITY") == "OK capacity=0 places=0"
  expect venue.shows("CAPACITY 5; CAPACITY 0; STEP 5000; TOTALS", "inside=1")
}

test "someone with a grant takes just one place at each stride, even if they back out" {
  var venue = TestVenue(1)
  venue.run("CAPACITY 3; GRANT 1; WALK 1 in {each("bag", "turn=160")}")
  for _ in 0..250 {
    expect venue.send("STEP 20; CAPACITY") == "OK capacity=3 places=2"
  }
}

test "a tailgater takes a place, and one too many has to leave before any comes back" {
  var venue = TestVenue(1)
  expect venue.shows("CAPACITY 1; ARRIVE 1 pair; STEP 10000; TOTALS", "inside=2")
  expect venue.shows("MODE 1 both; CAPACITY", "places=0")
  for places in [0, 1, 1] {
    expect venue.shows("WALK 1 out; STEP 5000; CAPACITY", "places={places}")
  }
}

test "the pending grants of all lanes fill the venue, until they lapse" {
  var venue = TestVenue(2)
  expect venue.send("CAPACITY") == no_capacity
  expect venue.send("CAPACITY 2") == "OK"
  expect venue.events_from(1) == "EVENT 1 time=0 lane=all capacity to=2\n"
  for lane in [1, 2] { expect venue.send("GRANT {lane}") == "OK grant=1" }
  expect venue.send("GRANT 1") == "ERR venue_full"
  expect venue.send("CAPACITY") == "OK capacity=2 places=0"
  expect venue.shows("STEP 10000; TOTALS", "unused=2")
  expect venue.send("CAPACITY") == "OK capacity=2 places=2"
  expect venue.send("GRANT 1") == "OK grant=2"
}

test "someone who leaves a full venue gives back a place" {
  var venue = TestVenue(1)
  venue.run("CAPACITY 1; MODE 1 both; GRANT 1; WALK 1 in; STEP 5000")
  expect venue.send("GRANT 1") == "ERR venue_full"
  expect venue.shows("WALK 1 out; STEP 5000; TOTALS", "inside=0 exited=1")
  expect venue.send("GRANT 1") == "OK grant=2"
}

test "every other reason to refuse a GRANT comes before a full venue" {
  var venue = TestVenue(1)
  venue.run("{"GRANT 1; ".repeat(1000)}CAPACITY 0")
  expect venue.send("GRANT 1") == "ERR too_many_grants"
  expect venue.send("MODE 1 out; GRANT 1") == "ERR no_entry"

  venue = TestVenue(1)
  expect venue.send("CAPACITY 0; FAULT 1 motor; GRANT 1") == "ERR out_of_service"
  expect venue.send("GRANT 2") == "ERR no_such_lane"
  expect venue.send("EVACUATE; GRANT 1") == "ERR evacuating"
  expect venue.send("CAPACITY 1000000") == "OK"
}

test "those who walk out of a full venue fare just as they would with no capacity" {
  var full = TestVenue(1), unlimited = TestVenue(1)
  full.run("GRANT 1; CAPACITY 0; WALK 1 in; STEP 5000")
  unlimited.run("GRANT 1; WALK 1 in; STEP 5000")
  mode = each("in", "out", "both", "closed")
  lines = "MODE 1 {mode}; {each("REPAIR 1", "FAULT 1 motor", "EVACUATE")}; WALK 1 out; STEP 15000"
  expect full.play(lines) == unlimited.play(lines)
}

test "ticket holders wait while the venue is full, and go on when the capacity is lifted" {
  var venue = TestVenue(1)
  venue.run("CAPACITY 3; ARRIVE 5 scan=3000; STEP 60000")
  first_three = "time=3020 lane=1, time=6040 lane=1, time=9060 lane=1"
  expect venue.times_of("granted") == first_three
  expect venue.shows("CROWD", "waiting=2 at_lanes=0 entered=3")
  expect venue.send("CAPACITY none; STEP 60000; CROWD")
    .ends_with("entered=5 gone=0 longest_line=4 wait_mean=26416 wait_95=63020 wait_max=63020")
  expect venue.times_of("granted") == "{first_three}, time=63020 lane=1, time=66040 lane=1"
}

test "a scan starts in the tick in which another lane's grant lapses" {
  var venue = TestVenue(2)
  expect venue.send("CAPACITY 1; GRANT 2; ARRIVE 1; STEP 20000; CROWD")
    .ends_with("entered=1 gone=0 longest_line=1 wait_mean=9980 wait_95=9980 wait_max=9980")
  expect venue.times_of("unused") == "time=10000 lane=2"
  expect venue.times_of("granted") == "time=0 lane=2, time=11000 lane=1"
}

test "a full venue breaks off any scan, even in its last tick" {
  var venue = TestVenue(2)
  venue.run("CAPACITY 1; ARRIVE 1 {each("", "invalid")}; STEP {each(20, 1000)}")
  venue.run(each("CAPACITY 0", "GRANT 2"))
  expect venue.play("STEP 20") == ""
  expect venue.shows("CROWD", "waiting=1 at_lanes=0 gone=0")
}

test "of scans that end together, the lowest lanes get the last places, and the rest wait" {
  var venue = TestVenue(4)
  expect venue.shows("CAPACITY 2; ARRIVE 4; STEP 1000; CROWD", "waiting=0 at_lanes=4")
  expect venue.shows("STEP 20; CROWD", "waiting=2 at_lanes=2 gone=0")
  expect venue.times_of("granted") == "time=1020 lane=1, time=1020 lane=2"
  expect venue.shows("CAPACITY 3; STEP 20000; CROWD", "waiting=1 at_lanes=0 entered=3")
}

test "a bad ticket is rejected in the tick in which the last place goes, whichever lane it's in" {
  var venue = TestVenue(2)
  parties = each("ARRIVE 1; ARRIVE 1 invalid", "ARRIVE 1 invalid; ARRIVE 1")
  expect venue.shows("CAPACITY 1; {parties}; STEP 1020; CROWD", "waiting=0 at_lanes=1 gone=1")
}

test "a longer scan is broken off in the tick after the last place goes, unless one comes back" {
  var venue = TestVenue(2)
  parties = each("ARRIVE 1; ARRIVE 1 scan=2000", "ARRIVE 1 scan=2000; ARRIVE 1")
  expect venue.shows("CAPACITY 1; {parties}; STEP 1020; CROWD", "waiting=0 at_lanes=2")
  if each(true, false) {
    expect venue.shows("STEP 20; CROWD", "waiting=1 at_lanes=1")
  } else {
    expect venue.shows("CAPACITY 2; STEP 1000; TOTALS", "granted=2")
  }
}
