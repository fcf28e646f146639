// Examples of EVACUATE and ALLCLEAR.
import ../test_venue { TestVenue }

test "in an evacuation people are counted out through any lane" {
  var venue = TestVenue(2)
  venue.run("MODE 2 closed; GRANT 1; GRANT 1; WALK 1 in count=2; STEP 5000")
  expect venue.play("EVACUATE; WALK 1 out pace=run; WALK 2 out; STEP 5000")
    == "evacuation, opened, opened, exited inside=1, exited inside=0"
}

test "no entry is granted during an evacuation" {
  var venue = TestVenue(1)
  expect venue.send("EVACUATE; GRANT 1") == "ERR evacuating"
  expect venue.send("ALLCLEAR; GRANT 1") == "OK grant=1"
}

test "an evacuation opens every lane until the all-clear, whatever its faults or mode" {
  var venue = TestVenue(4)
  venue.run("MODE 2 out; MODE 3 both; MODE 4 closed")
  venue.run("FAULT 2 beam9; FAULT 4 motor")
  for (lines, phase) in [
    ("EVACUATE; STEP 380", "opening"),
    ("EVACUATE; STEP 20", "open"),
    ("MODE 1 closed; FAULT 1 motor; REPAIR 2; STEP 60000", "open"),
    ("REPAIR 1; REPAIR 4; ALLCLEAR; STEP 380", "closing"),
    ("STEP 20", "closed"),
  ] {
    expect venue.send(lines) == "OK"
    for lane in 1..=4 { expect venue.status("panels", lane) == phase }
  }

  expect venue.status("mode", 2) == "out"
}

test "panels with a failed motor stay open after the all-clear, until they're repaired" {
  var venue = TestVenue(1)
  venue.run("FAULT 1 motor; EVACUATE; STEP 400; ALLCLEAR; STEP 5000")
  expect venue.shows("STATUS 1", "panels=open faults=motor")
  expect venue.play("REPAIR 1; STEP 400") == "repaired, closed"
  expect venue.times_of("closed") == "time=5800 lane=1"
}

test "a queue outside doesn't hold up those who are being evacuated" {
  var venue = TestVenue(1)
  venue.run("WALK 1 in count=500; STEP 2000")
  expect venue.play("EVACUATE; WALK 1 out; STEP 4000")
    == "evacuation, opened, turned_back to=outside, exited inside=0"
}

test "those who were to enter leave the queue, even from behind people who are leaving" {
  var venue = TestVenue(1)
  venue.run("WALK 1 out count=3; WALK 1 in count=9997; EVACUATE; STEP 20")
  expect venue.send("WALK 1 out count=500") == "OK"
  expect venue.status("walkers") == "503"
}

test "nobody walks in during an evacuation, even if a grant is pending" {
  var venue = TestVenue(1)
  expect venue.play("GRANT 1; EVACUATE; WALK 1 in {each("", "tailgate")}; STEP 15000")
    == "granted grant=1, evacuation, opened, unused grant=1"
}

test "a tailgater backs out in an evacuation, unless they've reached the panels" {
  var venue = TestVenue(1)
  (ms, fields) = each((1460, "tailgaters=0 turned_back=1"), (1480, "tailgaters=1 turned_back=0"))
  venue.run("GRANT 1; WALK 1 in; WALK 1 in tailgate; STEP {ms}")
  expect venue.shows("EVACUATE; STEP 5000; TOTALS", "admitted=1 {fields}")
}

test "tailgaters outside don't hold up those who are being evacuated" {
  var venue = TestVenue(1)
  venue.run("WALK 1 in tailgate count=50; EVACUATE; WALK 1 out count=5; STEP 30000")
  expect venue.times_of("exited")
    == [2380, 3240, 4100, 4960, 5820].map(ms => "time={ms} lane=1").join(", ")
  expect venue.shows("TOTALS", "tailgaters=0 exited=5 wrong_way=0 turned_back=0")
}

test "an evacuation ends the stop of someone who is standing in the way out" {
  var venue = TestVenue(1)
  venue.run("ARRIVE 1 stop=100,600000; STEP 3000; EVACUATE; WALK 1 out count=5; STEP 30000")
  expect venue.times_of("admitted") == "time=4360 lane=1"
  expect venue.shows("TOTALS", "inside=0 admitted=1 tailgaters=0 exited=5")
  expect venue.shows("CROWD", "entered=1")
}

test "a stop that an evacuation cancels isn't made after the all-clear, but a turn still is" {
  var venue = TestVenue(1)
  (turn, fields) = each(("", "admitted=1 turned_back=0"), ("turn=180", "admitted=0 turned_back=1"))
  venue.run("GRANT 1; WALK 1 in stop={each(90, 150)},600000 {turn}; STEP 1000")
  expect venue.shows("EVACUATE; STEP 20; ALLCLEAR; STEP 5000; TOTALS", fields)
}

test "someone who is leaving keeps their stop in an evacuation" {
  var venue = TestVenue(1)
  venue.run("EVACUATE; WALK 1 out stop=100,5000; STEP 10000")
  expect venue.times_of("exited") == "time=7380 lane=1"
}
