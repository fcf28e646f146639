// Examples of how ticket holders arrive, scan and get in, and of how long they wait.
import ../test_venue { TestVenue }

const no_waits = "wait_mean=0 wait_95=0 wait_max=0"

test "a bad ARRIVE or CROWD is refused, and sends nobody" {
  var venue = TestVenue(1)
  for line in [
    "ARRIVE",
    "ARRIVE 0",
    "ARRIVE 100001",
    "ARRIVE 1 tailgate",
    "ARRIVE 1 count=2",
    "ARRIVE 1 scan=0",
    "ARRIVE 1 scan=3600020",
    "ARRIVE 1 over=0",
    "ARRIVE 1 over=30",
    "ARRIVE 1 over=20 over=20",
    "ARRIVE 1 invalid=1",
    "ARRIVE 1 bag=81",
    "WALK 1 in invalid",
    "CROWD 1",
  ] {
    expect venue.send(line) == "ERR bad_arguments"
  }

  expect venue.send("CROWD")
    == "OK expected=0 waiting=0 at_lanes=0 entered=0 gone=0 longest_line=0 {no_waits}"
}

test "each of a party arrives in the first tick after their share of its time" {
  var venue = TestVenue(1)
  expect venue.shows("MODE 1 closed; STEP 500; ARRIVE 4 over=120; CROWD", "expected=4 waiting=0")
  for arrived in [1, 2, 2, 3, 4, 4] {
    expect venue.shows(
      "STEP 20; CROWD",
      "expected={4 - arrived} waiting={arrived} longest_line={arrived}",
    )
  }
}

test "there's room for 100,000 ticket holders, even in an evacuation" {
  var venue = TestVenue(1)
  expect venue.send("EVACUATE; ARRIVE 2; STEP 20; ARRIVE 99999") == "ERR crowd_full"
  expect venue.send("ARRIVE 99998; ARRIVE 1") == "ERR crowd_full"
  expect venue.shows("CROWD", "expected=99998 waiting=2")
}

test "people who arrive far enough apart don't wait" {
  var venue = TestVenue(1)
  expect venue.shows("ARRIVE 3 over=10000; STEP 3320; CROWD", "expected=2")
  expect venue.shows("STEP 20; CROWD", "expected=1")
  expect venue.send("STEP 20000; CROWD")
    == "OK expected=0 waiting=0 at_lanes=0 entered=3 gone=0 longest_line=0 {no_waits}"
  expect venue.times_of("granted") == "time=1020 lane=1, time=4340 lane=1, time=7680 lane=1"
  expect venue.times_of("admitted").starts_with("time=3400 ")
}

test "the line takes the free readers, lowest lane first" {
  var venue = TestVenue(2)
  expect venue.shows("ARRIVE 5 scan=3000; STEP 1000; CROWD", "waiting=3 at_lanes=2")
  expect venue.shows("STATUS 1", "grants=0 walkers=0")
  venue.run("STEP 20000")
  expect venue.times_of("granted")
    == "time=3020 lane=1, time=3020 lane=2, time=6040 lane=1, time=6040 lane=2, time=9060 lane=1"
  expect venue.send("CROWD")
    .ends_with("entered=5 gone=0 longest_line=3 wait_mean=2416 wait_95=6040 wait_max=6040")
}

test "someone whose lane breaks as they scan starts again at another" {
  var venue = TestVenue(2)
  venue.run("ARRIVE 1 scan=3000; STEP 1000; FAULT 1 motor; STEP 10000")
  expect venue.times_of("granted") == "time=4020 lane=2"
  expect venue.send("CROWD")
    .ends_with("entered=1 gone=0 longest_line=0 wait_mean=1000 wait_95=1000 wait_max=1000")
}

test "a scan is broken off, even in its last tick, if the lane would refuse a grant or a walker" {
  var venue = TestVenue(1)
  order: Text = each(
    "FAULT 1 beam0",
    "MODE 1 out",
    "EVACUATE",
    "WALK 1 out count=10000",
    "{"GRANT 1; ".repeat(999)}GRANT 1",
  )
  venue.run("ARRIVE 1 {each("", "invalid")}; STEP 1000; {order}")
  expect venue.play("STEP 20") == ""
  expect venue.shows("CROWD", "waiting=1 at_lanes=0 gone=0")
}

test "a scan finishes if the lane has just room, or was repaired before the tick" {
  var venue = TestVenue(1)
  order: Text =
    each("FAULT 1 motor; REPAIR 1", "WALK 1 out count=9999", "{"GRANT 1; ".repeat(998)}GRANT 1")
  venue.run("ARRIVE 1; STEP 1000; {order}")
  expect venue.play("STEP 20") == "granted grant={venue.status("grants")}"
}

test "a bad ticket is rejected, and frees the reader in the same tick" {
  var venue = TestVenue(1)
  expect venue.play("ARRIVE 2 invalid; STEP 5000") == "rejected, rejected"
  expect venue.times_of("rejected") == "time=1020 lane=1, time=2020 lane=1"
  expect venue.shows("CROWD", "waiting=0 at_lanes=0 gone=2 longest_line=1")
}

test "a ticket holder has entered only once their case has" {
  var venue = TestVenue(1)
  expect venue.shows("ARRIVE 1 bag=80; STEP 4420; TOTALS", "admitted=1")
  expect venue.shows("CROWD", "at_lanes=1 entered=0")
  expect venue.shows("STEP 20; CROWD", "at_lanes=0 entered=1")
}

test "a ticket holder's companion is a tailgater" {
  var venue = TestVenue(1)
  expect venue.shows("ARRIVE 1 pair; STEP 10000; TOTALS", "inside=2 admitted=1 tailgaters=1")
  expect venue.shows("CROWD", "entered=1")
}

test "those with a bad ticket or a change of mind go home" {
  var venue = TestVenue(1)
  venue.run("ARRIVE 1 invalid; ARRIVE 1 turn=120; STEP 30000")
  expect venue.events_from(1)
    .starts_with("EVENT 1 time=1020 lane=1 rejected\nEVENT 2 time=2020 lane=1 granted grant=1\n")
  expect venue.shows("TOTALS", "inside=0 turned_back=1 granted=1 unused=1")
  expect venue.shows("CROWD", "entered=0 gone=2 longest_line=1 {no_waits}")
}

test "an evacuation sends ticket holders back to the line until the all-clear" {
  var venue = TestVenue(1)
  expect venue.shows("ARRIVE 2; STEP 1200; EVACUATE; STEP 20000; CROWD", "waiting=2 at_lanes=0")
  expect venue.shows("ALLCLEAR; STEP 20000; TOTALS", "admitted=2 granted=3 unused=1")
  expect venue.times_of("granted") == "time=1020 lane=1, time=22220 lane=1, time=23240 lane=1"
  expect venue.send("CROWD")
    .ends_with("entered=2 gone=0 longest_line=2 wait_mean=21710 wait_95=22220 wait_max=22220")
}

test "one whom an evacuation takes out of a lane's queue is back in the line in that tick" {
  var venue = TestVenue(1)
  expect venue.shows("ARRIVE 1; STEP 1020; EVACUATE; STEP 20; CROWD", "waiting=1 at_lanes=0")
}

test "one who backs out in an evacuation goes home only if they had already turned" {
  var venue = TestVenue(1)
  (ms, fields) = each((1640, "waiting=1 gone=0"), (1660, "waiting=0 gone=1"))
  expect venue.shows("ARRIVE 1 turn=60; STEP {ms}; EVACUATE; STEP 5000; CROWD", fields)
}

test "a ticket holder whose grant is taken gives up, and scans again" {
  var venue = TestVenue(1)
  venue.run("WALK 1 in; ARRIVE 1; STEP 60000")
  expect venue.shows("TOTALS", "inside=2 admitted=2 turned_back=1 granted=2")
  expect venue.shows("CROWD", "entered=1 gone=0")
}

test "one who gives up before they come to their turn scans again too" {
  var venue = TestVenue(1)
  expect venue.shows("WALK 1 in; ARRIVE 1 turn=120; STEP 60000; TOTALS", "turned_back=2 granted=2")
  expect venue.shows("CROWD", "entered=0 gone=1")
}

test "a wait includes the time that a holder spends stuck at a lane" {
  var venue = TestVenue(1)
  expect venue.send("MODE 1 both; ARRIVE 1; STEP 500; WALK 1 out count=10; STEP 60000; CROWD")
    .ends_with("wait_mean=9620 wait_95=9620 wait_max=9620")
  expect (venue.times_of("granted"), venue.times_of("admitted"))
    == ("time=1020 lane=1", "time=13020 lane=1")
}

test "a wait includes the time spent behind the case of the one ahead" {
  var venue = TestVenue(1)
  expect venue.send("ARRIVE 3 bag; STEP 20000; CROWD")
    .ends_with("wait_mean=1100 wait_95=2200 wait_max=2200")
  expect venue.times_of("granted") == "time=1020 lane=1, time=2040 lane=1, time=3140 lane=1"
  expect venue.times_of("admitted") == "time=3400 lane=1, time=4500 lane=1, time=5600 lane=1"
}

test "one who dawdles until their grant lapses walks straight in after their next scan" {
  var venue = TestVenue(1)
  expect venue.shows("ARRIVE 1 stop=1,12000; STEP 40000; CROWD", "entered=1 wait_max=24700")
  expect venue.times_of("unused") == "time=11020 lane=1"
  expect venue.times_of("grant=2") == "time=25720 lane=1, time=28100 lane=1"
  expect venue.times_of("admitted") == "time=28100 lane=1"
}

test "a holder keeps their stop if a scan is broken off, but not after a good one" {
  var venue = TestVenue(1)
  (ms, admitted) = each((1000, 9420), (1020, 4440))
  venue.run("ARRIVE 1 stop=100,5000; STEP {ms}; EVACUATE; STEP 20; ALLCLEAR; STEP 20000")
  expect venue.times_of("admitted") == "time={admitted} lane=1"
}

test "a few dawdlers don't keep the rest of the line out" {
  var venue = TestVenue(4)
  expect venue.shows(
    "ARRIVE 8 stop=1,12000; ARRIVE 1000; STEP 3600000; CROWD",
    "waiting=0 at_lanes=0 entered=1008",
  )
}

test "a ticket holder who gives way doesn't scan again" {
  var venue = TestVenue(1)
  expect venue.shows("ARRIVE 1 turn=200; ARRIVE 1; STEP 30000; TOTALS", "turned_back=2 granted=2")
  expect venue.shows("CROWD", "at_lanes=0 entered=1 gone=1")

  // They waited 1020 ms for the reader, could have stepped in at 2060, and last did so at 5060.
  expect venue.shows("CROWD", "wait_max=4020")
}

test "one whom a steward leads away on the inside has entered" {
  var venue = TestVenue(1)
  venue.run("ARRIVE 1 bag=51; STEP 1020; WALK 1 in turn=20; STEP 1000")
  venue.run("FAULT 1 beam2; FAULT 1 beam3; FAULT 1 beam4; STEP 60000")
  expect venue.shows("REPAIR 1; STEP 9980; CROWD", "at_lanes=1 entered=0")
  expect venue.shows("STEP 20; CROWD", "at_lanes=0 entered=1")
}

test "those at lanes count toward the 100,000, and those who have entered or gone don't" {
  var venue = TestVenue(2)
  expect venue.send("ARRIVE 1; ARRIVE 1 invalid; STEP 20; ARRIVE 99999") == "ERR crowd_full"
  expect venue.send("STEP 1000; ARRIVE 100000") == "ERR crowd_full"
  expect venue.send("STEP 5000; ARRIVE 100000") == "OK"
}
