// Examples of CAPACITY, and of what a full venue does to grants and scans.
import ../test_venue { TestVenue }

const no_capacity = "OK capacity=none places=none"

test "each CAPACITY order is reported, even in an evacuation or if it changes nothing" {
  var venue = TestVenue(1)
  venue.run(each("ALLCLEAR", "EVACUATE"))
  for word in ["none", "0", "0", "1000000", "none"] {
    expect venue.play("CAPACITY {word}; CAPACITY") == "capacity to={word}"
    expect venue.send("CAPACITY") == "OK capacity={word} places={word}"
  }
}

test "a bad CAPACITY is refused, and changes nothing" {
  var venue = TestVenue(1)
  expect venue.send("CAPACITY {each("-1", "1000001", "full", "1 2", "none 1")}")
    == "ERR bad_arguments"
  expect venue.send("CAPACITY") == no_capacity
  expect venue.events_from(1) == ""
}

test "lowering the capacity takes back no grant, and sends nobody out" {
  var venue = TestVenue(1)
  venue.run("GRANT 1; CAPACITY 0; WALK 1 in; STEP 5000")
  expect venue.shows("TOTALS", "inside=1 admitted=1 tailgaters=0")
  expect venue.send("CAPACITY") == "OK capacity=0 places=0"
  expect venue.shows("CAPACITY 5; CAPACITY 0; STEP 5000; TOTALS", "inside=1")
}

test "someone with a grant takes just one place at each stride, even if they back out" {
  var venue = TestVenue(1)
  venue.run("CAPACITY 3; GRANT 1; WALK 1 in {each("bag", "turn=160")}")
  for _ in 0..250 {
    expect venue.send("STEP 20; CAPACITY") == "OK capacity=3 places=2"
  }
}

test "a tailgater takes a place, and one too many has to leave before any comes back" {
  var venue = TestVenue(1)
  expect venue.shows("CAPACITY 1; ARRIVE 1 pair; STEP 10000; TOTALS", "inside=2")
  expect venue.shows("MODE 1 both; CAPACITY", "places=0")
  for places in [0, 1, 1] {
    expect venue.shows("WALK 1 out; STEP 5000; CAPACITY", "places={places}")
  }
}

test "the pending grants of all lanes fill the venue, until they lapse" {
  var venue = TestVenue(2)
  expect venue.send("CAPACITY") == no_capacity
  expect venue.send("CAPACITY 2") == "OK"
  expect venue.events_from(1) == "EVENT 1 time=0 lane=all capacity to=2\n"
  for lane in [1, 2] { expect venue.send("GRANT {lane}") == "OK grant=1" }
  expect venue.send("GRANT 1") == "ERR venue_full"
  expect venue.send("CAPACITY") == "OK capacity=2 places=0"
  expect venue.shows("STEP 10000; TOTALS", "unused=2")
  expect venue.send("CAPACITY") == "OK capacity=2 places=2"
  expect venue.send("GRANT 1") == "OK grant=2"
}

test "someone who leaves a full venue gives back a place" {
  var venue = TestVenue(1)
  venue.run("CAPACITY 1; MODE 1 both; GRANT 1; WALK 1 in; STEP 5000")
  expect venue.send("GRANT 1") == "ERR venue_full"
  expect venue.shows("WALK 1 out; STEP 5000; TOTALS", "inside=0 exited=1")
  expect venue.send("GRANT 1") == "OK grant=2"
}

test "every other reason to refuse a GRANT comes before a full venue" {
  var venue = TestVenue(1)
  venue.run("{"GRANT 1; ".repeat(1000)}CAPACITY 0")
  expect venue.send("GRANT 1") == "ERR too_many_grants"
  expect venue.send("MODE 1 out; GRANT 1") == "ERR no_entry"

  venue = TestVenue(1)
  expect venue.send("CAPACITY 0; FAULT 1 motor; GRANT 1") == "ERR out_of_service"
  expect venue.send("GRANT 2") == "ERR no_such_lane"
  expect venue.send("EVACUATE; GRANT 1") == "ERR evacuating"
  expect venue.send("CAPACITY 1000000") == "OK"
}

test "those who walk out of a full venue fare just as they would with no capacity" {
  var full = TestVenue(1), unlimited = TestVenue(1)
  full.run("GRANT 1; CAPACITY 0; WALK 1 in; STEP 5000")
  unlimited.run("GRANT 1; WALK 1 in; STEP 5000")
  mode = each("in", "out", "both", "closed")
  lines = "MODE 1 {mode}; {each("REPAIR 1", "FAULT 1 motor", "EVACUATE")}; WALK 1 out; STEP 15000"
  expect full.play(lines) == unlimited.play(lines)
}

test "ticket holders wait while the venue is full, and go on when the capacity is lifted" {
  var venue = TestVenue(1)
  venue.run("CAPACITY 3; ARRIVE 5 scan=3000; STEP 60000")
  first_three = "time=3020 lane=1, time=6040 lane=1, time=9060 lane=1"
  expect venue.times_of("granted") == first_three
  expect venue.shows("CROWD", "waiting=2 at_lanes=0 entered=3")
  expect venue.send("CAPACITY none; STEP 60000; CROWD")
    .ends_with("entered=5 gone=0 longest_line=4 wait_mean=26416 wait_95=63020 wait_max=63020")
  expect venue.times_of("granted") == "{first_three}, time=63020 lane=1, time=66040 lane=1"
}

test "a scan starts in the tick in which another lane's grant lapses" {
  var venue = TestVenue(2)
  expect venue.send("CAPACITY 1; GRANT 2; ARRIVE 1; STEP 20000; CROWD")
    .ends_with("entered=1 gone=0 longest_line=1 wait_mean=9980 wait_95=9980 wait_max=9980")
  expect venue.times_of("unused") == "time=10000 lane=2"
  expect venue.times_of("granted") == "time=0 lane=2, time=11000 lane=1"
}

test "a full venue breaks off any scan, even in its last tick" {
  var venue = TestVenue(2)
  venue.run("CAPACITY 1; ARRIVE 1 {each("", "invalid")}; STEP {each(20, 1000)}")
  venue.run(each("CAPACITY 0", "GRANT 2"))
  expect venue.play("STEP 20") == ""
  expect venue.shows("CROWD", "waiting=1 at_lanes=0 gone=0")
}

test "of scans that end together, the lowest lanes get the last places, and the rest wait" {
  var venue = TestVenue(4)
  expect venue.shows("CAPACITY 2; ARRIVE 4; STEP 1000; CROWD", "waiting=0 at_lanes=4")
  expect venue.shows("STEP 20; CROWD", "waiting=2 at_lanes=2 gone=0")
  expect venue.times_of("granted") == "time=1020 lane=1, time=1020 lane=2"
  expect venue.shows("CAPACITY 3; STEP 20000; CROWD", "waiting=1 at_lanes=0 entered=3")
}

test "a bad ticket is rejected in the tick in which the last place goes, whichever lane it's in" {
  var venue = TestVenue(2)
  parties = each("ARRIVE 1; ARRIVE 1 invalid", "ARRIVE 1 invalid; ARRIVE 1")
  expect venue.shows("CAPACITY 1; {parties}; STEP 1020; CROWD", "waiting=0 at_lanes=1 gone=1")
}

test "a longer scan is broken off in the tick after the last place goes, unless one comes back" {
  var venue = TestVenue(2)
  parties = each("ARRIVE 1; ARRIVE 1 scan=2000", "ARRIVE 1 scan=2000; ARRIVE 1")
  expect venue.shows("CAPACITY 1; {parties}; STEP 1020; CROWD", "waiting=0 at_lanes=2")
  if each(true, false) {
    expect venue.shows("STEP 20; CROWD", "waiting=1 at_lanes=1")
  } else {
    expect venue.shows("CAPACITY 2; STEP 1000; TOTALS", "granted=2")
  }
}
