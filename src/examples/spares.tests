// Examples of the grants that ticket holders leave behind.
import ../test_venue { TestVenue }

// The grants that lapse at the next scan, and the one that it makes.
fn TestVenue.next_scan(edit self) -> Text {
  @play("ARRIVE 1 scan=20; STEP 40")
    .split_text(", ")
    .filter(event => event.contains(" grant="))
    .join(", ")
}

test "companions don't get in on the grants of those who turned back long before" {
  var venue = TestVenue(1)
  expect venue.shows(
    "ARRIVE 20 turn=120; ARRIVE 500; ARRIVE 20 pair; STEP 3600000; TOTALS",
    "inside=540 admitted=520 tailgaters=20 granted=540 unused=20",
  )
}

test "a spare lapses just before the next scan's grant" {
  var venue = TestVenue(1)
  venue.run("ARRIVE 1 turn=120; STEP 4000")
  expect venue.play("ARRIVE 1 pair; STEP 20000")
    == "unused grant=1, granted grant=2, admitted grant=2 inside=1, tailgater inside=2, closed"
  expect venue.times_of("unused") == "time=5020 lane=1"
  expect venue.times_of("granted") == "time=1020 lane=1, time=5020 lane=1"
  expect venue.times_of(each("admitted", "tailgater")) == "time=7800 lane=1"
}

test "someone who comes before the next scan gets in on a spare" {
  var venue = TestVenue(1)
  venue.run("ARRIVE 1 turn=120; STEP 4000")
  expect venue.play("WALK 1 in; STEP 20000") == "admitted grant=1 inside=1, closed"
  expect venue.times_of("admitted") == "time=6380 lane=1"
}

test "one who scans again after an evacuation doesn't leave a grant for a companion" {
  var venue = TestVenue(1)
  venue.run("ARRIVE 200; ARRIVE 1 pair; STEP 1200; EVACUATE; STEP 1000; ALLCLEAR; STEP 600000")
  expect venue.times_of("unused") == "time=3220 lane=1"
  expect venue.events_from(1).contains(" unused grant=1\n")
  expect venue.shows("TOTALS", "inside=202 admitted=201 tailgaters=1 granted=202 unused=1")
}

test "once a spare has lapsed by itself, a scan leaves a caller's grant alone" {
  var venue = TestVenue(1)
  expect venue.shows(
    "ARRIVE 1 turn=120; STEP 20000; GRANT 1; ARRIVE 1 pair; STEP 20000; TOTALS",
    "inside=2 admitted=2 tailgaters=0 granted=3 unused=1",
  )
}

test "a GRANT makes no spare and ends none, and the oldest grant is the one that goes" {
  var venue = TestVenue(1)
  venue.run(each("GRANT 1; ARRIVE 1 turn=120; STEP 4000", "ARRIVE 1 turn=120; STEP 4000; GRANT 1"))
  expect venue.next_scan() == "unused grant=1, granted grant=3"
}

test "when the older of a spare and a caller's grant lapses, the other stays what it was" {
  var venue = TestVenue(1)
  (lines, events) = each(
    ("ARRIVE 1 turn=120; STEP 8000; GRANT 1; STEP 6000", "granted grant=3"),
    ("GRANT 1; ARRIVE 1 turn=120; STEP 12800", "unused grant=2, granted grant=3"),
  )
  expect venue.shows("{lines}; TOTALS", "granted=2 unused=1")
  expect venue.next_scan() == events
}

test "a spare is gone once someone needs it, even if they then back out" {
  var venue = TestVenue(1)
  venue.run("ARRIVE 1 turn=120; STEP 4000")
  venue.run(each("WALK 1 in; GRANT 1; STEP 3000", "WALK 1 in turn=120; STEP 3000"))
  expect venue.status("grants") == "1" and not venue.next_scan().contains("unused")
}

test "a pair needs two grants, and someone who is leaving needs none" {
  var venue = TestVenue(1)
  (walk, events) = each(("in pair", ""), ("in", "unused grant=1, "), ("out", "unused grant=1, "))
  venue.run("ARRIVE 1 turn=120; STEP 4000; GRANT 1; WALK 1 {walk}")
  expect venue.next_scan() == "{events}granted grant=3"
}

test "a spare that a pair needed before it backed out can admit a companion much later" {
  var venue = TestVenue(1)
  expect venue.shows(
    "ARRIVE 20 pair turn=120; ARRIVE 500; ARRIVE 20 pair; STEP 3600000; TOTALS",
    "inside=540 admitted=522 tailgaters=18 turned_back=40 granted=540 unused=18",
  )
}

test "a companion who is past the panels, or a case, doesn't keep a spare from lapsing" {
  var venue = TestVenue(1)
  venue.run("ARRIVE 1 {each("pair", "pair bag=80 stop=200,3000")}; ARRIVE 1 turn=40; STEP 8000")
  expect venue.shows("ARRIVE 1 pair; STEP 8000; TOTALS", "admitted=2 tailgaters=2 unused=1")
}

test "one who is taken out of the queue leaves a spare" {
  var venue = TestVenue(1)
  venue.run("ARRIVE 1; STEP 1020; EVACUATE; STEP 20")
  expect venue.play("ALLCLEAR; STEP 1020").ends_with("unused grant=1, granted grant=2")
}

test "someone sent by WALK leaves no spare" {
  var venue = TestVenue(1)
  venue.run("GRANT 1; WALK 1 in turn=120; STEP 4000")
  expect venue.play("ARRIVE 1 pair; STEP 20000")
    == "granted grant=2, admitted grant=1 inside=1, admitted grant=2 inside=2, closed"
  expect venue.times_of("admitted") == "time=7800 lane=1, time=7800 lane=1"
  expect venue.shows("TOTALS", "tailgaters=0 granted=2 unused=0")
}

test "a scan leaves another lane's spare alone" {
  var venue = TestVenue(2)
  venue.run("MODE 1 closed; ARRIVE 1 turn=120; STEP 4000; MODE 1 in; ARRIVE 1; STEP 20000")
  expect venue.times_of("granted") == "time=1020 lane=2, time=5020 lane=1"
  expect venue.times_of("grant=1").starts_with("time=1020 lane=2, time=5020 lane=1")
  expect venue.times_of("unused") == "time=13340 lane=2"
}

test "a bad ticket ends no spare" {
  var venue = TestVenue(1)
  venue.run("ARRIVE 1 turn=120; STEP 4000")
  expect venue.play("ARRIVE 1 invalid; STEP 1020") == "rejected"
  expect venue.next_scan() == "unused grant=1, granted grant=2"
}

test "a spare that's set aside for someone who is backing out lapses at a later scan" {
  var venue = TestVenue(1)

  // The walker takes the holder's grant. Both turn, and the holder is out first.
  venue.run("ARRIVE 1 turn=20; STEP 1000; WALK 1 in pace=slow turn=100; STEP 2400")
  expect venue.shows("CROWD", "gone=1")
  expect venue.next_scan() == "granted grant=2"
  expect venue.shows("STEP 6000; TOTALS", "admitted=1 unused=0")
  expect venue.next_scan() == "unused grant=2, granted grant=3"
}

test "a scan needs a place, and room for a grant, before the spares lapse" {
  var venue = TestVenue(1)
  venue.run("ARRIVE 1 turn=120; STEP 4000; ARRIVE 1; STEP 1000")
  venue.run(each("CAPACITY 1", "{"GRANT 1; ".repeat(998)}GRANT 1"))
  expect venue.play("STEP 20") == "" and venue.shows("CROWD", "waiting=1")
}

test "a spare holds the last place until its time is up" {
  var venue = TestVenue(1)
  venue.run("CAPACITY 1; ARRIVE 1 turn=120; ARRIVE 1; STEP 30000")
  expect venue.times_of("unused") == "time=13340 lane=1"
  expect venue.times_of("granted") == "time=1020 lane=1, time=14340 lane=1"
  expect venue.times_of("admitted") == "time=16720 lane=1"
  expect venue.times_of("grant=2") == "time=14340 lane=1, time=16720 lane=1"
  expect venue.shows("CROWD", "entered=1 gone=1 wait_max=13320")
}

test "a spare that lapses gives its place to a scan that ends in a higher lane" {
  var venue = TestVenue(2)
  venue.run("ARRIVE 1 turn=120; STEP 4000; CAPACITY 2")
  expect venue.play("ARRIVE 2; STEP 1020") == "unused grant=1, granted grant=2, granted grant=1"
}
