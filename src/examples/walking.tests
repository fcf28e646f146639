// Examples of how scripted people walk, and of what a gate makes of them.
import ../test_venue { TestVenue }

// How far the first walker in lane 1 has got, in centimeters.
fn TestVenue.front(self) -> Int { @state.lane(1).crowd.walkers[0].front }

// ## Walking

test "someone with no grant waits at the panels, and gives up after ten seconds" {
  var venue = TestVenue(1)
  venue.run("WALK 1 in; STEP 10000")
  expect venue.send("STATUS 1")
    == "OK mode=in panels=closed grants=0 walkers=1 beams=....####............ faults=none"
  venue.run("STEP 2000")
  expect venue.status("walkers") == "0"
}

test "someone gives up when they've stood at the panels for just ten seconds" {
  var venue = TestVenue(1)
  venue.run("WALK 1 in; STEP 840")
  for (step, front) in [(20, 84), (10_000, 84), (20, 82)] {
    venue.run("STEP {step}")
    expect venue.front() == front
  }
}

test "each pace has its speed" {
  var venue = TestVenue(1)
  (option, cm_per_second) =
    each(("pace=slow", 50), ("", 100), ("pace=normal", 100), ("pace=brisk", 150), ("pace=run", 300))
  venue.run("WALK 1 in {option}; STEP 20; STEP 200")  // They step in during the first tick.
  expect venue.front() == cm_per_second / 5
}

test "a lane opens for someone who is leaving only if it's set for that" {
  var venue = TestVenue(1)
  (mode, phase) = each(("out", "open"), ("both", "open"), ("in", "closed"), ("closed", "closed"))
  venue.run("MODE 1 {mode}; WALK 1 out; STEP 1000")
  expect venue.status("panels") == phase
}

test "the panels close on someone with no grant as soon as the beams beside them are clear" {
  var venue = TestVenue(1)
  venue.run("GRANT 1; WALK 1 in count=2 pace=slow; STEP 3120")
  expect venue.status("beams") == "...####....####....." and venue.status("panels") == "open"
  venue.run("STEP 20")
  expect venue.status("beams") == "...####.....####...." and venue.status("panels") == "closing"
}

test "a lane's queue holds ten thousand" {
  var venue = TestVenue(1)
  expect venue.send("WALK 1 in count=10000; WALK 1 out") == "ERR queue_full"
  expect venue.status("walkers") == "10000"
}

// ## Passages

test "one grant admits one person, at any pace, and the next is turned away" {
  var venue = TestVenue(1)
  pace = each("slow", "normal", "brisk", "run")
  venue.run("GRANT 1; WALK 1 in count=2 pace={pace}; STEP 30000")
  expect venue.send("TOTALS").starts_with(
    "OK inside=1 admitted=1 tailgaters=0 exited=0 wrong_way=0 turned_back=1 granted=1 unused=0 "
  )
}

test "a grant lets in someone who is already waiting" {
  var venue = TestVenue(1)
  expect venue.play("WALK 1 in; STEP 5000; GRANT 1; STEP 5000")
    == "granted grant=1, opened, admitted grant=1 inside=1, closed"
}

test "grants don't lapse while a queue is moving through the lane" {
  var venue = TestVenue(1)
  venue.run("{"GRANT 1; ".repeat(50)}WALK 1 in count=50; STEP 60000")
  expect venue.totals().admitted == 50 and venue.totals().unused == 0
}

test "people take turns in a two-way lane, and one who leaves doesn't use a grant" {
  var venue = TestVenue(1)
  venue.run("MODE 1 both; GRANT 1; GRANT 1")
  expect venue.play("WALK 1 in; WALK 1 out; WALK 1 in; STEP 10000")
    == "opened, admitted grant=1 inside=1, exited inside=0, admitted grant=2 inside=1, closed"
}

test "someone who leaves an empty venue doesn't hide a later arrival" {
  var venue = TestVenue(1)
  venue.run("MODE 1 both; GRANT 1")
  expect venue.play("WALK 1 out; WALK 1 in; STEP 10000")
    == "opened, exited inside=0, admitted grant=1 inside=1, closed"
}

test "someone who has been let through is admitted, whatever is ordered after that" {
  var venue = TestVenue(1)
  venue.run("GRANT 1; WALK 1 in; STEP 1000; {each("MODE 1 closed", "EVACUATE")}; STEP 20000")
  expect venue.totals().admitted == 1 and venue.totals().unused == 0
}

// ## Stopping and turning back

test "a stop lasts for just its time" {
  var venue = TestVenue(1)
  venue.run("WALK 1 in stop=40,1000")
  for (step, front) in [(400, 38), (20, 40), (1000, 40), (20, 42)] {
    venue.run("STEP {step}")
    expect venue.front() == front
  }
}

test "someone who backs out leaves the grant for another try, however far they got" {
  var venue = TestVenue(1)
  expect venue.play("GRANT 1; WALK 1 in turn={each(40, 85, 100, 160, 200)}; STEP 5000")
    == "granted grant=1, opened, turned_back to=outside"
  expect venue.play("WALK 1 in; STEP 5000") == "admitted grant=1 inside=1, closed"
}

test "the next person gives way to someone who backs out, and the panels reopen for that" {
  var venue = TestVenue(1)
  venue.run("GRANT 1; WALK 1 in stop=200,2000 turn=200; WALK 1 in")
  expect venue.play("STEP 4000") == "opened, closed"
  expect venue.play("STEP 10000")
    == "turned_back to=outside, opened, turned_back to=outside, admitted grant=1 inside=1, closed"
}

test "someone who stands between the panels keeps them open, and keeps the grant" {
  var venue = TestVenue(1)
  venue.run("GRANT 1; WALK 1 in stop=120,60000; STEP 2000; MODE 1 closed")
  expect venue.play("WALK 1 in; STEP 59000") == ""
  expect venue.play("STEP 15000") == "closed, admitted grant=1 inside=1, turned_back to=outside"
}

test "someone who dawdles short of the first beam doesn't keep a grant alive" {
  var venue = TestVenue(1)
  expect venue.play("GRANT 1; WALK 1 in stop=1,11000; STEP 30000")
    == "granted grant=1, opened, unused grant=1, closed, turned_back to=outside"
}

test "someone who starts to leave and turns back is still inside" {
  var venue = TestVenue(1)
  venue.run("MODE 1 both; GRANT 1; WALK 1 in; STEP 5000")
  expect venue.play("WALK 1 out turn=150; STEP 5000") == "opened, turned_back to=inside, closed"
  expect venue.totals().inside == 1
}

// ## Tailgaters and luggage

test "a tailgater who is too close to shut out is reported, and counted as inside" {
  var venue = TestVenue(1)
  expect venue.play("GRANT 1; WALK 1 in; WALK 1 in tailgate; STEP 5000")
    == "granted grant=1, opened, admitted grant=1 inside=1, tailgater inside=2, closed"
}

test "closing panels reverse for a tailgater who pushes in between them" {
  var venue = TestVenue(1)
  venue.run("GRANT 1")
  expect venue.play("WALK 1 in; WALK 1 in tailgate=40; STEP 5000")
    == "opened, reversed, opened, admitted grant=1 inside=1, tailgater inside=2, closed"
}

test "a tailgater who leaves more room is shut out" {
  var venue = TestVenue(1)
  expect venue.play("GRANT 1; WALK 1 in; WALK 1 in tailgate=60; STEP 15000")
    == "granted grant=1, opened, closed, admitted grant=1 inside=1, turned_back to=outside"
}

test "a tailgater doesn't take a grant that's issued after they slip through" {
  var venue = TestVenue(1)
  venue.run("GRANT 1; WALK 1 in; WALK 1 in tailgate; STEP 1600; GRANT 1")
  expect venue.play("WALK 1 in; STEP 5000")
    == "admitted grant=1 inside=1, tailgater inside=2, admitted grant=2 inside=3, closed"
}

test "two people who are pressed together need two grants" {
  var venue = TestVenue(1)
  expect venue.play("GRANT 1; WALK 1 in pair; STEP 5000")
    .ends_with("opened, admitted grant=1 inside=1, tailgater inside=2, closed")
  expect venue.play("GRANT 1; GRANT 1; WALK 1 in pair; STEP 5000")
    .ends_with("opened, admitted grant=2 inside=3, admitted grant=3 inside=4, closed")
}

test "trailing luggage uses no grant" {
  var venue = TestVenue(1)
  venue.run("GRANT 1; GRANT 1")
  expect venue.play("WALK 1 in {each("bag", "bag=20", "bag=80")}; STEP 15000")
    == "opened, admitted grant=1 inside=1, luggage, unused grant=2, closed"
}

test "the panels stay open for luggage at a distance at which they'd shut a person out" {
  var venue = TestVenue(1)
  venue.run("GRANT 1; WALK 1 in bag={each(60, 80)}; STEP 400")
  while venue.totals().luggage == 0 {
    expect venue.status("panels") == "open"
    venue.run_ticks(1)
  }
}

test "an open entry lane shuts on someone who walks out, and reports one who outruns it" {
  var venue = TestVenue(1)
  venue.run("GRANT 1; STEP 400")
  expect venue.play("WALK 1 out tailgate; STEP 13000") == "closed, turned_back to=inside, opened"
  expect venue.play("WALK 1 out tailgate pace=run; STEP 2000")
    == "reversed, opened, wrong_way inside=0"
  expect venue.status("grants") == "1"
}
