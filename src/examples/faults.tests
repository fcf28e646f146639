// Examples of failed beams and motors, and of repairs.
import ../test_venue { TestVenue }

test "a lane with a fault lets nobody through until it's repaired" {
  var venue = TestVenue(1)
  part = each("motor", "beam0", "beam9", "beam19")
  expect venue.send("MODE 1 both; FAULT 1 {part}; GRANT 1") == "ERR out_of_service"
  expect venue.status("faults") == part
  expect venue.play("WALK 1 out; STEP 15000") == "turned_back to=inside"
  expect venue.play("REPAIR 1; WALK 1 out; STEP 5000")
    == "repaired, opened, exited inside=0, closed"
}

test "faults add up, and one repair mends them all" {
  var venue = TestVenue(2)
  venue.run("FAULT 1 beam12; FAULT 1 motor; FAULT 1 beam3; FAULT 1 beam3; FAULT 2 beam0")
  expect venue.status("faults") == "motor,beam3,beam12"
  venue.run("REPAIR 1")
  expect (venue.status("faults"), venue.status("faults", 2)) == ("none", "beam0")
}

test "open panels stay open while a beam beside them has failed" {
  var venue = TestVenue(1)
  beam = each(0..20)
  venue.run("GRANT 1; STEP 400; FAULT 1 beam{beam}; STEP 20000")
  expect venue.status("panels") == if 8 <= beam <= 11 { "open" } else { "closed" }
}

test "a failed motor leaves the panels where they are, and whoever walks in is reported" {
  var venue = TestVenue(1)
  venue.run("GRANT 1; STEP 300; FAULT 1 motor")
  expect venue.play("WALK 1 in tailgate; STEP 15000") == "tailgater inside=1, unused grant=1"
  expect venue.status("panels") == "ajar"
}

test "people and luggage are still counted out past any one failed beam" {
  var venue = TestVenue(1)
  venue.run("FAULT 1 beam{each(0..20)}; EVACUATE")
  walk = "WALK 1 out count=2 tailgate pace={each("normal", "run")}"
  venue.run("{walk}; {walk} bag=20; {walk} pair; STEP 12000")
  expect (venue.totals().exited, venue.totals().luggage, venue.totals().turned_back) == (8, 2, 0)
}

test "a case that's pulled past two failed beams doesn't use the next person's grant" {
  var venue = TestVenue(1)
  venue.run("GRANT 1; GRANT 1; WALK 1 in bag=80; STEP 1000; FAULT 1 beam0; FAULT 1 beam1")
  expect venue.play("STEP 700; REPAIR 1; STEP 8000")
    == "repaired, admitted grant=1 inside=1, luggage"
}

test "someone who backs out with a case past two failed beams keeps their grant" {
  var venue = TestVenue(1)
  venue.run("GRANT 1; WALK 1 in bag=20 turn=200; STEP 1000")
  venue.run("FAULT 1 beam12; FAULT 1 beam13; STEP 5000")
  expect venue.send("TOTALS")
    .starts_with("OK inside=0 admitted=0 tailgaters=0 exited=0 wrong_way=0 turned_back=1 ")
  expect venue.status("grants") == "1"
}

test "people who are close together are counted out past two failed beams in a row" {
  var venue = TestVenue(1)
  beam = each(0..19)
  venue.run("FAULT 1 beam{beam}; FAULT 1 beam{beam + 1}; EVACUATE")
  expect venue.play("WALK 1 out count=3 tailgate; STEP 8000")
    == "opened, exited inside=0, exited inside=0, exited inside=0"
}

test "someone who waits for two beams beside the panels to be repaired isn't then accused" {
  var venue = TestVenue(1)
  venue.run("MODE 1 both; GRANT 1; FAULT 1 beam8; FAULT 1 beam9; WALK 1 in; STEP 2000")
  expect venue.play("REPAIR 1; STEP 5000") == "repaired, opened, admitted grant=1 inside=1, closed"
  venue.run("FAULT 1 beam11; FAULT 1 beam10; WALK 1 out; STEP 2000")
  expect venue.play("REPAIR 1; STEP 5000") == "repaired, opened, exited inside=0, closed"
}

// These beams hide the gap between a case and the foot behind it, so the two look like a person.
const misread_case = "GRANT 1; WALK 1 in bag=51; WALK 1 in turn=20; STEP 1000; "
  + "FAULT 1 beam2; FAULT 1 beam3; FAULT 1 beam4"

test "a lane isn't jammed for good when failed beams make it shut out someone's luggage" {
  var venue = TestVenue(1)
  venue.run("{misread_case}; STEP 2000")
  expect venue.status("panels") == "closed" and venue.status("beams") == "......##......####.."
  expect venue.play("REPAIR 1; STEP 11000").contains("admitted grant=1 inside=1")
  expect venue.status("walkers") == "0"
}

test "someone who is shut in by a fault waits for the repair, however long that takes" {
  var venue = TestVenue(1)
  venue.run("GRANT 1; WALK 1 in stop=200,2000 turn=200; WALK 1 in; STEP 4000; FAULT 1 motor")
  expect venue.play("STEP 60000") == "turned_back to=outside"  // The one behind gives way.
  expect venue.play("REPAIR 1; STEP 10000")
    == "repaired, opened, turned_back to=outside, admitted grant=1 inside=1, closed"
}

test "a steward comes ten seconds after the repair, and not before it" {
  var venue = TestVenue(1)
  venue.run("{misread_case}; STEP 60000")
  venue.run("REPAIR 1; STEP 9980")
  expect venue.status("walkers") == "1"
  venue.run("STEP 20")
  expect venue.status("walkers") == "0" and venue.totals().inside == 1
}
