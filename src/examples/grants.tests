// Examples of making grants, and of their lapsing.
import ../test_venue { TestVenue }

test "a grant opens its own lane, and is reported if nobody comes in ten seconds" {
  var venue = TestVenue(2)
  expect venue.play("GRANT 1; STEP 5000; GRANT 1; STEP 4980")
    == "granted grant=1, opened, granted grant=2"
  expect venue.status("panels", 2) == "closed"
  expect venue.play("STEP 20") == "unused grant=1"
  expect venue.play("STEP 4980") == ""
  expect venue.play("STEP 400") == "unused grant=2, closed"
}

test "a lane that isn't set for entry takes no grant, and lets those that it has lapse" {
  var venue = TestVenue(1)
  expect venue.send("GRANT 1; MODE 1 {each("out", "closed")}; GRANT 1") == "ERR no_entry"
  expect venue.play("STEP 10000") == "unused grant=1"
}

test "a lane holds a thousand grants" {
  var venue = TestVenue(1)
  for number in 1..=1000 { expect venue.send("GRANT 1") == "OK grant={number}" }
  expect venue.send("GRANT 1") == "ERR too_many_grants"
}
