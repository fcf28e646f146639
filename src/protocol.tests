// Which arguments the parser refuses.
import ./test_venue { TestVenue }

test "bad arguments are refused" {
  var venue = TestVenue(2)
  expect venue.send(each("STATUS 0", "STATUS 3", "MODE 3 in")) == "ERR no_such_lane"
  for line in [
    "STATUS",
    "STATUS -1",
    "STATUS 99999999999999999999",
    "MODE 1",
    "EVACUATE 1",
    "WALK 1",
    "WALK 1 up",
    "WALK 1 in count=0",
    "WALK 1 in count=10001",
    "WALK 1 in count=1 count=2",
    "WALK 1 in pace",
    "WALK 1 in hat",
    "WALK 1 in turn=0",
    "WALK 1 in turn=201",
    "WALK 1 in stop=100",
    "WALK 1 in stop=100,0",
    "WALK 1 in bag=19",
    "WALK 1 in tailgate=81",
    "WALK 1 in pair=2",
    "FAULT 1 beam",
    "FAULT 1 beam20",
    "FAULT 1 lamp",
    "STEP 0",
    "STEP 30",
    "STEP 3600020",
  ] {
    expect venue.send(line) == "ERR bad_arguments"
  }
}

expect parse("STEP 3600000") == :step(180_000)
