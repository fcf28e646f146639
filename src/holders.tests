// What must never happen to generated ticket holders, whatever the rules say. These tests use no
// model, since one would share any mistake in the rules.
import ./orders { Action, Arrival, Person, people_coming_in }
import ./test_venue { TestVenue }

const lane_count = 2
type LaneNumber = Int where 1 <= it <= lane_count

type BusyRounds = List<(Arrival, u8, LaneNumber, Action, u8)> where it.size <= 8

// A companion, or a caller's GRANT or WALK, would break the tie between a grant and its holder.
test "after a scan, a lane that only serves lone ticket holders has no grant to spare" (
  rounds: BusyRounds,
) {
  var venue = TestVenue(lane_count)
  for (arrival, head_start, lane, action, ticks) in rounds {
    venue.run(Arrival { ..arrival, person: Person { ..arrival.person, is_pair: false } }.line())
    venue.expect_no_leftovers(head_start)
    if action is not :grant | :walk(_) { venue.run(action.line(lane)) }
    venue.expect_no_leftovers(ticks)
    venue.run("ALLCLEAR; REPAIR {lane}; MODE {lane} both")
  }

  venue.run("ARRIVE 4")
  venue.expect_no_leftovers(1000)
}

fn TestVenue.expect_no_leftovers(edit self, ticks: Int) {
  for _ in 0..ticks {
    issued = List.filled_by(lane_count, index => @issued(index + 1))
    @run_ticks(1)
    for number in 1..=lane_count {
      lane = @state.lane(number)
      if @issued(number) > issued[number - 1] {
        expect lane.gate.grants.pending() <= lane.crowd.size()
      }
    }
  }
}

fn TestVenue.issued(self, number: Int) -> Int {
  @state.lane(number).gate.grants.issued catch _ { panic("a lane") }
}

// Everyone has a grant of their own, so one who is turned away at the panels has been robbed of it.
test "a scan takes no grant from someone who needs it" (rounds: List<(Arrival, u8, Person, u8)>) {
  var venue = TestVenue(lane_count), entrants = 0, grants = 0
  venue.run("MODE 1 both")
  venue.run("MODE 2 closed")
  for (arrival, head_start, person, ticks) in rounds.first_items(4) {
    holder = Person { ..arrival.person, is_pair: false, stop: none }
    venue.run(Arrival { ..arrival, person: holder }.line())
    if arrival.is_valid() { grants += arrival.size }
    if arrival.is_valid() and holder.turn_at is none { entrants += arrival.size }
    venue.run_ticks(head_start)

    people = people_coming_in(person.script())
    for _ in 0..people { venue.run("GRANT 1") }
    venue.run(Action.walk(Person { ..person, stop: none }).line(1))
    grants += people
    if person.turn_at is none { entrants += people }
    venue.run_ticks(ticks)
  }

  venue.run_ticks(10_000)
  totals = venue.totals()
  expect (totals.admitted, totals.tailgaters, totals.granted) == (entrants, 0, grants)
}

type FewPeople = List<(Person, u8)> where it.size <= 4

// Once a holder has stepped in, only someone ahead of them can hold them up. Those who are
// leaving are never ahead, so whatever delay there is has to show as a wait.
test "a holder's wait is how much later they get in than they would have at an idle lane" (
  leavers: FewPeople,
  is_evacuated: Bool,
) {
  var idle = TestVenue(lane_count), busy = TestVenue(lane_count)
  idle.run("ARRIVE 1")
  for line in ["MODE 1 both", "MODE 2 closed", "ARRIVE 1"] { busy.run(line) }
  for (person, ticks) in leavers {
    busy.run(Action.walk(Person { ..person, from: :inside }).line(1))
    for _ in 0..ticks % 64 {
      if busy.entered() == 0 { busy.run_ticks(1) }
    }
  }

  if is_evacuated and busy.totals().granted == 0 {
    busy.run("EVACUATE")
    busy.run_ticks(100)
    busy.run("ALLCLEAR")
  }

  delay = busy.time_of_entry() - idle.time_of_entry()
  expect busy.state.concourse.entered.longest == delay
}

fn TestVenue.entered(self) -> Int { @state.concourse.entered.people }

fn TestVenue.time_of_entry(edit self) -> Int {
  while @entered() == 0 { @run_ticks(1) }
  @state.time_ms()
}

// With `dawdle`, they stop short of the first beam for that many seconds, so a grant can lapse.
type Dawdle = Int where 1 <= it <= 15
type Parties = List<(Arrival, Dawdle?)> where it.size <= 4

test "however ticket holders behave, they all get in or go home in the end" (parties: Parties) {
  var venue = TestVenue(lane_count)
  for (arrival, dawdle) in parties {
    if dawdle is some(seconds) {
      prompt = Arrival { ..arrival, person: Person { ..arrival.person, stop: none } }
      venue.run("{prompt.line()} stop=1,{1000 * seconds}")
    } else {
      venue.run(arrival.line())
    }
  }

  sent = venue.state.concourse.sent

  // This is time for each to stop, give up at the panels and try again, one after another.
  deadline = 60_000 * sent
  while venue.entered() + venue.state.concourse.gone < sent {
    expect venue.state.time_ms() < deadline
    venue.run_ticks(50)
  }
}
