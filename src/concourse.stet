// Where every ticket holder is, from when they're sent until they've entered or gone home.
import shared_state { Table, Visitor }
import ./holders { Holder, Line, Ticket }
import ./refusal { Refusal }
import ./ticks { ms_per_tick }
import ./waits { Waits }
import ./walker { Outcome, Script }

const max_holders = 100_000

pub type PartySize = Int where 1 <= it <= max_holders

// Those whom one ARRIVE sends.
pub data Party { size: PartySize, over_ticks: Size = 0, ticket: Ticket = Ticket {} }

// `start` is a tick.
pub data Scan { holder: Holder, ticket: Ticket, start: Size }

// The tick in which its time is up.
pub fn Scan.end(self) -> Int { @start + @ticket.scan_ticks }

// How they walk in, once their ticket has been accepted.
pub fn Scan.script(self) -> Script { Script { ..@ticket.script, holder: @holder.number } }

// How many ticks they waited in all, if this was their last scan: in the line, and then at the
// lane. Nobody can step in before the tick after their grant.
fn Scan.wait(self, stepped_in: Int) -> Int {
  granted = @end()
  (@start - @holder.arrival) + (stepped_in - (granted + 1))
}

pub type Concourse {
  pub readonly sent: Size = 0,
  tickets: Table<Int, Ticket> = Table(),  // by their holders' numbers, while those are on their way
  pub readonly expected: Line = Line(),
  pub readonly waiting: Line = Line(),
  pub readonly readers: List<Scan?>,  // one for each lane
  walking: List<Scan> = [],           // the last scan of each who is in a lane or its queue
  pub readonly entered: Waits = Waits(),
  pub readonly gone: Size = 0,
  pub readonly longest_line: Size = 0,
}
  // **Nobody is lost or counted twice.**
  claim @sent == @expected.size() + @waiting.size() + @at_lanes() + @entered.people + @gone
  claim every method except [send] { @sent == old @sent }
  // Nobody comes back from inside, or from home.
  claim every method {
    @entered.people >= old @entered.people and @gone >= old @gone
  }

pub fn Concourse.new(lane_count: Size) -> Concourse {
  Concourse { readers: List.filled(lane_count, none) }
}

pub fn Concourse.visit_tables(edit self, edit visitor: Visitor) {
  @tickets.visit(edit visitor)
  @expected.visit_tables(edit visitor)
  @waiting.visit_tables(edit visitor)
  @entered.visit_tables(edit visitor)
}

pub fn Concourse.at_lanes(self) -> Int { @readers.count(scan => scan is not none) + @walking.size }

// ## Arriving

pub fn Concourse.send(edit self, party: Party, now: Size) {
  claim succeeds == (old @sent - @entered.people - @gone + party.size <= 100_000)
  claim if succeeds {
    @sent == old @sent + party.size and @expected.size() == old @expected.size() + party.size
  }

  on_their_way = @expected.size() + @waiting.size() + @at_lanes()
  if on_their_way + party.size > max_holders { fail Refusal.crowd_full }
  for index in 0..party.size {
    @tickets.put(@sent, party.ticket)
    @expected.join(Holder {
      arrival: now + index * party.over_ticks / party.size + 1,
      number: @sent,
    })

    @sent += 1
  }
}

pub fn Concourse.receive_arrivals(edit self, now: Size) {
  while @expected.first() is some(next) and next.arrival <= now {
    @waiting.join(@expected.take_first())
  }
}

pub fn Concourse.measure_line(edit self) { @longest_line = max(@longest_line, @waiting.size()) }

// ## Scanning

// The head of the line takes a reader that nobody is using.
pub fn Concourse.start_scan(edit self, reader: Size, now: Size) {
  require @readers[reader] is none

  holder = @waiting.take_first()
  @readers[reader] = Scan { holder, ticket: @tickets.at(holder.number), start: now }
}

pub fn Concourse.break_off_scan(edit self, reader: Size) {
  scan = @readers[reader].take() else panic("someone is scanning")
  @waiting.join(scan.holder)
}

pub fn Concourse.finish_scan(edit self, reader: Size) {
  claim every i, scan in @readers {
    scan == if i == reader { none } else { (old @readers)[i] }
  }

  scan = @readers[reader].take() else panic("someone is scanning")
  if scan.ticket.is_valid {
    @walking.push(scan)
  } else {
    @tickets.remove(scan.holder.number)
    @gone += 1
  }
}

// ## Leaving a lane

// Moves a holder who has left a lane or its queue to where they go next. Only one who has to scan
// again keeps a ticket.
pub fn Concourse.move_on_or_retry(edit self, outcome: Outcome, now: Size) {
  index = @walking.find_where(scan => scan.holder.number == outcome.holder)
    else panic("they were in a lane or its queue")
  scan = @walking.swap_remove(index)
  match outcome.fate {
    :entered(ticks_in_lane) =>
      @entered.add(scan.wait(stepped_in: now - ticks_in_lane) * ms_per_tick)
    :gone_home => @gone += 1
    :back_in_line => @waiting.join(scan.holder)
  }

  if outcome.fate is :back_in_line {
    @tickets.put(outcome.holder, scan.ticket.for_another_try())
  } else {
    @tickets.remove(outcome.holder)
  }
}
