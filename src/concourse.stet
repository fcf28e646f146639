// Where every ticket holder is, from when they're sent until they've entered or gone home.
import shared_state { Table, Visitor }
import ./holders { Holder, Line, Ticket }
import ./refusal { Refusal }

const max_holders = 100_000

pub type PartySize = Int where 1 <= it <= max_holders

// Those whom one ARRIVE sends.
pub data Party { size: PartySize, over_ticks: Size = 0, ticket: Ticket = Ticket {} }

pub type Concourse {
  pub readonly sent: Size = 0,
  tickets: Table<Int, Ticket> = Table(),  // by their holders' numbers, while those are on their way
  pub readonly expected: Line = Line(),
  pub readonly waiting: Line = Line(),
  pub readonly longest_line: Size = 0,
}

pub fn Concourse.new() -> Concourse { Concourse {} }

pub fn Concourse.visit_tables(edit self, edit visitor: Visitor) {
  @tickets.visit(edit visitor)
  @expected.visit_tables(edit visitor)
  @waiting.visit_tables(edit visitor)
}

pub fn Concourse.send(edit self, party: Party, now: Size) {
  if @expected.size() + @waiting.size() + party.size > max_holders { fail Refusal.crowd_full }
  for index in 0..party.size {
    @tickets.put(@sent, party.ticket)
    @expected.join(Holder {
      arrival: now + index * party.over_ticks / party.size + 1,
      number: @sent,
    })

    @sent += 1
  }
}

pub fn Concourse.receive_arrivals(edit self, now: Size) {
  while @expected.first() is some(next) and next.arrival <= now {
    @waiting.join(@expected.take_first())
  }
}

pub fn Concourse.measure_line(edit self) { @longest_line = max(@longest_line, @waiting.size()) }
