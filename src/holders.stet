// Ticket holders, and the order in which they're served.
import shared_state { PriorityQueue, Visitor }
import ./ticks { ticks_per_second }
import ./walker { Script }

// How a ticket scans, and how its holder then walks.
pub data Ticket {
  is_valid: Bool = true,
  scan_ticks: Size = ticks_per_second,
  script: Script = Script { from: :outside },
}

// A holder who scans again walks without their stop. A stop that let one grant lapse would let them
// all, and hold up the line for ever.
pub fn Ticket.for_another_try(self) -> Ticket {
  Ticket { ..self, script: Script { ..@script, stop: none } }
}

// `arrival` is a tick. They're numbered as they're sent, so the order of these fields gives a tie
// to the earlier ARRIVE, and then to the earlier person in it.
pub data Holder { arrival: Size, number: Size }

Holder is Ordered

// Holders in order of arrival, whenever they joined.
pub type Line {
  holders: PriorityQueue<Holder> = PriorityQueue(),
  count: Size = 0,  // The queue makes no claims about its own size.
}

pub fn Line.new() -> Line { Line {} }

pub fn Line.visit_tables(edit self, edit visitor: Visitor) { @holders.visit(edit visitor) }

pub fn Line.size(self) -> Size { @count }

pub fn Line.first(self) -> Holder? { @holders.first() }

pub fn Line.join(edit self, holder: Holder) {
  @holders.push(holder)
  @count += 1
}

pub fn Line.take_first(edit self) -> Holder {
  @count -= 1
  @holders.pop() else panic("the line isn't empty")
}
