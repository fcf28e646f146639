// The latest events, numbered from 1. Each watcher keeps its own place here, so a slow one holds
// up nobody, and one that reconnects can carry on where it stopped.
import shared_state { Queue, Visitor }
import ./events { Event }

pub const default_capacity = 200_000
const page_size = 500

// `lane` is none for an event that concerns them all. `inside` is the number after the event.
pub data Entry { time_ms: Int, lane: Int?, event: Event, inside: Size }

pub type Journal {
  capacity: Size,
  entries: Queue<Entry> = Queue(),
  first_number: Int = 1,
  pub readonly history: ProofOnly<List<Entry>> = proof_only([]),  // every entry, however old
}

// Lines to send to a watcher, and the number of the event that follows them.
pub data Page { text: Text, next_number: Int }

pub fn Journal.new(capacity: Size = default_capacity) -> Journal { Journal { capacity } }

pub fn Journal.visit_tables(edit self, edit visitor: Visitor) { @entries.visit(edit visitor) }

pub fn Journal.next_number(self) -> Int { @first_number + @entries.size() }

pub fn Journal.add(edit self, entry: Entry) {
  // That the queue holds the end of this history is only tested.
  claim @history == old @history + [entry]

  @history = proof_only(@history + [entry])
  @entries.push_back(entry)
  if @entries.size() > @capacity {
    @entries.pop_front()
    @first_number += 1
  }
}

pub fn Journal.page_from(self, start: Int) -> Page {
  if start < @first_number {
    return Page { text: "MISSED {@first_number - start}\n", next_number: @first_number }
  }

  end = min(start + page_size, @next_number())
  var text = ""
  for number in start..end {
    entry = @entries.get(number - @first_number) else panic("the page is inside the journal")
    lane: Text = if entry.lane is some(only) { "{only}" } else { "all" }
    text.add("EVENT {number} time={entry.time_ms} lane={lane} {entry.event.describe()}")
    if entry.event is :passage(_) { text.add(" inside={entry.inside}") }
    text.push('\n')
  }

  Page { text, next_number: end }
}
