// The people who are waiting to step into one lane, from either end.
import shared_state { Queue, Visitor }
import ./walker { Script }

pub type LaneQueue {
  pub readonly scripts: Queue<Script> = Queue(),
  pub readonly entrants: Size = 0,  // how many people they'd bring in, which saves a search
}

pub fn LaneQueue.new() -> LaneQueue { LaneQueue {} }

pub fn LaneQueue.visit_tables(edit self, edit visitor: Visitor) { @scripts.visit(edit visitor) }

pub fn LaneQueue.push_back(edit self, script: Script, count: Size) {
  for _ in 0..count { @scripts.push_back(script) }
  @entrants += count * script.entrants()
}

pub fn LaneQueue.push_front(edit self, script: Script) {
  @scripts.push_front(script)
  @entrants += script.entrants()
}

pub fn LaneQueue.take_first(edit self) -> Script {
  script = @scripts.pop_front() else panic("the queue isn't empty")
  @entrants -= script.entrants()
  script
}

// Removes all who were to come in, and returns the numbers of the ticket holders among them.
pub fn LaneQueue.remove_entrants(edit self) -> List<Size> {
  var holders = List<Size>()
  @scripts.each(script => if script.is_inbound() and script.holder is some(holder) {
    holders.push(holder)
  })

  @scripts.retain(script => not script.is_inbound())
  @entrants = 0
  holders
}
