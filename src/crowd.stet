// The people at one lane, which is only wide enough for single file. The gate knows nothing of
// them but the beams that they block.
import shared_state { Visitor }
import ./beams { Beams, beam_count }
import ./lane_queue { LaneQueue }
import ./refusal { Refusal }
import ./walker { Outcome, Script, View, Walker, min_gap }

const max_queue = 10_000

pub type Headcount = Int where 1 <= it <= max_queue

pub type Crowd {
  pub readonly walkers: List<Walker> = [],  // in the lane, all from one end, earliest first
  pub readonly queue: LaneQueue = LaneQueue(),
}

pub fn Crowd.new() -> Crowd { Crowd {} }

pub fn Crowd.visit_tables(edit self, edit visitor: Visitor) { @queue.visit_tables(edit visitor) }

// How many scripts haven't finished.
pub fn Crowd.size(self) -> Int { @walkers.size + @queue.scripts.size() }

pub fn Crowd.has_queue(self) -> Bool { not @queue.scripts.is_empty() }

pub fn Crowd.has_room_for(self, count: Headcount) -> Bool { @size() + count <= max_queue }

pub fn Crowd.add(edit self, script: Script, count: Headcount) {
  if not @has_room_for(count) { fail Refusal.queue_full }
  @queue.push_back(script, count)
}

// How many people are coming in, and have yet to get permission at the panels.
pub fn Crowd.entrants_to_come(self) -> Int {
  @queue.entrants + @walkers.sum(walker => walker.entrants_to_come())
}

pub fn Crowd.blocked_beams(self) -> Beams {
  var blocked = [false; beam_count]
  for walker in @walkers { walker.block_beams(edit blocked) }
  blocked
}

// The beams of those who have reached the panels, and are going on.
pub fn Crowd.passing_beams(self) -> Beams {
  var blocked = [false; beam_count]
  for walker in @walkers {
    if walker.heading is :onward and walker.has_reached_panels() {
      walker.block_beams(edit blocked)
    }
  }

  blocked
}

// Returns what became of the ticket holders who are no longer in the lane or its queue.
pub fn Crowd.tick(edit self, view: View) -> List<Outcome> {
  var outcomes = List<Outcome>()
  @move_walkers(view)
  @requeue_after_giving_way()
  @remove_departed(edit outcomes)
  if view.is_evacuating and @queue.entrants > 0 { @send_entrants_back(edit outcomes) }
  @let_next_in()
  outcomes
}

fn Crowd.move_walkers(edit self, view: View) {
  for index in 0..@walkers.size {
    if index > 0 and @walkers[index - 1].heading is not :onward { @walkers[index].give_way() }
    room = @room_for(index)
    @walkers[index].step(view, room)
  }
}

// Returns how far a walker can go before they're too close to another, or none if the way is clear.
fn Crowd.room_for(self, index: Size) -> Int? {
  walker = @walkers[index]
  if walker.heading is :onward {
    gap = walker.script.following_gap()
    @walkers.get(index - 1).map(ahead => ahead.rear() - walker.front - gap)
  } else {
    @walkers.get(index + 1).map(behind => walker.rear() - behind.front - min_gap)
  }
}

// The last one in is the first one back out, so they rejoin the queue in their old order.
fn Crowd.requeue_after_giving_way(edit self) {
  if @walkers.last() is some(last) and last.heading is :giving_way and last.has_left() {
    @queue.push_front(last.script)
  }
}

fn Crowd.remove_departed(edit self, edit outcomes: List<Outcome>) {
  // This test is only for speed, since in most ticks nobody leaves.
  if not @walkers.any(walker => walker.has_left()) { return }

  for walker in @walkers {
    if walker.script.holder is some(holder)
        and walker.has_left()
        and walker.heading is not :giving_way {
      outcomes.push(Outcome { holder, fate: walker.fate() })
    }
  }

  @walkers.retain(walker => not walker.has_left())
}

fn Crowd.send_entrants_back(edit self, edit outcomes: List<Outcome>) {
  for holder in @queue.remove_entrants() { outcomes.push(Outcome { holder, fate: :back_in_line }) }
}

fn Crowd.let_next_in(edit self) {
  if @queue.scripts.first() is some(next) and @may_step_in(next) {
    @walkers.push(Walker(@queue.take_first()))
  }
}

// All but tailgaters wait outside the lane until the one before them has been let through.
fn Crowd.may_step_in(self, script: Script) -> Bool {
  last = @walkers.last() else return true
  last.script.from == script.from
    and last.heading is :onward
    and last.rear() >= script.following_gap()
    and (last.has_reached_panels() or script.tailgate_gap is not none)
}
