// What all the lanes have counted.
import ./events { Event }

// How many people the venue is licensed for.
pub type Capacity = Int where 0 <= it <= 1_000_000

pub type Totals {
  pub readonly inside: Size = 0,
  pub readonly admitted: Size = 0,
  pub readonly tailgaters: Size = 0,
  pub readonly exited: Size = 0,
  pub readonly wrong_way: Size = 0,
  pub readonly turned_back: Size = 0,
  pub readonly luggage: Size = 0,
  pub readonly granted: Size = 0,
  pub readonly unused: Size = 0,
}

pub fn Totals.new() -> Totals { Totals {} }

pub fn Totals.places_left(self, capacity: Capacity) -> Size {
  pending = @granted - @admitted - @unused
  max(capacity - @inside - pending, 0)
}

pub fn Totals.record(edit self, event: Event) {
  // **The number inside** changes only by a passage, and then by one, unless it would go below 0.
  claim @inside == match event {
    :passage(:admitted(_)) | :passage(:tailgater) => old @inside + 1
    :passage(:exited) | :passage(:wrong_way) => max(old @inside - 1, 0)
    else => old @inside
  }

  match event {
    :passage(passage) => @record_passage(passage)
    :turned_back(_) => @turned_back += 1
    :luggage => @luggage += 1
    :granted(_) => @granted += 1
    :unused(_) => @unused += 1
    :rejected | :opened | :closed | :reversed => {}
    :mode_set(_) | :fault(_) | :repaired | :evacuation | :all_clear | :capacity_set(_) => {}
  }
}

fn Totals.record_passage(edit self, passage: events.Passage) {
  match passage {
    :admitted(_) => @admitted += 1
    :tailgater => @tailgaters += 1
    :exited => @exited += 1
    :wrong_way => @wrong_way += 1
  }

  match passage {
    :admitted(_) | :tailgater => @inside += 1
    // Someone who leaves an empty venue was never counted in, and mustn't hide a later arrival.
    :exited | :wrong_way => if @inside > 0 { @inside -= 1 }
  }
}
