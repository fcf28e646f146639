// A lane's row of light beams. They're numbered from the outside, and the panels are in the middle:
//
//     outside   0 1 2 3 4 5 6 7 [8 9 | 10 11] 12 13 14 15 16 17 18 19   inside
//
// The beams in brackets are beside the panels, and cover the space that those swing through.

pub const beam_count = 20

// How many beams lie between either end and the first beam that's beside the panels.
pub const approach_beams = 8

pub type Beam = Int where 0 <= it < beam_count

// One flag for each beam.
pub type Beams = [Bool; beam_count]

pub type Side = outside | inside

// A run of neighboring beams that are all blocked.
pub data Shadow { first: Beam, last: Beam } where first <= last

// Failed beams at a shadow's edges are only guessed to be blocked, so together they count as one.
pub fn Shadow.width(self, failed: Beams) -> Size {
  has_failed = failed[@first..@last + 1]
  first_working = has_failed.find_where(flag => not flag) else return 1
  last_working = has_failed.find_last_where(flag => not flag) else panic("one of them works")
  min(has_failed.size, last_working - first_working + 2)
}

pub fn Shadow.nearer_end(self) -> Side {
  if @first + @last < beam_count { :outside } else { :inside }
}

// Renumbers a beam as it's met by someone who comes from `side`.
pub fn counted_from(side: Side, beam: Beam) -> Beam {
  match side {
    :outside => beam
    :inside => beam_count - 1 - beam
  }
}

pub fn any_beside_panels(flags: Beams) -> Bool {
  claim result == (flags[8] or flags[9] or flags[10] or flags[11])

  flags[approach_beams..beam_count - approach_beams].has(true)
}

// Replaces the reading of each failed beam with that of the nearest one that works, so that people
// can still be counted. A tie goes to the beam nearer the panels. One that's beside them is only
// read as another that is, or someone who is waiting at them would seem to have stepped in between.
pub fn bridge(blocked: Beams, failed: Beams) -> Beams {
  claim if not blocked.has(true) { not result.has(true) }
  claim every beam in 0..beam_count { failed[beam] or result[beam] == blocked[beam] }

  // Nobody seems to be between the panels, where permission is decided, unless someone is.
  claim if any_beside_panels(result) { any_beside_panels(blocked) }

  var bridged = blocked
  for beam in 0..beam_count {
    if failed[beam] {
      bridged[beam] = nearest_working(beam, failed) is some(other) and blocked[other]
    }
  }

  bridged
}

fn nearest_working(beam: Beam, failed: Beams) -> Beam? {
  toward_panels = if beam < beam_count / 2 { 1 } else { -1 }
  margin = if approach_beams <= beam < beam_count - approach_beams { approach_beams } else { 0 }
  for distance in 1..beam_count {
    for other in [beam + distance * toward_panels, beam - distance * toward_panels] {
      if margin <= other < beam_count - margin and not failed[other] { return other }
    }
  }

  none
}

// A blind spot is two or more failed beams in a row. That can hide the gap between two people.
pub fn is_in_blind_spot(beam: Beam, failed: Beams) -> Bool {
  failed[beam] and (failed.get(beam - 1) == true or failed.get(beam + 1) == true)
}

pub fn shadows(blocked: Beams) -> List<Shadow> {
  claim result.is_empty() == not blocked.has(true)

  var found = List<Shadow>(), first = 0
  for beam in 0..beam_count {
    if not blocked[beam] {
      first = beam + 1
    } else if beam == beam_count - 1 or not blocked[beam + 1] {
      found.push(Shadow { first, last: beam })
    }
  }

  found
}
