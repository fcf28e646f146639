// Works out what is moving through a lane from the order in which its beams break and clear.
import ./beams { Beam, Beams, Shadow, Side, approach_beams, beam_count }

// What the gate decided as a figure reached the panels.
pub data Crossing { people: Size, permitted: Size } where permitted <= people

// Something that has been followed since it first cast a shadow.
pub data Figure {
  from: Side,
  shadow: Shadow,
  widest: Size,  // the most beams that it has blocked at once
  crossing: Crossing? = none,
}

// A case blocks two beams, a person four, and two people who are pressed together eight. Failed
// beams can make any of them one wider or narrower.
table people_in(width: Size) -> Size {
  0..=3 => 0
  4..=6 => 1
  else  => 2
}

// This is 0 for luggage, and for someone who has only put a foot in.
pub fn Figure.people(self) -> Size { people_in(@widest) }

// The furthest beam that it blocks, counting from the end at which it came in.
pub fn Figure.progress(self) -> Beam {
  max(beams.counted_from(@from, @shadow.first), beams.counted_from(@from, @shadow.last))
}

pub fn Figure.has_reached_panels(self) -> Bool { @progress() >= approach_beams }

pub fn Figure.grants_held(self) -> Size {
  if @from is :outside and @crossing is some(crossing) { crossing.permitted } else { 0 }
}

pub spec fn held_by(figures: [Figure]) -> Int { figures.sum(figure => figure.grants_held()) }

// For a figure that's gone, this tells a passage from backing out.
pub fn Figure.is_on_far_side(self) -> Bool { @shadow.nearer_end() != @from }

// Only what is still coming into the lane can grow by more than a failed beam accounts for.
fn Figure.is_only_part_of(self, shadow: Shadow, failed: Beams) -> Bool {
  overlaps = shadow.first <= @shadow.last and @shadow.first <= shadow.last
  rear = min(beams.counted_from(@from, @shadow.first), beams.counted_from(@from, @shadow.last))
  overlaps and rear > 0 and shadow.width(failed) > @widest + 1
}

// In one reading, two things on either side of a blind spot look like one that stands across it.
// This tells them apart by what was there before, and clears the blind spots that hide a gap.
pub fn reopen_gaps(figures: [Figure], bridged: Beams, failed: Beams) -> Beams {
  claim every beam in 0..beam_count {
    result[beam] == bridged[beam] or (failed[beam] and not result[beam])
  }

  if not failed.has(true) { return bridged }
  var reading = bridged
  for shadow in beams.shadows(bridged) {
    if not figures.any(figure => figure.is_only_part_of(shadow, failed)) { continue }
    for beam in shadow.first..shadow.last + 1 {
      if beams.is_in_blind_spot(beam, failed) { reading[beam] = false }
    }
  }

  reading
}

// The figures that have no shadow in a new reading.
pub spec fn vanished(figures: [Figure], shadows: [Shadow]) -> [Figure] {
  figures.filter(figure => successor(figure.shadow, figures, shadows) is none)
}

// Moves each figure to its shadow in a new reading, and adds a figure for each shadow that's new.
// Removes and returns those that cast a shadow no more.
pub fn follow(edit figures: List<Figure>, shadows: [Shadow], failed: Beams) -> List<Figure> {
  claim held_by(figures) + held_by(result) == held_by(old figures)
  claim result == vanished(old figures, shadows)
  claim figures.is_empty() == shadows.is_empty()

  var present = List<Figure>(), gone = List<Figure>()
  for index, figure in figures {
    invariant held_by(present) + held_by(gone) == held_by(figures[..index])
    invariant gone
      == figures[..index].filter(each => successor(each.shadow, figures, shadows) is none)

    if successor(figure.shadow, figures, shadows) is some(shadow) {
      present.push(Figure { ..figure, shadow, widest: max(figure.widest, shadow.width(failed)) })
    } else {
      gone.push(figure)
    }
  }

  for shadow in shadows {
    if not present.any(figure => figure.shadow == shadow) {
      present.push(Figure { from: shadow.nearer_end(), shadow, widest: shadow.width(failed) })
    }
  }

  figures = present
  gone
}

// Nothing moves by more than a beam in a tick, so the new shadow touches the previous one. The two
// also have to be each other's closest, or a figure that leaves could take its follower's shadow.
fn successor(previous: Shadow, figures: [Figure], shadows: [Shadow]) -> Shadow? {
  next = try shadows.min_by(shadow => distance(previous, shadow))
  closest = try figures.min_by(figure => distance(figure.shadow, next))
  touches = next.first <= previous.last + 1 and previous.first <= next.last + 1
  if touches and closest.shadow == previous { next } else { none }
}

fn distance(a: Shadow, b: Shadow) -> Int { (a.first - b.first).abs() + (a.last - b.last).abs() }
