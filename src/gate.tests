// How many beams a case is pulled in by. From 22 on, it has left by the far end.
type Depth = Int where 1 <= it <= 25

test "whichever beams fail, a case is never taken for a person" (
  from: Side,
  depth: Depth,
  failed_on_way_in: Beams,
  failed_on_way_back: Beams,
) {
  var gate = Gate()
  way_in = List.filled_by(depth + 1, front => front)
  for (fronts, failed) in [(way_in, failed_on_way_in), (way_in.reversed(), failed_on_way_back)] {
    gate.repair()
    for beam, has_failed in failed {
      if has_failed { gate.break_part(:beam(beam)) }
    }

    for front in fronts {
      var blocked = [false; 20]
      for beam in 0..20 {
        blocked[beams.counted_from(from, beam)] = front - 2 <= beam < front
      }

      expect not gate.tick(blocked, false).any(event => event is :passage(_) | :turned_back(_))
    }
  }
}
