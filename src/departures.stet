// What a gate owes for a figure that has left its lane. Only claims use this, and it's kept apart
// from the code that it checks.
import ./events { Event }
import ./tracker { Figure }

// Whether a figure is nearer to the end at which it came in than to the other.
pub spec fn is_on_own_side(figure: Figure) -> Bool {
  (figure.shadow.first + figure.shadow.last < 20) == (figure.from is :outside)
}

// For a figure that has left. One that was never judged didn't get as far as the panels.
spec fn has_backed_out(figure: Figure) -> Bool { is_on_own_side(figure) or figure.crossing is none }

pub spec fn grants_used(figure: Figure) -> Int {
  if has_backed_out(figure) { 0 } else { figure.grants_held() }
}

// Whether an event tells of someone or something that left the lane, other than by an admission.
pub spec fn is_sighting(event: Event) -> Bool {
  event is :passage(:tailgater)
    | :passage(:exited)
    | :passage(:wrong_way)
    | :luggage
    | :turned_back(_)
}

// How often such an event has to be reported for a figure that has left.
pub spec fn times_due(figure: Figure, event: Event) -> Int {
  if has_backed_out(figure) {
    return if event is :turned_back(side) and side == figure.from { figure.people() } else { 0 }
  }

  crossing = figure.crossing else return 0
  match (event, figure.from) {
    (:passage(:tailgater), :outside) | (:passage(:wrong_way), :inside) =>
      crossing.people - crossing.permitted
    (:passage(:exited), :inside) => crossing.permitted
    (:luggage, _) if crossing.people == 0 => 1
    else => 0
  }
}
