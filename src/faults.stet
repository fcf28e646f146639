// What is broken in a lane.
import ./beams { Beam, Beams, beam_count }

pub type Fault = motor | beam(Beam)

pub data Faults { has_motor_failed: Bool = false, failed_beams: Beams = [false; beam_count] }

pub spec fn Faults.has(self, fault: Fault) -> Bool {
  match fault {
    :motor => @has_motor_failed
    :beam(beam) => @failed_beams[beam]
  }
}

pub fn Faults.add(edit self, fault: Fault) {
  match fault {
    :motor => @has_motor_failed = true
    :beam(beam) => @failed_beams[beam] = true
  }
}

pub fn Faults.is_empty(self) -> Bool { not @has_motor_failed and not @failed_beams.has(true) }

pub fn Faults.list(self) -> List<Fault> {
  var all = List<Fault>()
  if @has_motor_failed { all.push(:motor) }
  for beam in 0..beam_count {
    if @failed_beams[beam] { all.push(:beam(beam)) }
  }

  all
}

pub fn Fault.word(self) -> Text {
  match self {
    :motor => "motor"
    :beam(beam) => "beam{beam}"
  }
}
