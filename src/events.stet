// What the server reports to those who watch.
import ./beams { Side }
import ./faults { Fault }
import ./gate { Mode }

// One person who went all the way through a lane.
pub type Passage =
  | admitted(grant: Int)  // came in on a grant
  | tailgater             // came in without one
  | exited                // left by a lane that allowed it
  | wrong_way             // left by one that didn't

pub type Event =
  | passage(Passage)
  | luggage
  | turned_back(to: Side)
  | granted(grant: Int)
  | unused(grant: Int)
  | opened
  | closed
  | reversed  // The panels had begun to close, and are opening again.
  | mode_set(Mode)
  | fault(Fault)
  | repaired
  | evacuation
  | all_clear

pub fn Event.describe(self) -> Text {
  match self {
    :passage(:admitted(grant)) => "admitted grant={grant}"
    :passage(:tailgater) => "tailgater"
    :passage(:exited) => "exited"
    :passage(:wrong_way) => "wrong_way"
    :luggage => "luggage"
    :turned_back(side) => "turned_back to={side.name}"
    :granted(grant) => "granted grant={grant}"
    :unused(grant) => "unused grant={grant}"
    :opened => "opened"
    :closed => "closed"
    :reversed => "reversed"
    :mode_set(mode) => "mode to={mode.word}"
    :fault(fault) => "fault part={fault.word()}"
    :repaired => "repaired"
    :evacuation => "evacuation"
    :all_clear => "all_clear"
  }
}
