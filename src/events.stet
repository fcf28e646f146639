// What the server reports to those who watch.
import ./gate { Mode }

pub type Event = opened | closed | mode_set(Mode) | evacuation | all_clear

pub fn Event.describe(self) -> Text {
  match self {
    :opened => "opened"
    :closed => "closed"
    :mode_set(mode) => "mode to={mode.word}"
    :evacuation => "evacuation"
    :all_clear => "all_clear"
  }
}
