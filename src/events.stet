// What the server reports to those who watch.
import ./gate { Mode }

pub type Event =
  | granted(grant: Int)
  | unused(grant: Int)
  | opened
  | closed
  | mode_set(Mode)
  | evacuation
  | all_clear

pub fn Event.describe(self) -> Text {
  match self {
    :granted(grant) => "granted grant={grant}"
    :unused(grant) => "unused grant={grant}"
    :opened => "opened"
    :closed => "closed"
    :mode_set(mode) => "mode to={mode.word}"
    :evacuation => "evacuation"
    :all_clear => "all_clear"
  }
}
