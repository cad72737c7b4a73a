// What the owner decides when setting up a trial.
import ./direction { isolate }

// A form shows the message that follows each `where`.
pub type CoatName = Text
  where not it.is_blank() and it.char_count() <= 40, "Enter a name of up to 40 characters."

pub const max_days = 42

// After their last day, a client has this long to finish. Their report is then final as it stands.
pub const days_to_finish = 7

pub type TrialDays = Int where 3 <= it <= max_days, "Choose from 3 to 42 days."

pub type TrialSize = Int
  where 6 <= it <= 500 and it % 2 == 0, "Choose an even number from 6 to 500."

pub const usual_size: TrialSize = 40

// `days` is how long each client is followed, and `zone` is the salon's, such as Europe/Berlin.
// `size` is the number of places, which is none only in a trial from before there were sizes.
pub data Plan {
  coat_a: CoatName,
  coat_b: CoatName,
  days: TrialDays = 14,
  zone: Text,
  size: TrialSize? = none,
}

pub fn Plan.title(self) -> Text { "{isolate(@coat_a)} vs. {isolate(@coat_b)}" }
