// A file's journey is every move that it has made. Where it is, and its days on each desk, are
// worked out from those and never saved, so they can't disagree with its history.
import time

// A date in the office's time zone, as a count of days.
pub type Day = time.DayNumber

pub type Act = opened

// `by` is the id of the person who recorded it. `day` is saved beside `at`, so that changing the
// server's time zone doesn't change the past.
pub data Move { act: Act, by: Text, at: Moment, day: Day }

pub data Journey { moves: List<Move> } where moves.size >= 1

pub fn begin(by: Str, at: Moment, day: Day) -> Journey {
  Journey { moves: [Move { act: :opened, by, at, day }] }
}
