// Builds journeys for the tests that need no server.

// Opens a file on day 0 at Meena's desk, and makes each move on its day.
pub fn journey_of(moves: [(Day, Str, Act)]) -> Journey {
  var made = begin("meena", Moment.epoch(), 0)
  for (day, by, act) in moves { made = made.then(act, by, Moment.epoch(), day) }
  made
}

pub fn to(officer: Str) -> Act { :sent(officer, :comments) }
