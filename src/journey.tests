// The tests that need no server build their journeys with these two helpers.

// Opens a file on day 0 at Meena's desk, and makes each move on its day.
pub fn journey_of(moves: [(Day, Str, Act)]) -> Journey {
  var made = begin("meena", Moment.epoch(), 0)
  for (day, by, act) in moves { made = made.then(act, by, Moment.epoch(), day) }
  made
}

pub fn to(officer: Str) -> Act { :sent(officer, :comments) }

test "the last sending is found past any taking back and taking over" {
  var trip = journey_of([])
  expect trip.last_sending() is none
  steps: List<(Str, Act, Int?)> = [
    ("meena", to("ravi"), 1),
    ("meena", :taken_back, none),
    ("meena", to("asha"), 3),
    ("asha", :received, 3),
    ("asha", to("imran"), 5),
    ("asha", :taken_back, 3),
    ("ravi", :taken_over("asha"), 3),
    ("ravi", to("imran"), 8),
    ("asha", :taken_over("imran"), 8),
    ("meena", :recovered, none),
  ]

  for (by, act, expected) in steps {
    trip = trip.then(act, by, Moment.epoch(), 0)
    expect trip.last_sending() == expected
  }
}
