// A file's stays, grouped by where they were, for the page to draw.
import ./days
import ./days { Spot }
import ./journey { Day, Journey }
import ./officers
import ./officers { Officer }
import ./state { State }

// `start` is the file's age when the stay began.
pub data Stay { start: Int, days: Int, is_current: Bool }

// All of a file's stays at one desk, or in transit, and their total.
pub data Lane { days: Int, stays: List<Stay> }

pub data DeskLane { officer: Officer, lane: Lane }

// In the order that the file first reached them.
pub fn of_desks(db: State, journey: Journey, today: Day) -> List<DeskLane> {
  days.tally(journey, today).desks.map((officer, total) => DeskLane {
    officer: officers.find(db, officer),
    lane: Lane { days: total, stays: stays_at(:desk(officer), journey, today) },
  })
}

pub fn of_transit(journey: Journey, today: Day) -> Lane {
  Lane { days: days.tally(journey, today).transit, stays: stays_at(:transit, journey, today) }
}

fn stays_at(spot: Spot, journey: Journey, today: Day) -> List<Stay> {
  stays = days.stays(journey, today)
  var found = List<Stay>()
  for i, stay in stays {
    if stay.spot != spot { continue }
    is_current = i == stays.size - 1 and journey.place() != :closed
    found.push(Stay { start: stay.start - stays[0].start, days: stay.days(), is_current })
  }

  found
}
