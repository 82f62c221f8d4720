// A file's stays, grouped by where they were, for the page to draw.
import ./days
import ./days { Spot, days_at }
import ./journey { Day, Journey }
import ./officers
import ./officers { Officer }
import ./state { State }

// `start` is the file's age when the stay began, so the days that it lay closed take up no room.
pub data Stay { start: Int, days: Int, is_current: Bool }

// All of a file's stays at one desk, on the way to it, or in transit to anyone, and their total.
pub data Lane { days: Int, stays: List<Stay> }

pub data DeskLane { officer: Officer, lane: Lane }

// In the order that the file first reached them.
pub fn of_desks(db: State, journey: Journey, today: Day) -> List<DeskLane> {
  claim result.sum(desk => desk.lane.days) + days_at(:transit, journey, today)
    == days.age(journey, today)
  claim every desk in result { desk.lane.shows(:desk(desk.officer.id), journey, today) }
  claim every officer: Text {
    days_of(result, officer) == days_at(:desk(officer), journey, today)
  }

  claim every i in 0..result.size {
    every j in 0..i { result[i].officer.id != result[j].officer.id }
  }

  days.tally(journey, today).desks.map((officer, total) => DeskLane {
    officer: officers.find(db, officer),
    lane: Lane { days: total, stays: stays_at(:desk(officer), journey, today) },
  })
}

pub fn of_transit(journey: Journey, today: Day) -> Lane {
  claim result.shows(:transit, journey, today)

  Lane { days: days.tally(journey, today).transit, stays: stays_at(:transit, journey, today) }
}

// Divides the days in transit by recipient, in the order that the file was first sent to them.
pub fn of_ways(db: State, journey: Journey, today: Day) -> List<DeskLane> {
  claim result.sum(way => way.lane.days) == days_at(:transit, journey, today)
  claim every way in result { way.lane.shows(:way_to(way.officer.id), journey, today) }
  claim every i in 0..result.size {
    every j in 0..i { result[i].officer.id != result[j].officer.id }
  }

  days.tally(journey, today).ways.map((recipient, total) => DeskLane {
    officer: officers.find(db, recipient),
    lane: Lane { days: total, stays: stays_at(:way_to(recipient), journey, today) },
  })
}

fn stays_at(spot: Spot, journey: Journey, today: Day) -> List<Stay> {
  claim result.sum(stay => stay.days) == days_at(spot, journey, today)

  // They lie within the file's age, so there's no room to draw a day that it lay closed.
  claim every stay in result {
    stay.start >= 0 and stay.start + stay.days <= days.age(journey, today)
  }

  stays = days.stays(journey, today)
  var found = List<Stay>(), start = 0
  for i, stay in stays {
    invariant found.sum(it => it.days) == days.days_among(stays[..i], spot)
    invariant start == stays[..i].sum(it => it.days)
    invariant every it in found { it.start >= 0 and it.start + it.days <= start }

    is_current = i == stays.size - 1 and journey.place() != :closed
    if stay.is_at(spot) { found.push(Stay { start, days: stay.days, is_current }) }
    start += stay.days
  }

  found
}

// ## For proofs

// Whether this has the file's days at that spot, and its stays add up to them and lie within its
// age.
pub spec fn Lane.shows(self, spot: Spot, journey: Journey, today: Day) -> Bool {
  @days == days_at(spot, journey, today)
    and @stays.sum(stay => stay.days) == @days
    and every stay in @stays {
      stay.start >= 0 and stay.start + stay.days <= days.age(journey, today)
    }
}

pub spec fn days_of(desks: [DeskLane], officer: Str) -> Int {
  desks.sum(desk => if desk.officer.id == officer { desk.lane.days } else { 0 })
}
