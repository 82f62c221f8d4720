// Who is on leave today, which everyone in the office may know.
import time
import server/backend { Now, User }
import ./calendar
import ./journey { Day }
import ./officers
import ./officers { Officer }
import ./state { State }

// `stand_in` is today's, though `back` may be the return of a later leave.
pub data Absence { officer: Officer, back: time.Date, stand_in: Officer }

export query list(_: User, db: State, now: Now) -> List<Absence> {
  claim if succeeds {
    every absence in result { absence.is_right(db, calendar.day(db, now)) }
  }

  all(db, calendar.day(db, now))
}

// By name.
pub fn all(db: State, today: Day) -> List<Absence> {
  claim every absence in result { absence.is_right(db, today) }
  claim every who: Text {
    if db.people.row(who) is not none and db.is_on_leave(who, today) {
      any absence in result { absence.officer.id == who }
    }
  }

  officers.everyone(db).filter_map(officer => find(db, officer.id, today))
}

pub fn find(db: State, id: Str, today: Day) -> Absence? {
  claim (result is not none) == db.is_on_leave(id, today)
  claim if result is some(absence) { absence.officer.id == id and absence.is_right(db, today) }

  leave = try db.leave_on(id, today)
  Absence {
    officer: officers.find(db, id),
    back: time.Date.from_day_number(first_day_back(db, id, today)),
    stand_in: officers.find(db, leave.stand_in),
  }
}

// One leave may begin on the day that another ends.
fn first_day_back(db: State, id: Str, today: Day) -> Day {
  claim is_first_day_back(db, id, today, result)

  var back = today
  loop {
    invariant today <= back and every day in today..back { db.is_on_leave(id, day) }

    leave = db.leave_on(id, back) else return back
    back = leave.back
  }
}

// ## For proofs

// Whether this has that person's stand-in today, and the first day on which they aren't on leave.
pub spec fn Absence.is_right(self, db: State, today: Day) -> Bool {
  db.stands_in(@stand_in.id, @officer.id, today)
    and @stand_in.has_left == db.has_left(@stand_in.id)
    and is_first_day_back(db, @officer.id, today, @back.day_number())
}

spec fn is_first_day_back(db: State, id: Str, today: Int, back: Int) -> Bool {
  today <= back
    and not db.is_on_leave(id, back)
    and every day in today..back { db.is_on_leave(id, day) }
}
