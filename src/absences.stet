// Who is on leave today, which everyone in the office may know.
import time
import server/backend { Now, User }
import ./calendar
import ./journey { Day }
import ./officers
import ./officers { Officer }
import ./state { State }

pub data Absence { officer: Officer, back: time.Date, stand_in: Officer }

export query list(_: User, db: State, now: Now) -> List<Absence> { all(db, calendar.day(db, now)) }

// By name.
pub fn all(db: State, today: Day) -> List<Absence> {
  claim every absence in result { absence.is_right(db, today) }
  claim every who: Text {
    if db.people.row(who) is not none and db.is_on_leave(who, today) {
      any absence in result { absence.officer.id == who }
    }
  }

  officers.everyone(db).filter_map(officer => find(db, officer.id, today))
}

pub fn find(db: State, id: Str, today: Day) -> Absence? {
  claim (result is not none) == db.is_on_leave(id, today)
  claim if result is some(absence) { absence.officer.id == id and absence.is_right(db, today) }

  leave = try db.leave_on(id, today)
  Absence {
    officer: officers.find(db, id),
    back: time.Date.from_day_number(leave.back),
    stand_in: officers.find(db, leave.stand_in),
  }
}

// ## For proofs

// Whether this has the return and the stand-in of that person's leave today.
pub spec fn Absence.is_right(self, db: State, today: Day) -> Bool {
  db.leaves.row(@officer.id) is some(row) and any leave in row.all {
    leave.first <= today < leave.back
      and @back == time.Date.from_day_number(leave.back)
      and @stand_in.id == leave.stand_in
      and @stand_in.has_left == db.has_left(leave.stand_in)
  }
}
