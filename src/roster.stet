// What a director does about leave.
import calls
import fields
import time
import server/backend { Now, Tx, User }
import ../share/roles { Role }
import ./access
import ./calendar
import ./journey { Day }
import ./leave { Leave, Leaves }
import ./officers
import ./officers { Officer }
import ./state { State }

pub data Booking { officer: Officer, first: time.Date, back: time.Date, stand_in: Officer }

pub Booking is fields.Fields

// Each leave until the end of its day of return, with the earliest first.
export query list(user: User, db: State, now: Now) -> List<Booking> {
  claim succeeds == (user.role == Role.director.rank)

  access.reader(user).permit(:oversee)
  today = calendar.day(db, now)
  officers.everyone(db)
    .flat_map(officer => {
      db.leaves_of(officer.id).filter(it => it.back >= today).map(it => booking(db, officer, it))
    })
    .sorted_by(it => it.first)
}

fn booking(db: State, officer: Officer, leave: Leave) -> Booking {
  Booking {
    officer,
    first: time.Date.from_day_number(leave.first),
    back: time.Date.from_day_number(leave.back),
    stand_in: officers.find(db, leave.stand_in),
  }
}

export mutation record(
  edit db: State,
  edit tx: Tx,
  officer: Text,
  first: time.Date,
  back: time.Date,
  stand_in: Text,
) {
  access.writer(tx).permit(:set_leave)
  today = calendar.day(db, tx.now)
  if first.day_number() < today {
    fail calls.invalid("The first day can't be past.", field: "first")
  }

  leave = checked_leave(first.day_number(), back.day_number(), stand_in)
  save(edit db, officer, leave, db.leaves_of(officer), today)
}

fn checked_leave(first: Day, back: Day, stand_in: Str) -> Leave {
  if back <= first {
    fail calls.invalid("The return must be after the first day.", field: "back")
  }

  Leave { first, back, stand_in }
}

// `others` is the rest of that officer's leave.
fn save(edit db: State, officer: Str, leave: Leave, others: [Leave], today: Day) {
  name = name_if_working(db, officer, "officer")
  stand_in_name = name_if_working(db, leave.stand_in, "stand_in")
  if leave.stand_in == officer {
    fail calls.invalid("Nobody can stand in for themselves.", field: "stand_in")
  }

  if others.first_where(it => it.first < leave.back and leave.first < it.back) is some(other) {
    fail calls.invalid("{name} is already on leave {period(other)}.")
  }

  if db.leaves_of(leave.stand_in).first_where(it => it.meets(leave, today)) is some(other) {
    fail calls.invalid("{stand_in_name} is on leave {period(other)}.", field: "stand_in")
  }

  if db.leaves_covered_by(officer).first_where(it => it.meets(leave, today)) is some(other) {
    fail calls.invalid("{name} stands in for someone who is on leave {period(other)}.")
  }

  db.leaves.put(officer, Leaves { all: others + [leave] })
}

fn name_if_working(db: State, id: Str, field: Str) -> Text {
  person = db.people.get(id) else fail calls.invalid("Choose someone from the list.", field: field)
  if person.has_left {
    fail calls.invalid("{person.plate.name} has left the office.", field: field)
  }

  person.plate.name
}

fn period(leave: Leave) -> Text {
  "from {calendar.in_words(leave.first)}, returning on {calendar.in_words(leave.back)}"
}
