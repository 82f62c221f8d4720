// What a director does about leave.
import calls
import calls { Edit, Seen }
import fields
import time
import server/backend { Now, Tx, User }
import ../share/roles { Role }
import ./access
import ./calendar
import ./journey { Day }
import ./leave { Leave, Leaves }
import ./officers
import ./officers { Officer }
import ./state { State }

// A leave is known by its officer and its first day, and `id` is made of those.
pub data Booking {
  id: Text,
  officer: Officer,
  first: time.Date,
  back: time.Date,
  stand_in: Officer,
  needs_stand_in: Bool,
  may_cancel: Bool,
}

pub Booking is fields.Fields

// What can be changed about a leave.
pub data Terms { back: time.Date, stand_in: Text? }

// Each leave until the end of its day of return, with the earliest first.
export query list(user: User, db: State, now: Now) -> List<Booking> {
  claim succeeds == (user.role == Role.director.rank)
  claim if succeeds {
    every who: Text {
      if db.people.row(who) is not none { lists_leave_of(who, result, db, calendar.day(db, now)) }
    }
  }

  access.reader(user).permit(:oversee)
  today = calendar.day(db, now)
  var found = List<Booking>()
  everyone = officers.everyone(db)
  for done, officer in everyone {
    invariant every one in everyone[..done] { lists_leave_of(one.id, found, db, today) }

    found.append(bookings(db, officer, today))
  }

  found.sorted_by(it => it.first)
}

fn bookings(db: State, officer: Officer, today: Day) -> List<Booking> {
  claim lists_leave_of(officer.id, result, db, today)

  db.leaves_of(officer.id).filter(it => it.back >= today).map(it => booking(db, officer, it, today))
}

fn booking(db: State, officer: Officer, leave: Leave, today: Day) -> Booking {
  Booking {
    id: "{officer.id} {leave.first}",
    officer,
    first: time.Date.from_day_number(leave.first),
    back: time.Date.from_day_number(leave.back),
    stand_in: officers.find(db, leave.stand_in),
    needs_stand_in: today < leave.back and db.has_left(leave.stand_in),
    may_cancel: today <= leave.first,
  }
}

export mutation record(
  edit db: State,
  edit tx: Tx,
  officer: Text,
  first: time.Date,
  back: time.Date,
  stand_in: Text,
) {
  spec from = first.day_number()
  spec until = back.day_number()
  spec day = calendar.day(old db, (old tx).now)
  claim succeeds
    == (tx.role == Role.director.rank
      and day <= from < until
      and fits(
        officer,
        Leave { first: from, back: until, stand_in },
        (old db).leaves_of(officer),
        old db,
        day,
      ))
  claim if succeeds {
    only_gives(
      officer,
      (old db).leaves_of(officer) + [Leave { first: from, back: until, stand_in }],
      old db,
      db,
    )
  }

  access.writer(tx).permit(:set_leave)
  today = calendar.day(db, tx.now)
  if first.day_number() < today {
    fail calls.invalid("The first day can't be past.", field: "first")
  }

  leave = checked_leave(first.day_number(), back.day_number(), stand_in)
  save(edit db, officer, leave, db.leaves_of(officer), today)
}

export mutation change(
  edit db: State,
  edit tx: Tx,
  officer: Text,
  first: time.Date,
  change: Edit<Terms>,
) -> Terms {
  // It isn't over, and its return isn't moved into the past.
  claim if succeeds {
    day = calendar.day(old db, tx.now)
    result.back.day_number() >= day
      and (any was in (old db).leaves_of(officer) {
        was.first == first.day_number() and was.back >= day
      })
      and any now in db.leaves_of(officer) {
        now.first == first.day_number()
          and now.back == result.back.day_number()
          and now.stand_in == result.stand_in
      }
  }

  // It goes by the same rules as a new one.
  claim if succeeds {
    every now in db.leaves_of(officer) {
      now.first != first.day_number() or fits(officer, now, [], db, calendar.day(old db, tx.now))
    }
  }

  claim if succeeds { changes_only(officer, first.day_number(), old db, db) }

  access.writer(tx).permit(:set_leave)
  (today, (was, others)) = (calendar.day(db, tx.now), single_out(db, officer, first))
  if was.back < today {
    fail calls.invalid("That leave is over, and can't be changed.")
  }

  terms = change.over(Terms { back: time.Date.from_day_number(was.back), stand_in: was.stand_in })
  if terms.back.day_number() < today {
    fail calls.invalid("The return can't be past.", field: "back")
  }

  stand_in = terms.stand_in else fail calls.invalid("Choose a stand-in.", field: "stand_in")
  leave = checked_leave(was.first, terms.back.day_number(), stand_in)
  save(edit db, officer, leave, others, today)
  terms
}

export mutation cancel(edit db: State, edit tx: Tx, seen: Seen<Booking>) {
  spec whose = seen.value.officer.id
  spec from = seen.value.first.day_number()
  claim if succeeds {
    from >= calendar.day(old db, tx.now)
      and changes_only(whose, from, old db, db)
      and every leave in db.leaves_of(whose) { leave.first != from }
  }

  access.writer(tx).permit(:set_leave)
  officer = seen.value.officer.id
  (today, (was, others)) = (calendar.day(db, tx.now), single_out(db, officer, seen.value.first))
  if was.first < today {
    fail calls.invalid("Its first day is over, so it can't be canceled. Move the return instead.")
  }

  seen.check_unchanged(booking(db, officers.find(db, officer), was, today))
  db.leaves.put(officer, Leaves { all: others })
}

// For someone who has left. Today becomes their day of return, and any leave to come is canceled.
pub fn end_leave(edit db: State, officer: Str, today: Day) {
  if not db.leaves.has(officer) { return }
  begun = db.leaves_of(officer).filter(it => it.first < today)
  db.leaves.put(officer, Leaves { all: begun.map(it => Leave { ..it, back: min(it.back, today) }) })
}

// The leave that has that first day, and the rest of that officer's.
fn single_out(db: State, officer: Str, first: time.Date) -> (Leave, List<Leave>) {
  all = db.leaves_of(officer)
  found = all.first_where(it => it.first == first.day_number())
    else fail calls.not_found("That leave has been canceled.")
  (copy found, all.filter(it => it.first != found.first))
}

fn checked_leave(first: Day, back: Day, stand_in: Str) -> Leave {
  if back <= first {
    fail calls.invalid("The return must be after the first day.", field: "back")
  }

  Leave { first, back, stand_in }
}

// `others` is the rest of that officer's leave.
fn save(edit db: State, officer: Str, leave: Leave, others: [Leave], today: Day) {
  claim succeeds == fits(officer, leave, others, old db, today)
  claim if succeeds { only_gives(officer, others + [leave], old db, db) }
  claim if succeeds { keeps_stand_ins_here(officer, leave, db, today) }

  name = name_if_working(db, officer, "officer")
  stand_in_name = name_if_working(db, leave.stand_in, "stand_in")
  if leave.stand_in == officer {
    fail calls.invalid("Nobody can stand in for themselves.", field: "stand_in")
  }

  if others.first_where(it => it.first < leave.back and leave.first < it.back) is some(other) {
    fail calls.invalid("{name} is already on leave {period(other)}.")
  }

  if db.leaves_of(leave.stand_in).first_where(it => it.meets(leave, today)) is some(other) {
    fail calls.invalid("{stand_in_name} is on leave {period(other)}.", field: "stand_in")
  }

  if db.leaves_covered_by(officer).first_where(it => it.meets(leave, today)) is some(other) {
    fail calls.invalid("{name} stands in for someone who is on leave {period(other)}.")
  }

  db.leaves.put(officer, Leaves { all: others + [leave] })
}

fn name_if_working(db: State, id: Str, field: Str) -> Text {
  person = db.people.get(id) else fail calls.invalid("Choose someone from the list.", field: field)
  if person.has_left {
    fail calls.invalid("{person.plate.name} has left the office.", field: field)
  }

  person.plate.name
}

fn period(leave: Leave) -> Text {
  "from {calendar.in_words(leave.first)}, returning on {calendar.in_words(leave.back)}"
}

// ## For proofs

spec fn lists_leave_of(who: Str, listed: [Booking], db: State, today: Day) -> Bool {
  if db.leaves.row(who) is some(row) {
    every leave in row.all {
      leave.back < today or any it in listed { it.shows(who, leave, db, today) }
    }
  } else {
    true
  }
}

spec fn Booking.shows(self, who: Str, leave: Leave, db: State, today: Day) -> Bool {
  @officer.id == who
    and @first == time.Date.from_day_number(leave.first)
    and @back == time.Date.from_day_number(leave.back)
    and @stand_in.id == leave.stand_in
    and @needs_stand_in == (db.has_left(leave.stand_in) and today < leave.back)
}

// Whether it's for two people who work here, and puts nobody on two leaves, or on leave on a day
// to come when they stand in.
spec fn fits(officer: Str, leave: Leave, others: [Leave], db: State, today: Day) -> Bool {
  officer != leave.stand_in
    and db.people.row(officer)?.has_left == false
    and db.people.row(leave.stand_in)?.has_left == false
    and (every other in others { other.back <= leave.first or leave.back <= other.first })
    and keeps_stand_ins_here(officer, leave, db, today)
}

spec fn keeps_stand_ins_here(officer: Str, leave: Leave, db: State, today: Day) -> Bool {
  every day in max(today, leave.first)..leave.back {
    not db.is_on_leave(leave.stand_in, day)
      and every who: Text { not db.stands_in(officer, who, day) }
  }
}

// Whether that officer now has just these leaves, and nobody else's leave nor any file has changed.
spec fn only_gives(officer: Str, leaves: [Leave], before: State, after: State) -> Bool {
  after.leaves.differs_only_at(before.leaves, officer)
    and after.leaves.row(officer) is some(row)
    and row.all == leaves
    and identical(after.files, before.files)
}

// Whether no file has changed, nor any leave but the one of that officer's with that first day.
spec fn changes_only(officer: Str, first: Day, before: State, after: State) -> Bool {
  after.leaves.differs_only_at(before.leaves, officer)
    and identical(after.files, before.files)
    and (every it in before.leaves_of(officer) {
      it.first == first or after.leaves_of(officer).has(it)
    })
    and every it in after.leaves_of(officer) {
      it.first == first or before.leaves_of(officer).has(it)
    }
}
