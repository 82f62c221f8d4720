// Everything about one file: its days with each officer, and its history.
import time
import server/backend { Now, User }
import ../share/cover { Cover }
import ./absences
import ./absences { Absence }
import ./access
import ./access { Caller }
import ./calendar
import ./days
import ./days { Tally }
import ./desk_limit
import ./journey { Act, Day, Move }
import ./lanes
import ./lanes { DeskLane, Lane }
import ./leave_days
import ./officers
import ./officers { Officer }
import ./state { Correction, File, State }
import ./summary
import ./summary { Summary }

pub type Deed = moved(Act) | corrected(was: Cover, now: Cover)

// `position` puts entries in the order that they were made. It has the number of moves so far, and
// then 0 for a move, or a correction's own number.
//
// `date` is the one that it was saved with. If the time zone has changed since, or the clock had
// been set back, its time may belong to another date, and is then left out.
//
// `other` is whom the file was sent to, or taken over from.
pub data Entry {
  position: (Int, Int),
  deed: Deed,
  by: Officer,
  other: Officer? = none,
  note: Text? = none,
  date: time.Date,
  time: time.TimeOfDay?,
}

// `desks` is in the order that the file first reached them, and `history` has the newest first.
// `ways` divides `transit` by recipient. `days_closed` is none unless it has been reopened.
// `absence` is that of whoever it's waiting on. `on_leave` says how many of each person's days were
// on leave.
pub data Dossier {
  summary: Summary,
  absence: Absence?,
  opened: time.Date,
  days_closed: Int?,
  desks: List<DeskLane>,
  transit: Lane,
  ways: List<DeskLane>,
  on_leave: Tally,
  history: List<Entry>,
  shows_notes: Bool,
  may_correct: Bool,
}

export query get(user: User, db: State, now: Now, id: Text) -> Dossier {
  // The figures that are sent add up, and so do the stays in each lane.
  claim if succeeds {
    result.desks.sum(desk => desk.lane.days) + result.transit.days == result.summary.age
  }

  // They're today's figures for the file that was asked for, with one lane for each officer.
  claim if succeeds {
    db.files.row(id) is some(saved)
      and result.summary.shows(saved, calendar.day(db, now))
      and result.summary.is_late == desk_limit.is_overdue(db, saved.journey, calendar.day(db, now))
      and result.transit.shows(:transit, saved.journey, calendar.day(db, now))
      and every desk in result.desks {
        desk.lane.shows(:desk(desk.officer.id), saved.journey, calendar.day(db, now))
      }
  }

  claim if succeeds {
    every i in 0..result.desks.size {
      every j in 0..i { result.desks[i].officer.id != result.desks[j].officer.id }
    }
  }

  // The days on the way to each person add up to those in transit, with one lane for each.
  claim if succeeds { result.ways.sum(way => way.lane.days) == result.transit.days }
  claim if succeeds and db.files.row(id) is some(saved) {
    every way in result.ways {
      way.lane.shows(:way_to(way.officer.id), saved.journey, calendar.day(db, now))
    }
  }

  claim if succeeds {
    every i in 0..result.ways.size {
      every j in 0..i { result.ways[i].officer.id != result.ways[j].officer.id }
    }
  }

  claim if succeeds and db.files.row(id) is some(saved) {
    (result.days_closed is not none) == (any move in saved.journey.moves { move.act == :reopened })
      and if result.days_closed is some(closed) { closed == days.nights_closed(saved.journey) }
  }

  claim if succeeds and db.files.row(id) is some(saved) {
    every who: Text {
      today = calendar.day(db, now)
      result.on_leave.days_with(who) == leave_days.on_leave_at(db, :desk(who), saved.journey, today)
        and result.on_leave.days_on_way_to(who)
          == leave_days.on_leave_at(db, :way_to(who), saved.journey, today)
    }
  }

  // If its holder or its recipient is on leave, it has their return and their stand-in.
  claim if succeeds and db.files.row(id) is some(saved) {
    match saved.journey.place() {
      :on_desk(who) | :in_transit(_, who) => match result.absence {
        some(it) => it.officer.id == who and it.is_right(db, calendar.day(db, now))
        none => not db.is_on_leave(who, calendar.day(db, now))
      }
      :closed => result.absence is none
    }
  }

  claim if succeeds and not access.is_for_notes(db, user.id, user.role, id) {
    every entry in result.history { entry.note is none }
  }

  // Its history has every move and every correction, newest first.
  claim if succeeds {
    db.files.row(id) is some(saved) and is_history_of(result.history, saved, db)
  }

  claim fails == (db.files.row(id) is none)

  (caller, today) = (access.reader(user), calendar.day(db, now))
  file = access.file(db, caller, id)
  was_reopened = file.journey.moves.any(move => move.act is :reopened)
  Dossier {
    summary: summary.of(db, caller, id, file, today),
    absence: if file.journey.place().waiting_on() is some(who) {
      absences.find(db, who, today)
    } else {
      none
    },
    opened: time.Date.from_day_number(file.journey.moves[0].day),
    days_closed: if was_reopened { days.days_closed(file.journey) } else { none },
    desks: lanes.of_desks(db, file.journey, today),
    transit: lanes.of_transit(file.journey, today),
    ways: lanes.of_ways(db, file.journey, today),
    on_leave: leave_days.tally(db, file.journey, today),
    history: history(db, caller, id, file),
    shows_notes: caller.may_read_notes(file.journey),
    may_correct: caller.has(:keep_register),
  }
}

fn history(db: State, caller: Caller, id: Str, file: File) -> List<Entry> {
  claim is_history_of(result, file, db)
  claim every entry in result {
    entry.note is none or access.is_for_notes(db, caller.id, caller.rank, id)
  }

  var entries = List<Entry>()
  for index, move in file.journey.moves {
    invariant entries.size == index
    invariant every i in 0..index { entries[i].shows_move(i, file.journey.moves[i], db) }

    entries.push(Entry {
      position: (index + 1, 0),
      deed: :moved(move.act),
      by: officers.find(db, move.by),
      other: if move.act is :sent(who, _) | :taken_over(who) {
        officers.find(db, who)
      } else {
        none
      },
      note: access.note(db, caller, id, index),
      date: time.Date.from_day_number(move.day),
      time: time_on(db, move.day, move.at),
    })
  }

  for index, correction in file.corrections {
    invariant entries.size == file.journey.moves.size + index
    invariant every i, move in file.journey.moves { entries[i].shows_move(i, move, db) }
    invariant every i in 0..index {
      entries[file.journey.moves.size + i].shows_correction(i, file.corrections[i], db)
    }

    entries.push(Entry {
      position: (correction.move_count, index + 1),
      deed: :corrected(correction.was, correction.now),
      by: officers.find(db, correction.by),
      date: time.Date.from_day_number(correction.day),
      time: time_on(db, correction.day, correction.at),
    })
  }

  entries.sorted_by(entry => (-entry.position.0, -entry.position.1))
}

fn time_on(db: State, day: Day, at: Moment) -> time.TimeOfDay? {
  made = calendar.local(db, at)
  if made.date == time.Date.from_day_number(day) { made.time } else { none }
}

// ## For proofs

spec fn is_history_of(entries: [Entry], file: File, db: State) -> Bool {
  entries.size == file.journey.moves.size + file.corrections.size
    and (every i, move in file.journey.moves {
      any entry in entries { entry.shows_move(i, move, db) }
    })
    and (every i, correction in file.corrections {
      any entry in entries { entry.shows_correction(i, correction, db) }
    })
    and every i in 1..entries.size { entries[i - 1].position >= entries[i].position }
}

spec fn Entry.shows_move(self, index: Int, move: Move, db: State) -> Bool {
  @position == (index + 1, 0)
    and @deed == :moved(move.act)
    and @is_signed(move.by, move.day, move.at, db)
}

spec fn Entry.shows_correction(self, index: Int, correction: Correction, db: State) -> Bool {
  @position == (correction.move_count, index + 1)
    and @deed == :corrected(correction.was, correction.now)
    and @is_signed(correction.by, correction.day, correction.at, db)
}

// The date is the one that was saved, and a time that's put with it is when it was made.
spec fn Entry.is_signed(self, by: Str, day: Day, at: Moment, db: State) -> Bool {
  made = calendar.local(db, at)
  @by.id == by
    and @date == time.Date.from_day_number(day)
    and @time == if made.date == @date { some(made.time) } else { none }
}
