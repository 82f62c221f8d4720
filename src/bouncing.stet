// The director's list of the open files that keep going between the same two desks.
import server/backend { Now, User }
import ../share/roles { Role }
import ./access
import ./access { Caller }
import ./bounces
import ./bounces { Bounce }
import ./calendar
import ./days { days_at }
import ./journey { Day }
import ./lanes
import ./lanes { DeskLane }
import ./state { File, State }
import ./summary
import ./summary { Summary }

// A file has one of these for each pair of desks. `days` is its total at the two.
pub data BouncingFile {
  key id: Text,
  file: Summary,
  desks: List<DeskLane>,
  round_trips: Int,
  days: Int,
  is_ongoing: Bool,
}

// The most round trips come first, and then the most days.
export query list(user: User, db: State, now: Now) -> List<BouncingFile> {
  claim succeeds == (user.role == Role.director.rank)

  // An open file is listed once for each of its bounces, with that bounce's round trips.
  claim if succeeds {
    every id: Text {
      every trips: Int {
        times_listed(id, trips, result) == bounces_with(db, id, trips)
      }
    }
  }

  // So that one pair of desks can't stand in for another that has as many round trips.
  claim if succeeds {
    every (id, file) in db.open_files() { has_each_bounce(result, id, file, calendar.day(db, now)) }
  }

  claim if succeeds {
    every entry in result { entry.is_right(db, calendar.day(db, now)) }
  }

  claim if succeeds {
    every i in 1..result.size {
      (above, below) = (result[i - 1], result[i])
      above.round_trips > below.round_trips
        or (above.round_trips == below.round_trips and above.days >= below.days)
    }
  }

  (caller, today) = (access.reader(user), calendar.day(db, now))
  var found = List<BouncingFile>()
  files = access.files_to_oversee(db, caller)
  for done, (id, file) in files {
    invariant every entry in found { entry.is_right(db, today) }
    invariant every it in files[..done] { has_each_bounce(found, it.0, it.1, today) }
    invariant every any_id: Text {
      every trips: Int {
        times_listed(any_id, trips, found)
          == if files[..done].count(it => it.0 == any_id) > 0 {
            bounces_with(db, any_id, trips)
          } else {
            0
          }
      }
    }

    prove files[..done].count(it => it.0 == id) == 0
    found.append(entries_for(db, caller, id, file, today))
  }

  found.sorted_by(it => (-it.round_trips, -it.days))
}

fn entries_for(db: State, caller: Caller, id: Str, file: File, today: Day) -> List<BouncingFile> {
  claim has_each_bounce(result, id, file, today)
  claim every entry in result {
    entry.file.id == id
      and any bounce in bounces.find(file.journey) { entry.shows(file, bounce, today) }
  }

  claim every any_id: Text {
    every trips: Int {
      times_listed(any_id, trips, result)
        == if any_id == id {
          bounces.find(file.journey).count(it => it.round_trips == trips)
        } else {
          0
        }
    }
  }

  bounces.find(file.journey).map(bounce => entry_for(db, caller, id, file, bounce, today))
}

fn entry_for(
  db: State,
  caller: Caller,
  id: Str,
  file: File,
  bounce: Bounce,
  today: Day,
) -> BouncingFile {
  claim result.file.id == id and result.shows(file, bounce, today)

  every_desk = lanes.of_desks(db, file.journey, today)
  desks = every_desk.filter(desk => bounce.has(desk.officer.id))
  proof two_desks_add_up(every_desk, bounce)
  BouncingFile {
    id: "{id} {bounce.first} {bounce.second}",
    file: summary.of(db, caller, id, file, today),
    round_trips: bounce.round_trips,
    days: desks.sum(desk => desk.lane.days),
    desks,
    is_ongoing: bounce.is_still_at(file.journey.place()),
  }
}

// ## For proofs

spec fn times_listed(id: Str, trips: Int, entries: [BouncingFile]) -> Int {
  entries.count(entry => entry.file.id == id and entry.round_trips == trips)
}

// The number of pairs of desks between which an open file has bounced for that many round trips.
spec fn bounces_with(db: State, id: Str, trips: Int) -> Int {
  saved = db.files.row(id) else return 0
  if db.is_open(id) {
    bounces.find(saved.journey).count(it => it.round_trips == trips)
  } else {
    0
  }
}

spec fn has_each_bounce(entries: [BouncingFile], id: Str, file: File, today: Day) -> Bool {
  every bounce in bounces.find(file.journey) {
    any entry in entries { entry.file.id == id and entry.shows(file, bounce, today) }
  }
}

spec fn BouncingFile.is_right(self, db: State, today: Day) -> Bool {
  db.files.row(@file.id) is some(saved)
    and any bounce in bounces.find(saved.journey) { @shows(saved, bounce, today) }
}

spec fn BouncingFile.shows(self, saved: File, bounce: Bounce, today: Day) -> Bool {
  (first, second) = (bounce.first, bounce.second)
  @file.shows(saved, today)
    and @round_trips == bounce.round_trips
    and @is_ongoing == bounce.is_still_at(saved.journey.place())
    and @days == @desks.sum(desk => desk.lane.days)
    and @days
      == days_at(:desk(first), saved.journey, today)
        + (if second == first { 0 } else { days_at(:desk(second), saved.journey, today) })
    and every desk in @desks {
      (desk.officer.id == first or desk.officer.id == second)
        and desk.lane.shows(:desk(desk.officer.id), saved.journey, today)
    }
}

proof fn two_desks_add_up(desks: [DeskLane], bounce: Bounce) {
  claim desks.filter(desk => bounce.has(desk.officer.id)).sum(desk => desk.lane.days)
    == lanes.days_of(desks, bounce.first)
      + if bounce.second == bounce.first { 0 } else { lanes.days_of(desks, bounce.second) }

  if desks.size > 0 { two_desks_add_up(desks[..desks.size - 1], bounce) }
}
