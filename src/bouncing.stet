// The director's list of the open files that keep going between the same two desks.
import server/backend { Now, User }
import ./access
import ./bounces
import ./calendar
import ./lanes
import ./lanes { DeskLane }
import ./state { State }
import ./summary
import ./summary { Summary }

// A file has one of these for each pair of desks. `days` is its total at the two.
pub data BouncingFile {
  key id: Text,
  file: Summary,
  desks: List<DeskLane>,
  round_trips: Int,
  days: Int,
  is_ongoing: Bool,
}

// The most round trips come first, and then the most days.
export query list(user: User, db: State, now: Now) -> List<BouncingFile> {
  (caller, today) = (access.reader(user), calendar.day(db, now))
  var found = List<BouncingFile>()
  for (id, file) in access.files_to_oversee(db, caller) {
    for bounce in bounces.find(file.journey) {
      desks = lanes.of_desks(db, file.journey, today).filter(desk => bounce.has(desk.officer.id))
      found.push(BouncingFile {
        id: "{id} {bounce.first} {bounce.second}",
        file: summary.of(db, caller, id, file, today),
        round_trips: bounce.round_trips,
        days: desks.sum(desk => desk.lane.days),
        desks,
        is_ongoing: bounce.is_still_at(file.journey.place()),
      })
    }
  }

  found.sorted_by(it => (-it.round_trips, -it.days))
}
