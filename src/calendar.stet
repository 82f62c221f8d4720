// The office's calendar, which is in the server's time zone.
import time
import zone
import zone { LocalTime }
import server/backend
import server/rules
import ./journey { Day }
import ./state { database, State, zone_key }

// The rules can only read the State, so each start puts the zone there, before it serves.
pub fn set_zone() {
  office_zone = backend.server_zone()
  database.change(rules.no_caller(), (db, tx) => {
    tx.allow_when_full()
    db.zone.insert(zone_key, office_zone)
  })
}

pub fn local(db: State, at: Moment) -> LocalTime {
  // The claim about a file's history goes by this too.
  claim db.zone.row(zone_key) is some(saved) and result == saved.to_local(at)

  db.zone.read(zone_key, it => it.to_local(at)) else panic("main sets the zone before it serves")
}

pub fn day(db: State, at: Moment) -> Day {
  // The claims about what's sent go by this too.
  claim db.zone.row(zone_key) is some(saved) and result == saved.to_local(at).date.day_number()

  local(db, at).date.day_number()
}

// For a refusal, which the page can't reword.
pub fn in_words(date: Day) -> Text {
  zone.format("%-d %B %Y", time.Date.from_day_number(date).start_of_day())
}
