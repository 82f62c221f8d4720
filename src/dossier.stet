// Everything about one file: its days with each officer, and its history.
import time
import server/backend { Now, ServerZone, User }
import ./access
import ./access { Caller }
import ./calendar
import ./days
import ./days { Leg, Spot }
import ./journey { Act, Day, Journey, Move }
import ./officers
import ./officers { Officer }
import ./state { State }
import ./summary
import ./summary { Summary }

// `start` is the file's age when the stay began.
pub data Stay { start: Int, days: Int, is_current: Bool }

// All of a file's stays at one desk, or in transit.
pub data Lane { days: Int, stays: List<Stay> }

pub data DeskLane { officer: Officer, lane: Lane }

pub data Entry {
  key number: Int,
  act: Act,
  by: Officer,
  to: Officer?,
  note: Text?,
  date: time.Date,
  time: time.TimeOfDay,
}

// `desks` is in the order that the file first reached them, and `history` has the newest first.
pub data Dossier {
  summary: Summary,
  opened: time.Date,
  desks: List<DeskLane>,
  transit: Lane,
  history: List<Entry>,
  shows_notes: Bool,
  may_correct: Bool,
}

export query get(user: User, db: State, now: Now, zone: ServerZone, id: Text) -> Dossier {
  (caller, today) = (access.reader(user), calendar.day(zone, now))
  file = access.file(db, caller, id)
  (tally, stays) = (days.tally(file.journey, today), days.stays(file.journey, today))
  is_open = file.journey.place() != :closed
  Dossier {
    summary: summary.of(db, caller, id, file, today),
    opened: time.Date.from_day_number(file.journey.moves[0].day),
    desks: tally.desks.map((officer, total) => DeskLane {
      officer: officers.find(db, officer),
      lane: Lane { days: total, stays: stays_at(:desk(officer), stays, is_open) },
    }),
    transit: Lane { days: tally.transit, stays: stays_at(:transit, stays, is_open) },
    history: history(db, caller, zone, id, file.journey),
    shows_notes: caller.may_read_notes(file.journey),
    may_correct: caller.has(:keep_register),
  }
}

fn stays_at(spot: Spot, stays: [Leg], is_open: Bool) -> List<Stay> {
  var found = List<Stay>()
  for i, stay in stays {
    if stay.spot != spot { continue }
    is_current = is_open and i == stays.size - 1
    found.push(Stay { start: stay.start - stays[0].start, days: stay.days(), is_current })
  }

  found
}

fn history(db: State, caller: Caller, zone: ServerZone, id: Str, journey: Journey) -> List<Entry> {
  var entries = List<Entry>()
  for number, move in reverse journey.moves {
    entries.push(Entry {
      number,
      act: move.act,
      by: officers.find(db, move.by),
      to: if move.act is :sent(to, _) { officers.find(db, to) } else { none },
      note: access.note(db, caller, id, number),
      date: time.Date.from_day_number(move.day),
      time: zone.to_local(move.at).time,
    })
  }

  entries
}
