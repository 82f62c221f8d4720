// What every screen shows of a file: its cover, where it is, its age, and what the reader may do.
import time
import ../share/cover { Cover }
import ./access { Caller, Step }
import ./days
import ./desk_limit
import ./journey { Day, Place }
import ./moves
import ./moves { Sighting }
import ./officers
import ./officers { Officer }
import ./state { File, State }

pub type Whereabouts = on_desk(Officer) | in_transit(sender: Officer, recipient: Officer) | closed

// `since` is the date of its latest move, and `days_since` counts from that.
pub data Summary {
  key id: Text,
  cover: Cover,
  sighting: Sighting,
  whereabouts: Whereabouts,
  since: time.Date,
  days_since: Int,
  is_late: Bool,
  age: Int,
  steps: List<Step>,
}

pub fn of(db: State, caller: Caller, id: Str, file: File, today: Day) -> Summary {
  claim result.id == id and result.shows(file, today)
  claim result.is_late == desk_limit.is_overdue(db, file.journey, today)

  (place, since) = (file.journey.place(), file.journey.latest().day)
  Summary {
    id,
    cover: file.cover,
    sighting: moves.sighting(id, file),
    whereabouts: whereabouts(db, place),
    since: time.Date.from_day_number(since),
    days_since: max(0, today - since),
    is_late: desk_limit.is_late(db, file.journey, today),
    age: days.age(file.journey, today),
    steps: Step.all.filter(step => caller.may(db, step, place, today)),
  }
}

fn whereabouts(db: State, place: Place) -> Whereabouts {
  match place {
    :on_desk(holder) => :on_desk(officers.find(db, holder))
    :in_transit(sender, recipient) =>
      :in_transit(officers.find(db, sender), officers.find(db, recipient))
    :closed => :closed
  }
}

// ## For proofs

// Whether this has the file's own cover, place, age and days since its latest move.
pub spec fn Summary.shows(self, file: File, today: Day) -> Bool {
  @cover == file.cover
    and @age == days.age(file.journey, today)
    and @days_since == max(0, today - file.journey.latest().day)
    and file.journey.place() == match @whereabouts {
      :on_desk(holder) => Place.on_desk(holder.id)
      :in_transit(sender, recipient) => Place.in_transit(sender.id, recipient.id)
      :closed => Place.closed
    }
}
