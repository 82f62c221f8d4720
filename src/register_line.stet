// A file's line in the register, the finder and the spreadsheet.
import fields
import time
import ../share/cover { Cover, FileNumber }
import ../share/flag { Flag }
import ../share/status { Status }
import ./access
import ./days
import ./desk_limit
import ./journey { Day, Journey, Place }
import ./note_search { FoundNote }
import ./officers
import ./search { FoundBy, is_found_without_note }
import ./state { File, State }

// `desk` is the name of whoever has the file, or is to receive it. `days_there` is its total with
// them over every visit, and is none unless it's on their desk. `formerly` is the number that it
// was found by, if that's one that it used to have. `note` is none unless it took a note to find
// it.
pub data Line {
  key id: Text,
  cover: Cover,
  formerly: FileNumber?,
  note: FoundNote?,
  status: Status,
  flag: Flag?,
  desk: Text,
  days_there: Int?,
  age: Int,
  opened: time.Date,
}

pub Line is fields.Fields

pub fn of(db: State, id: Str, file: File, found_by: FoundBy, today: Day) -> Line {
  place = file.journey.place()
  days_there: Int? = if place is :on_desk(holder) {
    days.tally(file.journey, today).days_with(holder)
  } else {
    none
  }

  Line {
    id,
    cover: file.cover,
    formerly: if found_by is :former_number(number) { number } else { none },
    note: if found_by is :note(note) { note } else { none },
    status: status(db, place),
    flag: flag(db, file.journey, days_there, today),
    desk: place.waiting_on().map(desk => officers.find(db, desk).name) else "",
    days_there,
    age: days.age(file.journey, today),
    opened: time.Date.from_day_number(file.journey.moves[0].day),
  }
}

pub fn status(db: State, place: Place) -> Status {
  is_stranded = access.is_stranded(db, place)
  match place {
    :on_desk(_) => if is_stranded { :left_behind } else { :on_desk }
    :in_transit(_, _) => if is_stranded { :left_in_transit } else { :in_transit }
    :closed => :closed
  }
}

fn flag(db: State, journey: Journey, days_there: Int?, today: Day) -> Flag? {
  if desk_limit.is_late(db, journey, today) { return :late }
  if desk_limit.is_over(db, try days_there) { :over_limit } else { none }
}

// ## For proofs

pub spec fn Line.is_right(self, db: State, today: Day) -> Bool {
  saved = db.files.row(@id) else return false
  @cover == saved.cover
    and @shows_place(db, saved.journey.place())
    and (@flag == :late) == desk_limit.is_overdue(db, saved.journey, today)
    and (@flag == :over_limit) == (@days_there is some(total) and total > db.desk_limit)
    and @age == days.age(saved.journey, today)
    and if saved.journey.place() is :on_desk(holder) {
      @days_there is some(there) and there == days.days_at(:desk(holder), saved.journey, today)
    } else {
      @days_there is none
    }
}

// A line has a note just when its file isn't found without one, and only for someone who may read
// it. So nobody else gets a line that they wouldn't get if there were no notes.
pub spec fn Line.keeps_notes(self, db: State, user_id: Str, rank: Int, typed: Str) -> Bool {
  saved = db.files.row(@id) else return false
  (@note is none) == is_found_without_note(saved, typed)
    and (@note is none or access.is_for_notes(db, user_id, rank, @id))
}

// Nobody is sent to look for a file on a desk that it isn't on.
spec fn Line.shows_place(self, db: State, place: Place) -> Bool {
  @status.is_on_desk == (place is :on_desk(_))
    and @status.is_in_transit == (place is :in_transit(_, _))
    and match place {
      :on_desk(who) | :in_transit(_, who) =>
        db.people.row(who) is some(person) and @desk == person.plate.name
      :closed => @desk == ""
    }
}
