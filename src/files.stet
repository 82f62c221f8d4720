// What the registry does: opening a file, and correcting its cover.
import calls
import calls { Edit }
import server/backend { Now, Tx, User }
import ../share/cover { Applicant, Cover, FileNumber, Kind, Subject }
import ./access
import ./calendar
import ./journey
import ./moves
import ./moves { Sighting }
import ./state { File, State }

// Returns the new file's id. If no number is written on it yet, it gets the year's next one.
export mutation open(
  edit db: State,
  edit tx: Tx,
  subject: Subject,
  applicant: Applicant,
  kind: Kind,
  number: FileNumber?,
) -> Text {
  access.writer(tx).permit(:keep_register)
  today = calendar.local(db, tx.now).date
  cover = Cover { number: number else free_number(db, today.year), subject, applicant, kind }
  id = tx.new_id()
  check_number_is_free(db, id, cover.number)
  db.files.insert(id, File {
    cover,
    journey: journey.begin(tx.user_id, tx.now, today.day_number()),
  })

  id
}

export query next_number(user: User, db: State, now: Now) -> FileNumber {
  access.reader(user).permit(:keep_register)
  free_number(db, calendar.local(db, now).date.year)
}

export mutation correct(edit db: State, edit tx: Tx, id: Text, change: Edit<Cover>) -> Cover {
  caller = access.writer(tx)
  caller.permit(:keep_register)
  var file = access.file(db, caller, id)
  file.cover = change.over(file.cover)
  check_number_is_free(db, id, file.cover.number)
  db.files.put(id, file)
  file.cover
}

// The lowest of the year's numbers that's free, since a clerk may have typed some by hand.
fn free_number(db: State, year: Int) -> FileNumber {
  var serial = 1
  while db.find_by_number("TP/{year}/{serial.zero_pad(4)}") is not none { serial += 1 }
  FileNumber.of("TP/{year}/{serial.zero_pad(4)}") else panic("that's under 40 characters")
}

fn check_number_is_free(db: State, id: Str, number: Str) {
  if db.find_by_number(number) is some((other_id, other)) and other_id != id {
    fail calls.invalid("That's already the number of “{other.cover.subject}”.", field: "number")
  }
}
