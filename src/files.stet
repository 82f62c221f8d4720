// What the registry does: opening a file, and correcting its cover.
import calls
import calls { Edit }
import server/backend { Now, Tx, User }
import ../share/cover { Applicant, Cover, FileNumber, Kind, Subject }
import ./access
import ./calendar
import ./journey
import ./state { Correction, File, State }

// Returns the new file's id. If no number is written on it yet, it gets the year's next one.
export mutation open(
  edit db: State,
  edit tx: Tx,
  subject: Subject,
  applicant: Applicant,
  kind: Kind,
  number: FileNumber?,
) -> Text {
  // A number that's given out is one that no file has, or used to have.
  claim if succeeds and number is none {
    db.files.row(result) is some(opened) and is_new(opened.cover.number, old db)
  }

  access.writer(tx).permit(:keep_register)
  today = calendar.local(db, tx.now).date
  cover = Cover { number: number else free_number(db, today.year), subject, applicant, kind }
  id = tx.new_id()
  check_number_is_free(db, id, cover.number)
  db.files.insert(id, File {
    cover,
    journey: journey.begin(tx.user_id, tx.now, today.day_number()),
  })

  id
}

export query next_number(user: User, db: State, now: Now) -> FileNumber {
  access.reader(user).permit(:keep_register)
  free_number(db, calendar.local(db, now).date.year)
}

export mutation correct(edit db: State, edit tx: Tx, id: Text, change: Edit<Cover>) -> Cover {
  // It isn't a move. Every figure, and whether a screen is up to date, goes by the journey alone.
  claim if succeeds {
    db.files.differs_only_at((old db).files, id)
      and (old db).files.row(id) is some(was)
      and db.files.row(id) is some(now)
      and now.journey == was.journey
      and now.cover == result
  }

  caller = access.writer(tx)
  caller.permit(:keep_register)
  var file = access.file(db, caller, id)
  cover = change.over(file.cover)
  if cover == file.cover { return cover }
  if cover.number != file.cover.number { check_number_is_free(db, id, cover.number) }
  file.corrections.push(Correction {
    was: file.cover,
    now: cover,
    move_count: file.journey.moves.size,
    by: tx.user_id,
    at: tx.now,
    day: calendar.day(db, tx.now),
  })

  file.cover = cover
  db.files.put(id, file)
  file.cover
}

// The lowest of the year's numbers that no file has or used to have, since a clerk may have typed
// some by hand.
fn free_number(db: State, year: Int) -> FileNumber {
  claim is_new(result, db)

  var serial = 1
  while has_been_used(db, "TP/{year}/{serial.zero_pad(4)}") { serial += 1 }
  FileNumber.of("TP/{year}/{serial.zero_pad(4)}") else panic("that's under 40 characters")
}

fn has_been_used(db: State, number: Str) -> Bool {
  claim result or is_new(number, db)

  not db.files_numbered(number).is_empty() or not db.files_formerly_numbered(number).is_empty()
}

fn check_number_is_free(db: State, id: Str, number: Str) {
  if db.files_numbered(number).first_where(it => it.0 != id) is some((_, other)) {
    fail calls.invalid("That's already the number of “{other.cover.subject}”.", field: "number")
  }
}

// ## For proofs

spec fn is_new(number: Str, db: State) -> Bool {
  every id: Text {
    if db.files.row(id) is some(file) {
      file.cover.number != number and every former in file.former_numbers() { former != number }
    }
  }
}
