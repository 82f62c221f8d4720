// Moving several files at once. Each gets the move that it would get by itself, or else none moves.
import calls
import calls { CallError, Seen }
import server/backend { Tx }
import ../share/purpose { Note, Purpose }
import ./access
import ./calendar
import ./journey { Act, Move, Place }
import ./moves
import ./moves { Sighting }
import ./state { File, State, zone_key }

export mutation send(
  edit db: State,
  edit tx: Tx,
  files: List<Sighting>,
  to: Text,
  purpose: Purpose,
  note: Note = "",
) {
  claim succeeds == are_allowed(files, old db, place => sending(place, to, purpose, old db, tx))
  claim if succeeds {
    all_move(files, old db, db, tx, place => sending(place, to, purpose, old db, tx))
  } else {
    identical(db.files, (old db).files)
  }

  sent = after_moving(db, tx, files, seen => moves.after_sending(db, tx, seen, to, purpose))
  save_files(edit db, sent)
  save_notes(edit db, sent, note)
}

export mutation receive(edit db: State, edit tx: Tx, files: List<Sighting>) {
  claim succeeds == are_allowed(files, old db, place => receipt(place, tx))
  claim if succeeds {
    all_move(files, old db, db, tx, place => receipt(place, tx))
  } else {
    identical(db.files, (old db).files)
  }

  save_files(edit db, after_moving(db, tx, files, seen => moves.after_receiving(db, tx, seen)))
}

export mutation take_over(edit db: State, edit tx: Tx, files: List<Sighting>) {
  claim succeeds == are_allowed(files, old db, place => taking_over(place, old db, tx))
  claim if succeeds {
    all_move(files, old db, db, tx, place => taking_over(place, old db, tx))
  } else {
    identical(db.files, (old db).files)
  }

  save_files(edit db, after_moving(db, tx, files, seen => moves.after_taking_over(db, tx, seen)))
}

// Each file as it will be, by its id. So one that's listed twice still moves once. If a file is
// refused for itself, and not for its recipient, the refusal's code is its id.
fn after_moving(
  db: State,
  tx: Tx,
  files: [Sighting],
  move_one: fn(Seen<Sighting>) -> File fails CallError,
) -> Map<Text, File> {
  claim if fails {
    files.size == 0 or any it in files {
      db.files.row(it.file_id) is none or move_one(Seen.of(it)) fails _
    }
  }

  // The result has just these files, each as `move_one` gives it.
  claim if succeeds {
    files.size > 0
      and every it in files { move_one(Seen.of(it)) returns _ and result.has(it.file_id) }
  }

  claim if succeeds {
    every id, now in result {
      any it in files {
        it.file_id == id and move_one(Seen.of(it)) returns file and identical(file, now)
      }
    }
  }

  if files.is_empty() { fail calls.invalid("No file is ticked.") }
  var moved = Map<Text, File>()
  for done, sighting in files {
    invariant every it in files[..done] {
      move_one(Seen.of(it)) returns _ and moved.has(it.file_id)
    }

    invariant every id, now in moved {
      any it in files[..done] {
        it.file_id == id and move_one(Seen.of(it)) returns file and identical(file, now)
      }
    }

    cover = access.file(db, access.writer(tx), sighting.file_id).cover
    moved[sighting.file_id] = move_one(Seen.of(sighting)) catch e {
      fail CallError {
        kind: e.kind,
        message: "{cover.number}, “{cover.subject}”, can't be moved, so none was. {e.message}",
        field: e.field,
        code: if e.field is none { sighting.file_id } else { none },
      }
    }
  }

  moved
}

fn save_files(edit db: State, moved: Map<Text, File>) {
  claim every id: Text {
    identical(db.files.row(id), if moved.has(id) { moved.get(id) } else { (old db).files.row(id) })
  }

  claim identical(db, State { ..old db, files: db.files })

  for id, file in moved {
    invariant every any_id: Text {
      identical(
        db.files.row(any_id),
        if moved.has(any_id) and not _rest.has(any_id) {
          moved.get(any_id)
        } else {
          (old db).files.row(any_id)
        },
      )
    }

    db.files.put(id, file)
  }
}

fn save_notes(edit db: State, sent: Map<Text, File>, note: Note) {
  claim if note.is_blank() { identical(db.notes, (old db).notes) }
  claim adds_notes_for(sent, old db, db)
  claim identical(db, State { ..old db, notes: db.notes })

  for id, file in sent {
    invariant if note.is_blank() { identical(db.notes, (old db).notes) }
    invariant adds_notes_for(sent, old db, db)

    moves.save_note(edit db, id, file, note)
  }
}

// ## For proofs

// Each of these three gives the move that a file in that place would make, or none if it's against
// the rules. The claims pass one of them as `act_for`.
spec fn sending(place: Place, to: Str, purpose: Purpose, db: State, tx: Tx) -> Act? {
  is_allowed = place == :on_desk(tx.user_id)
    and to != tx.user_id
    and db.people.row(to)?.has_left == false
    and not db.is_on_leave(to, calendar.day(db, tx.now))
  if is_allowed { :sent(to, purpose) } else { none }
}

spec fn receipt(place: Place, tx: Tx) -> Act? {
  if place is :in_transit(_, recipient) and recipient == tx.user_id { :received } else { none }
}

spec fn taking_over(place: Place, db: State, tx: Tx) -> Act? {
  match place {
    :on_desk(who) | :in_transit(_, who)
      if db.stands_in(tx.user_id, who, calendar.day(db, tx.now)) => :taken_over(who)
    else => none
  }
}

spec fn are_allowed(files: [Sighting], db: State, act_for: fn(Place) -> Act?) -> Bool {
  files.size > 0 and every sighting in files {
    db.files.row(sighting.file_id) is some(saved)
      and saved.journey.moves.size == sighting.move_count
      and act_for(saved.journey.place()) is not none
  }
}

// Whether each of these files has that one move added, and no other file has changed.
spec fn all_move(
  files: [Sighting],
  before: State,
  after: State,
  tx: Tx,
  act_for: fn(Place) -> Act?,
) -> Bool {
  every id: Text {
    if any sighting in files { sighting.file_id == id } {
      before.files.row(id) is some(was)
        and after.files.row(id) is some(now)
        and act_for(was.journey.place()) is some(act)
        and is_moved(was, now, act, before, tx)
    } else {
      identical(after.files.row(id), before.files.row(id))
    }
  }
}

// Whether just that move has been added.
spec fn is_moved(was: File, now: File, act: Act, db: State, tx: Tx) -> Bool {
  office_zone = db.zone.row(zone_key) else return false
  day = max(office_zone.to_local(tx.now).date.day_number(), was.journey.latest().day)
  now.cover == was.cover
    and now.corrections == was.corrections
    and now.journey.moves == was.journey.moves + [Move { act, by: tx.user_id, at: tx.now, day }]
}

spec fn adds_notes_for(moved: Map<Text, File>, before: State, after: State) -> Bool {
  every id: Text {
    every index: Int {
      identical(after.notes.row((id, index)), before.notes.row((id, index)))
        or (before.notes.row((id, index)) is none
          and after.notes.row((id, index))?.owner == id
          and moved.get(id)?.journey.moves.size == index + 1)
    }
  }
}
