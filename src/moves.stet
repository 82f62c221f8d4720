// Recording that a file has moved.
import calls
import calls { Seen }
import server/backend { Tx }
import server/private_rows { Private }
import ../share/purpose { Note, Purpose }
import ./access
import ./access { Step }
import ./calendar
import ./journey { Act }
import ./state { File, State }

// A file as someone saw it. A file that has gone away and come back is in the same place, but has
// more moves, so a request that arrives late can't move it again.
pub data Sighting { file_id: Text, move_count: Int }

pub fn sighting(file_id: Str, file: File) -> Sighting {
  Sighting { file_id, move_count: file.journey.moves.size }
}

export mutation send(
  edit db: State,
  edit tx: Tx,
  seen: Seen<Sighting>,
  to: Text,
  purpose: Purpose,
  note: Note = "",
) {
  file = file_as_seen(db, tx, seen, :send)
  check_recipient(db, tx, to)
  id = seen.value.file_id
  if not note.is_blank() {
    db.notes.insert((id, file.journey.moves.size), Private(id, note))
  }

  record(edit db, tx, id, file, :sent(to, purpose))
}

export mutation receive(edit db: State, edit tx: Tx, seen: Seen<Sighting>) {
  record(edit db, tx, seen.value.file_id, file_as_seen(db, tx, seen, :receive), :received)
}

export mutation take_back(edit db: State, edit tx: Tx, seen: Seen<Sighting>) {
  record(edit db, tx, seen.value.file_id, file_as_seen(db, tx, seen, :take_back), :taken_back)
}

export mutation close(edit db: State, edit tx: Tx, seen: Seen<Sighting>) {
  record(edit db, tx, seen.value.file_id, file_as_seen(db, tx, seen, :close), :closed)
}

export mutation reopen(edit db: State, edit tx: Tx, seen: Seen<Sighting>) {
  record(edit db, tx, seen.value.file_id, file_as_seen(db, tx, seen, :reopen), :reopened)
}

export mutation recover(edit db: State, edit tx: Tx, seen: Seen<Sighting>) {
  record(edit db, tx, seen.value.file_id, file_as_seen(db, tx, seen, :recover), :recovered)
}

fn file_as_seen(db: State, tx: Tx, seen: Seen<Sighting>, step: Step) -> File {
  id = seen.value.file_id
  file = access.file_to_move(db, access.writer(tx), id, step)
  seen.check_unchanged(
    sighting(id, file),
    message: "This file has moved since you saw it. Check it, and try again.",
  )

  file
}

fn check_recipient(db: State, tx: Tx, to: Str) {
  if to == tx.user_id {
    fail calls.invalid("It's already on your desk.", field: "to")
  }

  recipient = db.people.get(to) else fail calls.invalid("Choose whom to send it to.", field: "to")
  if recipient.has_left {
    fail calls.invalid("{recipient.plate.name} has left the office.", field: "to")
  }
}

fn record(edit db: State, tx: Tx, id: Str, file: File, act: Act) {
  today = calendar.day(db, tx.now)
  db.files.put(id, File { ..file, journey: file.journey.then(act, tx.user_id, tx.now, today) })
}
