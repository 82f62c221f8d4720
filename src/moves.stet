// Recording that a file has moved. The rules would be kept by refusing everything, so each mutation
// also claims just when it's accepted, and that it then saves the move that was asked for.
import calls
import calls { Seen }
import server/backend { Tx }
import server/private_rows { Private }
import ../share/purpose { Note, Purpose }
import ../share/roles { Role }
import ./absences
import ./access
import ./access { Step }
import ./calendar
import ./journey { Act, Place }
import ./state { File, State }

// A file as someone saw it. A file that has gone away and come back is in the same place, but has
// more moves, so a request that arrives late can't move it again.
pub data Sighting { file_id: Text, move_count: Int }

pub fn sighting(file_id: Str, file: File) -> Sighting {
  Sighting { file_id, move_count: file.journey.moves.size }
}

export mutation send(
  edit db: State,
  edit tx: Tx,
  seen: Seen<Sighting>,
  to: Text,
  purpose: Purpose,
  note: Note = "",
) {
  claim succeeds
    == (place_seen(old db, seen) == :on_desk(tx.user_id)
      and to != tx.user_id
      and (old db).people.row(to)?.has_left == false
      and not (old db).is_on_leave(to, calendar.day(old db, tx.now)))
  claim if succeeds { only_adds(:sent(to, purpose), seen, old db, db) }

  sent = after_sending(db, tx, seen, to, purpose)
  db.files.put(seen.value.file_id, sent)
  save_note(edit db, seen.value.file_id, sent, note)
}

export mutation receive(edit db: State, edit tx: Tx, seen: Seen<Sighting>) {
  claim succeeds
    == (place_seen(old db, seen) is some(:in_transit(_, recipient)) and recipient == tx.user_id)
  claim if succeeds { only_adds(:received, seen, old db, db) }

  db.files.put(seen.value.file_id, after_receiving(db, tx, seen))
}

export mutation take_back(edit db: State, edit tx: Tx, seen: Seen<Sighting>) {
  claim succeeds
    == (place_seen(old db, seen) is some(:in_transit(sender, _)) and sender == tx.user_id)
  claim if succeeds { only_adds(:taken_back, seen, old db, db) }

  record(edit db, tx, seen, :take_back, :taken_back)
}

export mutation close(edit db: State, edit tx: Tx, seen: Seen<Sighting>) {
  claim succeeds
    == (tx.role == Role.clerk.rank and place_seen(old db, seen) == :on_desk(tx.user_id))
  claim if succeeds { only_adds(:closed, seen, old db, db) }

  record(edit db, tx, seen, :close, :closed)
}

export mutation reopen(edit db: State, edit tx: Tx, seen: Seen<Sighting>) {
  claim succeeds == (tx.role == Role.clerk.rank and place_seen(old db, seen) == :closed)
  claim if succeeds { only_adds(:reopened, seen, old db, db) }

  record(edit db, tx, seen, :reopen, :reopened)
}

export mutation recover(edit db: State, edit tx: Tx, seen: Seen<Sighting>) {
  claim succeeds
    == (tx.role == Role.clerk.rank and is_left_behind(old db, place_seen(old db, seen)))
  claim if succeeds { only_adds(:recovered, seen, old db, db) }

  record(edit db, tx, seen, :recover, :recovered)
}

export mutation take_over(edit db: State, edit tx: Tx, seen: Seen<Sighting>) {
  spec away = waiting_on(place_seen(old db, seen))
  claim succeeds
    == (away is some(who) and (old db).stands_in(tx.user_id, who, calendar.day(old db, tx.now)))
  claim if succeeds {
    away is some(who) and only_adds(:taken_over(who), seen, old db, db)
  }

  db.files.put(seen.value.file_id, after_taking_over(db, tx, seen))
}

// ## The moves that several files can make together
// Each `after_` function gives the file as it will be, or fails if the move is refused. It saves
// nothing, so batches.stet can try every file before it saves any.

pub fn after_sending(db: State, tx: Tx, seen: Seen<Sighting>, to: Str, purpose: Purpose) -> File {
  file = file_as_seen(db, tx, seen, :send)
  check_recipient(db, tx, to)
  with_move(db, tx, file, :sent(to, purpose))
}

pub fn after_receiving(db: State, tx: Tx, seen: Seen<Sighting>) -> File {
  with_move(db, tx, file_as_seen(db, tx, seen, :receive), :received)
}

pub fn after_taking_over(db: State, tx: Tx, seen: Seen<Sighting>) -> File {
  file = file_as_seen(db, tx, seen, :take_over)
  away = file.journey.place().waiting_on() else panic("a closed file can't be taken over")
  with_move(db, tx, file, :taken_over(away))
}

// The note goes with the file's latest move, which is its sending.
pub fn save_note(edit db: State, id: Str, sent: File, note: Note) {
  if not note.is_blank() {
    db.notes.insert((id, sent.journey.moves.size - 1), Private(id, note))
  }
}

// ## What the moves share

fn file_as_seen(db: State, tx: Tx, seen: Seen<Sighting>, step: Step) -> File {
  id = seen.value.file_id
  file = access.file_to_move(db, access.writer(tx), id, step, calendar.day(db, tx.now))
  seen.check_unchanged(
    sighting(id, file),
    message: "This file has moved since you saw it. Check it, and try again.",
  )

  file
}

fn check_recipient(db: State, tx: Tx, to: Str) {
  if to == tx.user_id {
    fail calls.invalid("It's already on your desk.", field: "to")
  }

  recipient = db.people.get(to) else fail calls.invalid("Choose whom to send it to.", field: "to")
  if recipient.has_left {
    fail calls.invalid("{recipient.plate.name} has left the office.", field: "to")
  }

  if absences.find(db, to, calendar.day(db, tx.now)) is some(absence) {
    back = calendar.in_words(absence.back.day_number())
    fail calls.invalid("{recipient.plate.name} is on leave, and is back on {back}.", field: "to")
  }
}

fn record(edit db: State, tx: Tx, seen: Seen<Sighting>, step: Step, act: Act) {
  db.files.put(seen.value.file_id, with_move(db, tx, file_as_seen(db, tx, seen, step), act))
}

fn with_move(db: State, tx: Tx, file: File, act: Act) -> File {
  File { ..file, journey: file.journey.then(act, tx.user_id, tx.now, calendar.day(db, tx.now)) }
}

// ## For proofs

// Where the file is, unless there's no such file, or it has moved since it was seen.
spec fn place_seen(db: State, seen: Seen<Sighting>) -> Place? {
  journey = (try db.files.row(seen.value.file_id)).journey
  if journey.moves.size == seen.value.move_count { journey.place() } else { none }
}

spec fn waiting_on(place: Place?) -> Text? {
  if place is some(:on_desk(who) | :in_transit(_, who)) { who } else { none }
}

spec fn is_left_behind(db: State, place: Place?) -> Bool {
  match place {
    some(:on_desk(holder)) => db.has_left(holder)
    some(:in_transit(sender, recipient)) => db.has_left(sender) and db.has_left(recipient)
    else => false
  }
}

// Whether that file has this move added, and no other file has changed.
spec fn only_adds(act: Act, seen: Seen<Sighting>, before: State, after: State) -> Bool {
  id = seen.value.file_id
  after.files.differs_only_at(before.files, id)
    and before.files.row(id) is some(was)
    and after.files.row(id) is some(now)
    and now.cover == was.cover
    and now.journey.moves.size == was.journey.moves.size + 1
    and now.journey.latest().act == act
}
