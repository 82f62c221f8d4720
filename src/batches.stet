// Moving several files at once. Each gets the move that it would get by itself, or else none moves.
import calls
import calls { CallError, Seen }
import server/backend { Tx }
import server/private_rows { Private }
import ../share/purpose { Note, Purpose }
import ./access
import ./calendar
import ./moves
import ./moves { Sighting }
import ./state { File, State }

type Order = send(to: Text, purpose: Purpose) | receive | take_over

export mutation send(
  edit db: State,
  edit tx: Tx,
  files: List<Sighting>,
  to: Text,
  purpose: Purpose,
  note: Note = "",
) {
  claim succeeds == are_allowed(:send(to, purpose), files, old db, tx)
  claim if succeeds {
    all_move(:send(to, purpose), files, old db, db)
  } else {
    identical(db.files, (old db).files)
  }

  for id, file in after_moving(db, tx, files, :send(to, purpose)) {
    if not note.is_blank() {
      db.notes.insert((id, file.journey.moves.size - 1), Private(id, note))
    }

    db.files.put(id, file)
  }
}

export mutation receive(edit db: State, edit tx: Tx, files: List<Sighting>) {
  claim succeeds == are_allowed(:receive, files, old db, tx)
  claim if succeeds {
    all_move(:receive, files, old db, db)
  } else {
    identical(db.files, (old db).files)
  }

  for id, file in after_moving(db, tx, files, :receive) { db.files.put(id, file) }
}

export mutation take_over(edit db: State, edit tx: Tx, files: List<Sighting>) {
  claim succeeds == are_allowed(:take_over, files, old db, tx)
  claim if succeeds {
    all_move(:take_over, files, old db, db)
  } else {
    identical(db.files, (old db).files)
  }

  for id, file in after_moving(db, tx, files, :take_over) { db.files.put(id, file) }
}

// Each file as it will be, by its id. So one that's listed twice still moves once. If a file is
// refused for itself, and not for its recipient, the refusal's code is its id.
fn after_moving(db: State, tx: Tx, files: [Sighting], order: Order) -> Map<Text, File> {
  if files.is_empty() { fail calls.invalid("No file is ticked.") }
  var moved = Map<Text, File>()
  for sighting in files {
    cover = access.file(db, access.writer(tx), sighting.file_id).cover
    moved[sighting.file_id] = one_after_moving(db, tx, Seen.of(sighting), order) catch e {
      fail CallError {
        kind: e.kind,
        message: "{cover.number}, “{cover.subject}”, can't be moved, so none was. {e.message}",
        field: e.field,
        code: if e.field is none { sighting.file_id } else { none },
      }
    }
  }

  moved
}

fn one_after_moving(db: State, tx: Tx, seen: Seen<Sighting>, order: Order) -> File {
  match order {
    :send(to, purpose) => {
      file = moves.file_as_seen(db, tx, seen, :send)
      moves.check_recipient(db, tx, to)
      moves.with_move(db, tx, file, :sent(to, purpose))
    }
    :receive => moves.with_move(db, tx, moves.file_as_seen(db, tx, seen, :receive), :received)
    :take_over => {
      file = moves.file_as_seen(db, tx, seen, :take_over)
      moves.with_move(db, tx, file, moves.taking_over(file))
    }
  }
}

// ## For proofs

spec fn are_allowed(order: Order, files: [Sighting], db: State, tx: Tx) -> Bool {
  files.size > 0 and every sighting in files { is_allowed(order, sighting, db, tx) }
}

spec fn is_allowed(order: Order, sighting: Sighting, db: State, tx: Tx) -> Bool {
  saved = db.files.row(sighting.file_id) else return false
  (journey, today) = (saved.journey, calendar.day(db, tx.now))
  journey.moves.size == sighting.move_count and match (order, journey.place()) {
    (:send(to, _), :on_desk(holder)) => holder == tx.user_id
      and to != tx.user_id
      and db.people.row(to)?.has_left == false
      and not db.is_on_leave(to, today)
    (:receive, :in_transit(_, recipient)) => recipient == tx.user_id
    (:take_over, :on_desk(who) | :in_transit(_, who)) => db.stands_in(tx.user_id, who, today)
    else => false
  }
}

// Whether each of these files has that one move added, and no other file has changed.
spec fn all_move(order: Order, files: [Sighting], before: State, after: State) -> Bool {
  every id: Text {
    if any sighting in files { sighting.file_id == id } {
      before.files.row(id) is some(was)
        and after.files.row(id) is some(now)
        and obeys(order, was, now)
    } else {
      identical(after.files.row(id), before.files.row(id))
    }
  }
}

spec fn obeys(order: Order, was: File, now: File) -> Bool {
  act = now.journey.latest().act
  now.cover == was.cover and now.journey.moves.size == was.journey.moves.size + 1 and match order {
    :send(to, purpose) => act == :sent(to, purpose)
    :receive => act == :received
    :take_over => act is :taken_over(_)
  }
}
