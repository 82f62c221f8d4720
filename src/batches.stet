// Moving several files at once. Each gets the move that it would get by itself, or else none moves.
import calls
import calls { CallError, Seen }
import server/backend { Tx }
import server/private_rows { Private }
import ../share/purpose { Note, Purpose }
import ./access
import ./calendar
import ./journey { Act, Move, Place }
import ./moves
import ./moves { Sighting }
import ./state { File, State, zone_key }

type Order = send(to: Text, purpose: Purpose) | receive | take_over

export mutation send(
  edit db: State,
  edit tx: Tx,
  files: List<Sighting>,
  to: Text,
  purpose: Purpose,
  note: Note = "",
) {
  claim succeeds == are_allowed(:send(to, purpose), files, old db, tx)
  claim if succeeds {
    all_move(:send(to, purpose), files, old db, db, tx)
  } else {
    identical(db.files, (old db).files)
  }

  save(edit db, after_moving(db, tx, files, :send(to, purpose)), note)
}

export mutation receive(edit db: State, edit tx: Tx, files: List<Sighting>) {
  claim succeeds == are_allowed(:receive, files, old db, tx)
  claim if succeeds {
    all_move(:receive, files, old db, db, tx)
  } else {
    identical(db.files, (old db).files)
  }

  save(edit db, after_moving(db, tx, files, :receive), "")
}

export mutation take_over(edit db: State, edit tx: Tx, files: List<Sighting>) {
  claim succeeds == are_allowed(:take_over, files, old db, tx)
  claim if succeeds {
    all_move(:take_over, files, old db, db, tx)
  } else {
    identical(db.files, (old db).files)
  }

  save(edit db, after_moving(db, tx, files, :take_over), "")
}

// Each file as it will be, by its id. So one that's listed twice still moves once. If a file is
// refused for itself, and not for its recipient, the refusal's code is its id.
fn after_moving(db: State, tx: Tx, files: [Sighting], order: Order) -> Map<Text, File> {
  claim succeeds == are_allowed(order, files, db, tx)
  claim if succeeds { has_each_moved(result, order, files, db, tx) }

  if files.is_empty() { fail calls.invalid("No file is ticked.") }
  var moved = Map<Text, File>()
  for done, sighting in files {
    invariant every it in files[..done] { is_allowed(order, it, db, tx) }
    invariant has_each_moved(moved, order, files[..done], db, tx)

    cover = access.file(db, access.writer(tx), sighting.file_id).cover
    moved[sighting.file_id] = one_after_moving(db, tx, Seen.of(sighting), order) catch e {
      fail CallError {
        kind: e.kind,
        message: "{cover.number}, “{cover.subject}”, can't be moved, so none was. {e.message}",
        field: e.field,
        code: if e.field is none { sighting.file_id } else { none },
      }
    }
  }

  moved
}

fn one_after_moving(db: State, tx: Tx, seen: Seen<Sighting>, order: Order) -> File {
  claim succeeds == is_allowed(order, seen.value, db, tx)
  claim if succeeds { is_moved(result, seen.value.file_id, order, db, tx) }

  match order {
    :send(to, purpose) => {
      file = moves.file_as_seen(db, tx, seen, :send)
      moves.check_recipient(db, tx, to)
      moves.with_move(db, tx, file, :sent(to, purpose))
    }
    :receive => moves.with_move(db, tx, moves.file_as_seen(db, tx, seen, :receive), :received)
    :take_over => {
      file = moves.file_as_seen(db, tx, seen, :take_over)
      moves.with_move(db, tx, file, moves.taking_over(file))
    }
  }
}

// The note goes with each file's latest move.
fn save(edit db: State, moved: Map<Text, File>, note: Note) {
  claim every id: Text {
    identical(db.files.row(id), if moved.has(id) { moved.get(id) } else { (old db).files.row(id) })
  }

  claim if note.is_blank() { identical(db.notes, (old db).notes) }
  claim adds_notes_for(moved, (old db), db)
  claim identical(db, State { ..old db, files: db.files, notes: db.notes })

  for id, file in moved {
    invariant every any_id: Text {
      identical(
        db.files.row(any_id),
        if moved.has(any_id) and not _rest.has(any_id) {
          moved.get(any_id)
        } else {
          (old db).files.row(any_id)
        },
      )
    }

    invariant if note.is_blank() { identical(db.notes, (old db).notes) }
    invariant adds_notes_for(moved, (old db), db)

    if not note.is_blank() {
      db.notes.insert((id, file.journey.moves.size - 1), Private(id, note))
    }

    db.files.put(id, file)
  }
}

// ## For proofs

spec fn are_allowed(order: Order, files: [Sighting], db: State, tx: Tx) -> Bool {
  files.size > 0 and every sighting in files { is_allowed(order, sighting, db, tx) }
}

spec fn is_allowed(order: Order, sighting: Sighting, db: State, tx: Tx) -> Bool {
  db.files.row(sighting.file_id) is some(saved)
    and saved.journey.moves.size == sighting.move_count
    and act_for(order, saved.journey.place(), db, tx) is not none
}

// The move that a file in this place would make, or none if that's against the rules.
spec fn act_for(order: Order, place: Place, db: State, tx: Tx) -> Act? {
  today = calendar.day(db, tx.now)
  match (order, place) {
    (:send(to, purpose), :on_desk(holder))
      if holder == tx.user_id
        and to != tx.user_id
        and db.people.row(to)?.has_left == false
        and not db.is_on_leave(to, today) => :sent(to, purpose)
    (:receive, :in_transit(_, recipient)) if recipient == tx.user_id => :received
    (:take_over, :on_desk(who) | :in_transit(_, who)) if db.stands_in(tx.user_id, who, today) =>
      :taken_over(who)
    else => none
  }
}

// Whether this is the saved file with just that move added.
spec fn is_moved(now: File, id: Str, order: Order, db: State, tx: Tx) -> Bool {
  was = db.files.row(id) else return false
  act = act_for(order, was.journey.place(), db, tx) else return false
  office_zone = db.zone.row(zone_key) else return false
  day = max(office_zone.to_local(tx.now).date.day_number(), was.journey.latest().day)
  now.cover == was.cover
    and now.corrections == was.corrections
    and now.journey.moves == was.journey.moves + [Move { act, by: tx.user_id, at: tx.now, day }]
}

spec fn has_each_moved(
  moved: Map<Text, File>,
  order: Order,
  files: [Sighting],
  db: State,
  tx: Tx,
) -> Bool {
  (every it in files { moved.has(it.file_id) }) and every id, now in moved {
    is_moved(now, id, order, db, tx) and any it in files { it.file_id == id }
  }
}

// Whether each of these files has that one move added, and no other file has changed.
spec fn all_move(order: Order, files: [Sighting], before: State, after: State, tx: Tx) -> Bool {
  every id: Text {
    if any sighting in files { sighting.file_id == id } {
      after.files.row(id) is some(now) and is_moved(now, id, order, before, tx)
    } else {
      identical(after.files.row(id), before.files.row(id))
    }
  }
}

spec fn adds_notes_for(moved: Map<Text, File>, before: State, after: State) -> Bool {
  every id: Text {
    every index: Int {
      identical(after.notes.row((id, index)), before.notes.row((id, index)))
        or (before.notes.row((id, index)) is none
          and after.notes.row((id, index))?.owner == id
          and moved.get(id)?.journey.moves.size == index + 1)
    }
  }
}
