// Who may see and do what. Queries and mutations ask these functions, and don't test the user
// themselves.
import calls
import server/backend { Tx, User }
import server/http { SignedIn }
import server/private_rows
import server/store
import ../share/roles { Role }
import ./journey { Day, Journey, Place }
import ./officers
import ./state { File, State }

// Who is asking. A mutation takes this from its Tx, since that's whom `State.rules` judges.
pub type Caller { pub readonly id: Text, pub readonly rank: Int }

pub fn reader(user: User) -> Caller { Caller { id: user.id, rank: user.role } }
pub fn downloader(user: SignedIn<Text>) -> Caller { Caller { id: user.id, rank: user.role } }
pub fn writer(tx: Tx) -> Caller { Caller { id: tx.user_id, rank: tx.role } }

// ## Duties

pub table Duty  | role: Role | refusal: Str {
  keep_register | :clerk     | "Only a registry clerk can do that."
  oversee       | :director  | "Only a director can see that."
  set_limit     | :director  | "Only a director can set the limit."
  set_leave     | :director  | "Only a director can record or change leave."
  set_staff     | :director  | "Only a director can change who works here."
}

pub fn Caller.has(self, duty: Duty) -> Bool { @rank == duty.role.rank }

pub fn Caller.permit(self, duty: Duty) {
  if not @has(duty) { fail calls.forbidden(duty.refusal) }
}

// ## Files

// Everyone who is signed in may see every file.
pub fn file(db: State, _: Caller, id: Str) -> File {
  db.files.get(id) else fail calls.not_found("There's no such file in the register.")
}

// In the order that they were opened.
pub fn files(db: State, _: Caller) -> store.Iter<Text, File, store.InMemory> {
  from db

  db.files.all()
}

pub fn files_numbered(db: State, _: Caller, number: Str) -> List<(Text, File)> {
  db.files_numbered(number)
}

pub fn files_formerly_numbered(db: State, _: Caller, number: Str) -> List<(Text, File)> {
  db.files_formerly_numbered(number)
}

// The open files, in the order that they were opened.
pub fn files_to_oversee(db: State, caller: Caller) -> List<(Text, File)> {
  claim succeeds == (caller.rank == Role.director.rank)
  claim if succeeds { identical(result[..], db.open_files()) }
  claim if succeeds {
    every (id, found) in result { identical(db.files.row(id), some(found)) and db.is_open(id) }
  }

  claim if succeeds {
    every id: Text {
      result.count(it => it.0 == id) == if db.is_open(id) { 1 } else { 0 }
    }
  }

  caller.permit(:oversee)
  open = db.files.all_with_key(it => it.open, true).to_list()
  prove every id: Text {
    if db.is_open(id) { open.any(it => it.0 == id) }
  }

  prove every (id, _) in db.open_files() { db.is_open(id) }
  prove every entry in db.open_files() {
    any other in open { identical(other, entry) }
  }

  proof same_members_sorted(open, db.open_files(), (a, b) => a.0 < b.0)
  open
}

// A tray is for its owner and for directors.
pub fn tray_files(db: State, caller: Caller, owner: Str) -> List<(Text, File)> {
  claim succeeds
    == ((owner == caller.id or caller.rank == Role.director.rank)
      and db.people.row(owner) is not none)
  claim if succeeds { are_tray_files(result, db, owner) }

  if owner != caller.id { caller.permit(:oversee) }
  if not db.people.has(owner) { fail calls.not_found("There's no such desk.") }
  db.files.all_with_key(it => it.tray, owner).to_list()
}

// Returns none unless the caller is the owner's stand-in today.
pub fn files_to_stand_in_for(
  db: State,
  caller: Caller,
  owner: Str,
  today: Day,
) -> List<(Text, File)>? {
  claim (result is not none) == db.stands_in(caller.id, owner, today)
  claim if result is some(found) { are_tray_files(found, db, owner) }

  if not caller.stands_in_for(db, owner, today) { return none }
  db.files.all_with_key(it => it.tray, owner).to_list()
}

fn Caller.stands_in_for(self, db: State, officer: Str, today: Day) -> Bool {
  db.leave_on(officer, today)?.stand_in == @id
}

// Whether these are the files in that tray, once each.
pub spec fn are_tray_files(listed: [(Text, File)], db: State, owner: Str) -> Bool {
  (every (id, found) in listed {
    identical(db.files.row(id), some(found)) and is_in_tray(found, owner)
  })
    and every id: Text {
      listed.count(it => it.0 == id)
        == if db.files.row(id) is some(saved) and is_in_tray(saved, owner) { 1 } else { 0 }
    }
}

spec fn is_in_tray(saved: File, owner: Str) -> Bool {
  match saved.journey.place() {
    :on_desk(holder) => holder == owner
    :in_transit(sender, recipient) => sender == owner or recipient == owner
    :closed => false
  }
}

// ## Notes

// The notes are for those who could have read the paper file, and for directors.
pub fn Caller.may_read_notes(self, journey: Journey) -> Bool {
  @has(:oversee)
    or journey.moves.any(move => move.by == @id)
    or (journey.place() is :in_transit(_, recipient) and recipient == @id)
}

// Returns none if the move had no note, or if the caller may not read it.
pub fn note(db: State, caller: Caller, file_id: Str, index: Int) -> Text? {
  claim if result is not none { is_for_notes(db, caller.id, caller.rank, file_id) }

  stored = try db.notes.get((file_id, index))
  if not caller.may_read_notes((try db.files.get(file_id)).journey) { return none }
  Text(try stored.read(private_rows.read_as(file_id)))
}

// This doesn't call `may_read_notes`, so that a mistake there can't change the claims too.
pub spec fn is_for_notes(db: State, user_id: Str, rank: Int, file_id: Str) -> Bool {
  rank == Role.director.rank
    or (db.files.row(file_id) is some(noted)
      and ((any move in noted.journey.moves { move.by == user_id })
        or (noted.journey.latest().act is :sent(to, _) and to == user_id)))
}

// ## Moves

pub table Step | rule: Str {
  send         | "Only the person who holds a file can send it."
  receive      | "Only the person whom a file was sent to can receive it."
  take_back    | "Only its sender can take a file back, and only before it's received."
  close        | "Only a registry clerk can close a file, from their own desk."
  reopen       | "Only a registry clerk can reopen a file, once it's closed."
  recover      | "Only a registry clerk can recover a file, and only from someone who has left."
  take_over    | "Only today's stand-in for someone on leave can take a file over from them."
}

// The page offers just the steps that this allows.
pub fn Caller.may(self, db: State, step: Step, place: Place, today: Day) -> Bool {
  match (step, place) {
    (:send, :on_desk(holder)) => holder == @id
    (:receive, :in_transit(_, recipient)) => recipient == @id
    (:take_back, :in_transit(sender, _)) => sender == @id
    (:close, :on_desk(holder)) => @has(:keep_register) and holder == @id
    (:reopen, :closed) => @has(:keep_register)
    (:recover, _) => @has(:keep_register) and is_stranded(db, place)
    (:take_over, _) => place.waiting_on() is some(who) and @stands_in_for(db, who, today)
    else => false
  }
}

// Whether everyone who could move a file from this place has left.
pub fn is_stranded(db: State, place: Place) -> Bool {
  match place {
    :on_desk(holder) => db.has_left(holder)
    :in_transit(sender, recipient) => db.has_left(sender) and db.has_left(recipient)
    :closed => false
  }
}

// A refusal usually means that the caller's screen is behind, so it says where the file is now.
pub fn file_to_move(db: State, caller: Caller, id: Str, step: Step, today: Day) -> File {
  found = file(db, caller, id)
  place = found.journey.place()
  if not caller.may(db, step, place, today) {
    fail calls.forbidden("{step.rule} This one is {describe(db, caller, place)}.")
  }

  found
}

fn describe(db: State, caller: Caller, place: Place) -> Text {
  match place {
    :on_desk(holder) if holder == caller.id => "on your desk"
    :on_desk(holder) => "with {officers.find(db, holder).name}"
    :in_transit(_, recipient) if recipient == caller.id => "on its way to you"
    :in_transit(_, recipient) => "on its way to {officers.find(db, recipient).name}"
    :closed => "closed"
  }
}
