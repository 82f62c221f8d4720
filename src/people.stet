// What a director does to people's accounts. `Staff` admits only directors. They can demote or
// disable each other, but not themselves, so one is always left.
//
// Nothing here sets a password or an address, since whoever can do that can sign in as anyone, and
// move files in their name. People choose their own passwords, by a link that's mailed to them.
import calls
import calls { Edit }
import fields
import server/backend { After, Staff, Tx }
import server/members
import server/password_reset
import ../share/nameplate { Nameplate }
import ../share/roles
import ../share/roles { Role }
import ./access
import ./account_mail
import ./calendar
import ./roster
import ./state { database, Person, State }

// If the role went to whoever came first, a stranger could take over a new server. If no director
// can sign in, a new ADMIN_EMAIL adds another, who can then disable the old ones.
pub fn add_first_director() {
  members.add_admin_from_env_with(
    "ADMIN_EMAIL",
    "ADMIN_PASSWORD",
    database,
    Role.director.rank,
    (draft, director) => {
      if draft.tx.role != Role.director.rank { panic("this change is the new director's own") }
      draft.state.people.insert(director.id, Person {
        plate: Nameplate { name: "Director", post: "" },
      })
    },
  )
}

pub data Account {
  key id: Text,
  plate: Nameplate,
  email: Text,
  role: Role,
  is_invited: Bool,
  has_left: Bool,
  is_me: Bool,
}

pub Account is fields.Fields

export query list(staff: Staff) -> List<Account> {
  database.members().list().items.filter_map(member => Account {
    id: member.id,
    plate: (try database.state().people.get(member.id)).plate,
    email: member.name,
    role: roles.with_rank(member.role),
    is_invited: member.invited,
    has_left: member.disabled,
    is_me: member.id == staff.id,
  })
}

// Adds someone, and mails them a link. Checking the mail settings needs a port, which a transaction
// can't use. So this returns `After`, and Invitation's `save` is the transaction.
export mutation invite(
  _: Staff,
  plate: Nameplate,
  email: Text,
  role: Role,
) -> After<Invitation, ()> {
  account_mail.check_can_send()
  After(Invitation { plate, email, role })
}

data Invitation { plate: Nameplate, email: Text, role: Role }

Invitation is backend.Change {
  fn save(self, staff: Staff, edit db: State, edit tx: Tx) {
    // It adds one person, and leaves everyone who was here as they were.
    claim if succeeds {
      db.people.size() == (old db).people.size() + 1 and every id: Text {
        if (old db).people.row(id) is some(was) { db.people.row(id) == was }
      }
    }

    member = password_reset.invite(edit tx, @email, members.as_staff(staff), database)
    if db.people.get(member.id) is some(invitee) {
      fail calls.invalid(
        "{invitee.plate.name} has already been invited at that address.",
        field: "email",
      )
    }

    members.set_role(edit tx, member.id, @role.rank, members.as_staff(staff), database)
    save_person(edit db, tx, member.id, Person { plate: @plate })
  }
}

// Mails a new link to someone who hasn't yet accepted, and ends their old one.
export mutation invite_again(_: Staff, id: Text) -> After<Reminder, ()> {
  account_mail.check_can_send()
  After(Reminder { id })
}

data Reminder { id: Text }

Reminder is backend.Change {
  fn save(self, staff: Staff, edit _db: State, edit tx: Tx) {
    member = tx.members.get(@id) else fail calls.not_found("That invitation has been withdrawn.")
    _ = password_reset.invite(edit tx, member.name, members.as_staff(staff), database)
  }
}

// Removes the account of someone who hasn't accepted, which ends their link and frees their
// address. Their name stays, since a file may have been sent to them.
export mutation withdraw(staff: Staff, edit db: State, edit tx: Tx, id: Text) {
  members.withdraw_invitation(edit tx, id, members.as_staff(staff), database)
  save_person(edit db, tx, id, Person { ..person(db, id), has_left: true })
}

export mutation set_nameplate(
  _: Staff,
  edit db: State,
  edit tx: Tx,
  id: Text,
  change: Edit<Nameplate>,
) -> Nameplate {
  var saved = person(db, id)
  saved.plate = change.over(saved.plate)
  save_person(edit db, tx, id, saved)
  saved.plate
}

export mutation set_role(staff: Staff, edit _db: State, edit tx: Tx, id: Text, role: Role) {
  members.set_role(edit tx, id, role.rank, members.as_staff(staff), database)
}

// Someone who has left is signed out and can't sign in. Their name and their days stay.
export mutation set_left(staff: Staff, edit db: State, edit tx: Tx, id: Text, has_left: Bool) {
  if has_left {
    members.disable(edit tx, id, members.as_staff(staff), database)
  } else {
    members.enable(edit tx, id, members.as_staff(staff), database)
  }

  save_person(edit db, tx, id, Person { ..person(db, id), has_left })
}

// `Staff` would also admit a role that's added above the director's, and the rules wouldn't.
fn save_person(edit db: State, tx: Tx, id: Str, saved: Person) {
  access.writer(tx).permit(:set_staff)
  db.people.put(id, saved)
  if saved.has_left { roster.end_leave(edit db, id, calendar.day(db, tx.now)) }
}

fn person(db: State, id: Str) -> Person {
  db.people.get(id) else fail calls.not_found("There's nobody here with that account.")
}
