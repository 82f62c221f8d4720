// Signing in, and a user's own account. Nobody joins by themselves: a director invites them.
import server/backend { Password, Session, User }
import ./access
import ./access { Duty }
import ./officers
import ./officers { Officer }
import ./state { database, State }

// The page goes by `duties` to decide what to offer, and never tests a role itself.
pub data Me { officer: Officer, duties: List<Duty> }

export query me(user: User, db: State) -> Me {
  Me {
    officer: officers.find(db, user.id),
    duties: Duty.all.filter(duty => access.reader(user).has(duty)),
  }
}

export mutation sign_in(edit session: Session, email: Text, password: Password) by anyone {
  safe to repeat

  backend.sign_in(edit session, email, password, database)
}

export mutation change_password(
  edit session: Session,
  user: User,
  old_password: Password,
  new_password: Password,
) {
  backend.change_password(edit session, user, old_password, new_password, database, (_, _) => {})
}
