// Signing in, and a user's own account.
import calls
import server/backend { Password, Session, User }
import ./access
import ./roles { Role }
import ./state { database, State }

pub type UserName = state.UserName

pub data Me { name: Text, role: Role }

export query me(user: User, db: State) -> Me {
  Me { name: access.name(db, user, user.id), role: roles.with_rank(user.role) }
}

// Accounts come only by invitation. No screen calls this, which is here to tell whoever asks.
export mutation join(name: UserName, email: Text, password: Password, code: Text?) by anyone {
  // Without these, a request would be refused for its unknown fields instead.
  _ = (name, email, password, code)
  fail calls.forbidden("You need an invitation to join.")
}

export mutation sign_in(edit session: Session, email: Text, password: Password) by anyone {
  safe to repeat

  backend.sign_in(edit session, email, password, database)
}

export mutation change_password(
  edit session: Session,
  user: User,
  old_password: Password,
  new_password: Password,
) {
  backend.change_password(edit session, user, old_password, new_password, database, (_, _) => {})
}
