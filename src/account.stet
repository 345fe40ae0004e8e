// Signing in, and a member's own account.
import calls { Edit }
import server/backend { Password, Session, User }
import ./access
import ./state { database, State }

pub type UserName = state.UserName

pub fn name_of(db: State, user_id: Str) -> UserName { db.names.get(user_id) else "Member" }

pub data Me { name: UserName, is_secretary: Bool }

export query me(user: User, db: State) -> Me {
  Me { name: name_of(db, user.id), is_secretary: access.is_secretary(user) }
}

export mutation rename(user: User, edit db: State, name: Edit<UserName>) -> UserName {
  new_name = name.over(name_of(db, user.id))
  db.names.put(user.id, new_name)
  new_name
}

// A new server has nobody who can sign in, and its first screen says what to do about that.
export query has_secretary(_: User?) -> Bool by anyone {
  not database.members().list(limit: 1).items.is_empty()
}

export mutation sign_in(edit session: Session, email: Text, password: Password) by anyone {
  safe to repeat

  backend.sign_in(edit session, email, password, database)
}

export mutation change_password(
  edit session: Session,
  user: User,
  old_password: Password,
  new_password: Password,
) {
  backend.change_password(edit session, user, old_password, new_password, database, (_, _) => {})
}
