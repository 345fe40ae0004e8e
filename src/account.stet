// Signing in, and a member's own account.
import calls { Edit }
import server/backend { Now, Password, Session, User }
import ./access
import ./state { database, State }

pub type UserName = state.UserName

pub fn name_of(db: State, user_id: Str) -> UserName { db.names.get(user_id) else "Member" }

pub data Me { name: UserName, is_secretary: Bool, gets_notices: Bool }

export query me(user: User, db: State) -> Me {
  Me {
    name: name_of(db, user.id),
    is_secretary: access.is_secretary(user),
    gets_notices: not db.muted.has(user.id),
  }
}

export mutation rename(user: User, edit db: State, name: Edit<UserName>) -> UserName {
  new_name = name.over(name_of(db, user.id))
  db.names.put(user.id, new_name)
  new_name
}

export mutation set_notices(user: User, edit db: State, now: Now, are_wanted: Bool) {
  if are_wanted { db.muted.remove(user.id) } else { db.muted.put(user.id, now) }
}

// A new server has nobody who can sign in, and its first screen says what to do about that.
export query has_secretary(_: User?) -> Bool by anyone {
  not database.members().list(limit: 1).items.is_empty()
}

export mutation sign_in(edit session: Session, email: Text, password: Password) by anyone {
  safe to repeat

  backend.sign_in(edit session, email, password, database)
}

export mutation change_password(
  edit session: Session,
  user: User,
  old_password: Password,
  new_password: Password,
) {
  backend.change_password(edit session, user, old_password, new_password, database, (_, _) => {})
}
