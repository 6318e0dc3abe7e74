// Signing in, and a user's own account.
import calls
import server/backend { Password, Session, User }
import ./access
import ./roles { Role }
import ./state { database, State }

pub type UserName = state.UserName

pub fn name_of(db: State, user_id: Str) -> Text { db.names.get(user_id) else "" }

pub data Profile { name: Text, is_manager: Bool, is_admin: Bool }

export query profile(user: User, db: State) -> Profile {
  Profile {
    name: name_of(db, user.id),
    is_manager: access.is_manager(user),
    is_admin: user.role >= Role.admin.rank(),
  }
}

// Everyone joins by an invitation, so the page doesn't call this. It tells any other caller why.
export mutation join(
  edit _: Session,
  name: UserName,
  email: Text,
  password: Password,
  code: Text?,
) by anyone {
  safe to repeat

  _ = (name, email, password, code)  // These stay so that such a call isn't taken for a bad one.
  fail calls.forbidden("You need an invitation to join.")
}

export mutation sign_in(edit session: Session, email: Text, password: Password) by anyone {
  safe to repeat

  backend.sign_in(edit session, email, password, database)
}

export mutation change_password(
  edit session: Session,
  user: User,
  old_password: Password,
  new_password: Password,
) {
  backend.change_password(edit session, user, old_password, new_password, database, (_, _) => {})
}
