// Signing in, and a user's own account.
import calls { Edit }
import server/backend { Password, Session, User }
import ./roles { Role }
import ./state { database, State }

pub type UserName = state.UserName

pub fn name_of(db: State, user_id: Str) -> Text { db.names.get(user_id) else "" }

// What a signed review calls someone, given the name that it `kept` for them. One that kept none
// was signed before anyone could change theirs.
pub fn name_as_signed(db: State, user_id: Str, kept: Text?) -> Text {
  claim kept is none or result == kept
  claim if kept is none and db.joined_as.row(user_id) is none { result == name_of(db, user_id) }

  kept else db.joined_as.get(user_id) else name_of(db, user_id)
}

export query my_id(user: User) -> Text { user.id }

export query my_name(user: User, db: State) -> UserName {
  db.names.get(user.id) else panic("every account is added with its name")
}

export query is_staff(user: User) -> Bool { user.role >= Role.staff.rank() }
export query is_admin(user: User) -> Bool { user.role >= Role.admin.rank() }

// People join through `people.invite`. No screen calls this, which only refuses a direct call.
export mutation join(
  edit _session: Session,
  name: UserName,
  email: Text,
  password: Password,
  code: Text?,
) by anyone {
  safe to repeat

  // A call that sent an unknown field would get a different refusal, so these keep their names.
  _ = (name, email, password, code)
  fail calls.forbidden("You need an invitation to join.")
}

export mutation sign_in(edit session: Session, email: Text, password: Password) by anyone {
  safe to repeat

  backend.sign_in(edit session, email, password, database)
}

export mutation change_name(user: User, edit db: State, change: Edit<UserName>) -> UserName {
  claim if succeeds { db.names.row(user.id) == result }
  claim db.names.differs_only_at(old db.names, user.id)
  claim identical(db, State { ..old db, names: db.names, joined_as: db.joined_as })
  claim if fails or old db.names.row(user.id) == db.names.row(user.id) { identical(db, old db) }

  // No review that's already signed calls anyone anything new.
  claim every id: Text, kept: Text? {
    name_as_signed(db, id, kept) == name_as_signed(old db, id, kept)
  }

  present = my_name(user, db)
  name = change.over(present)
  if name == present { return name }

  if not db.joined_as.has(user.id) { db.joined_as.insert(user.id, present) }
  db.names.put(user.id, name)
  name
}

export mutation change_password(
  edit session: Session,
  user: User,
  old_password: Password,
  new_password: Password,
) {
  backend.change_password(edit session, user, old_password, new_password, database, (_, _) => {})
}
