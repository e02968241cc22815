// Signing in, and a user's own account.
import calls { Edit }
import error
import server/backend { Password, Session, User }
import ./access { Duty }
import ./names
import ./records { Remark, Stamp }
import ./roles { Role }
import ./state { database, State }

pub type UserName = state.UserName

pub fn name_of(db: State, user_id: Str) -> Text { db.names.get(user_id) else "" }

// A Stamp as the page shows it, with a name in place of an id.
pub data Signature { by: Text, at: Moment }

pub fn signature(db: State, stamp: Stamp) -> Signature {
  Signature { by: name_of(db, stamp.by), at: stamp.at }
}

// The same for a Remark.
pub data SignedNote { note: Text, made: Signature }

pub fn signed_note(db: State, remark: Remark) -> SignedNote {
  SignedNote { note: remark.note, made: signature(db, remark.made) }
}

fn own_name(db: State, user: User) -> UserName {
  db.names.get(user.id) else panic("every account is given a name")
}

pub data Me { name: UserName, role: Role, duties: List<Duty> }

export query me(user: User, db: State) -> Me {
  Me { name: own_name(db, user), role: roles.with_rank(user.role), duties: access.duties(user) }
}

export mutation rename(user: User, edit db: State, change: Edit<UserName>) -> UserName {
  name = change.over(own_name(db, user))
  set_name(edit db, user.id, name)
  name
}

// The screens say who did what by name alone, so nobody may go by another's. But they keep one
// that an earlier build allowed.
pub fn set_name(edit db: State, user_id: Str, name: UserName) {
  if db.names.get(user_id) == name { return }
  if name_refusal(db, user_id, name) is some(reason) { fail calls.invalid(reason.text()) }
  db.names.put(user_id, name)
}

// Returns why someone may not be given this name, or none if they may.
pub fn name_refusal(db: State, user_id: Str, name: Str) -> error.Sentence? {
  if db.names.all().to_list().any(((id, other)) => id != user_id and names.are_alike(other, name)) {
    return "Someone else has that name. Add an initial, to tell them apart."
  }

  if names.sets_direction(name) { names.direction_refusal } else { none }
}

// A stranger mustn't be able to log or release trays, so a supervisor invites everyone. This only
// tells a caller so. Without `session`, one whose session has ended would be told to sign in.
// allow(unread): a request that names these fields has to be read before it can be refused.
export mutation join(
  edit session: Session,
  name: UserName,
  email: Text,
  password: Password,
  code: Text?,
) by anyone {
  safe to repeat

  fail calls.forbidden("You need an invitation to join.")
}

export mutation sign_in(edit session: Session, email: Text, password: Password) by anyone {
  safe to repeat

  backend.sign_in(edit session, email, password, database)
}

export mutation change_password(
  edit session: Session,
  user: User,
  old_password: Password,
  new_password: Password,
) {
  backend.change_password(edit session, user, old_password, new_password, database, (_, _) => {})
}
