// Signing in, and a user's own account.
import calls { Edit }
import error
import server/backend { Password, Session, User }
import ../share/direction { Showable }
import ../share/keys
import ./access
import ../share/roles { Role }
import ./state { database, State }
import ./visible

pub type UserName = state.UserName

pub data Me {
  name: UserName,  // as it was typed, for the form that edits it
  shown_name: Showable,
  role: Role,
}

export query me(user: User, db: State) -> Me {
  name = db.names.get(user.id) else panic("every account is made with a name")
  Me { name, shown_name: db.name_of(user.id), role: access.role_of(user) }
}

// The first coordinator needs this, since the server's settings don't give their name.
export mutation rename(user: User, edit db: State, change: Edit<UserName>) -> UserName {
  name = change.over(me(user, db).name)
  set_name(edit db, user.id, name)
  name
}

spec fn may_be_named(db: State, id: Text, name: Str) -> Bool {
  visible.shows(name)
    and (has_name(db, id, name) or every other: Text { not has_name(db, other, name) })
}

spec fn has_name(db: State, id: Text, name: Str) -> Bool {
  db.names.row(id) is some(saved) and keys.of_name(saved) == keys.of_name(name)
}

// Someone who already shares their name may keep it.
pub fn is_name_taken(db: State, id: Text, name: Str) -> Bool {
  claim result == (not has_name(db, id, name) and any other: Text { has_name(db, other, name) })

  // The same again, as the store's rule counts it.
  claim result
    == (not has_name(db, id, name) and db.names.count_by(it => it.name, keys.of_name(name)) > 0)

  holders = db.names.all_with_key(it => it.name, keys.of_name(name)).keys()
  prove holders.is_empty() or has_name(db, holders[0], name)
  not holders.is_empty() and not holders.has(id)
}

// Every name is saved by this. It fails with an Error, since adding the first coordinator can't
// fail with a CallError.
pub fn set_name(edit db: State, id: Text, name: UserName) {
  claim succeeds == may_be_named(old db, id, name)
  claim if succeeds {
    db.names.row(id) == name and db.names.differs_only_at((old db).names, id)
  }

  claim if succeeds and not has_name(old db, id, name) {
    db.names.count_by(it => it.name, keys.of_name(name)) == 1
  }

  if not visible.shows(name) { fail error.bad_request(visible.name_refusal) }

  if is_name_taken(db, id, name) {
    fail error.bad_request("Someone already has that name. Add an initial or another name.")
  }

  db.names.put(id, name)
}

// Nobody makes their own account, since a researcher could then join a second time as a panel
// member, and approve their own explanations. The page doesn't call this, but anyone who does is
// told why they can't join.
export mutation join(
  edit _session: Session,
  name: UserName,
  email: Text,
  password: Password,
  code: Text?,
) by anyone {
  safe to repeat

  _ = (name, email, password, code)  // A request has these names, so they can't start with _.
  fail calls.forbidden("You need an invitation to join.")
}

export mutation sign_in(edit session: Session, email: Text, password: Password) by anyone {
  safe to repeat

  backend.sign_in(edit session, email, password, database)
}

export mutation change_password(
  edit session: Session,
  user: User,
  old_password: Password,
  new_password: Password,
) {
  backend.change_password(edit session, user, old_password, new_password, database, (_, _) => {})
}
