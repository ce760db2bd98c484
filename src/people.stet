// What coordinators do to other people's accounts, including each other's. Nobody can change their
// own, so a coordinator is always left.
//
// Nothing here sets a password or an address, since whoever can do that can sign in as anyone, and
// read what's private to them. People choose their own passwords, by a link that's mailed to them.
import server/backend { After, Now, Staff, Tx }
import server/members
import server/password_reset
import ../share/direction { Showable }
import ./account { UserName }
import ./account_mail
import ../share/roles { Role }
import ./state { database, State }

// If the role went to whoever joined first, a stranger could take over a new server. If no
// coordinator can sign in, a new ADMIN_EMAIL adds another, who can then disable the old ones.
pub fn add_first_admin() {
  members.add_admin_from_env_with(
    "ADMIN_EMAIL",
    "ADMIN_PASSWORD",
    database,
    Role.coordinator.rank(),
    (draft, admin) => account.set_name(
      edit draft.state,
      admin.id,
      free_name(draft.state, admin.id),
    ),
  )
}

fn free_name(db: State, id: Text) -> UserName {
  var name: UserName = "Study coordinator", number = 1
  while account.is_name_taken(db, id, name) {
    number += 1
    name = "Study coordinator {number}"
  }

  name
}

pub data Person {
  key id: Text,
  name: Showable,
  email: Text,
  role: Role,
  is_invited: Bool,
  is_disabled: Bool,
  last_took_part: Moment?,
  is_quiet: Bool,
  may_change: Bool,
}

export query list(staff: Staff, now: Now) -> List<Person> {
  db = database.state()
  database.members().list().items.map(member => {
    role = roles.with_rank(member.role)
    last_took_part = db.last_took_part(member.id)
    Person {
      id: member.id,
      name: db.name_of(member.id),
      email: member.name,
      role,
      is_invited: member.invited,
      is_disabled: member.disabled,
      last_took_part,
      is_quiet: is_quiet(role, member.disabled, last_took_part, now),
      may_change: member.id != staff.id,
    }
  })
}

const quiet_after = 24h * 30

fn is_quiet(role: Role, is_disabled: Bool, last_took_part: Moment?, now: Moment) -> Bool {
  claim result
    == (role is :panel
      and not is_disabled
      and last_took_part is some(last)
      and now.micros() - last.micros() >= 30 * 24 * 3_600_000_000)

  time = last_took_part else return false
  role is :panel and not is_disabled and now - time >= quiet_after
}

// Adds a member, and mails them a link. Until they've used it, inviting them again sends a new one.
// Checking the mail settings needs a port, which a transaction can't use. So this returns `After`,
// and Invitation's `save` is the transaction.
export mutation invite(_: Staff, name: UserName, email: Text, role: Role) -> After<Invitation, ()> {
  account_mail.check_can_send()
  After(Invitation { name, email, role })
}

data Invitation { name: UserName, email: Text, role: Role }

Invitation is backend.Change {
  fn save(self, staff: Staff, edit db: State, edit tx: Tx) {
    member = password_reset.invite(edit tx, @email, members.as_staff(staff), database)
    members.set_role(edit tx, member.id, @role.rank(), members.as_staff(staff), database)
    account.set_name(edit db, member.id, @name)
  }
}

// Removes someone who hasn't accepted, which ends their link and frees their address.
export mutation withdraw(staff: Staff, edit db: State, edit tx: Tx, id: Text) {
  members.withdraw_invitation(edit tx, id, members.as_staff(staff), database)
  db.names.remove(id)
}

export mutation set_role(staff: Staff, edit _db: State, edit tx: Tx, id: Text, role: Role) {
  members.set_role(edit tx, id, role.rank(), members.as_staff(staff), database)
}

// For someone who has left. They're signed out and can't sign in, and their rows stay.
export mutation set_disabled(
  staff: Staff,
  edit _db: State,
  edit tx: Tx,
  id: Text,
  is_disabled: Bool,
) {
  if is_disabled {
    members.disable(edit tx, id, members.as_staff(staff), database)
  } else {
    members.enable(edit tx, id, members.as_staff(staff), database)
  }
}
