// What planners and admins do to other people's accounts. Each can change those of a lower rank,
// and admins can also demote or disable each other. Nobody can change their own, so an admin is
// always left.
//
// Nothing here sets a password or an address, since whoever can do that can sign in as anyone, and
// sign off in their name. People choose their own passwords, by a link that's mailed to them.
import calls { Seen }
import server/backend { After, Staff, Tx }
import server/members { Member }
import server/password_reset
import ../share/words { Name }
import ./access
import ./account_mail
import ./roles { Role }
import ./history
import ./state { database, Person, State }

// If the role went to whoever came first, a stranger could take over a new server. If no admin can
// sign in, a new ADMIN_EMAIL adds another, who can then disable the old ones.
pub fn add_first_admin() {
  members.add_admin_from_env_with(
    "ADMIN_EMAIL",
    "ADMIN_PASSWORD",
    database,
    Role.admin.rank(),
    (draft, admin) => {
      person = Person { name: unused_admin_name(draft.state), account_id: admin.id }
      draft.state.people.insert(draft.tx.new_id(), person)
    },
  )
}

fn unused_admin_name(db: State) -> Name {
  var name: Text = "Admin", number = 1
  while db.person_named(name) is not none {
    number += 1
    name = "Admin {number}"
  }

  Name.of(name) else panic("a word and a number make a short enough name")
}

pub data Login {
  key person_id: Text,
  email: Text,
  role: Role,
  is_invited: Bool,
  is_disabled: Bool,
  may_change: Bool,
}

export query list(staff: Staff) -> List<Login> {
  database.members().list().items.filter_map(member => Login {
    person_id: (try database.state().people.find(it => it.account, member.id)).0,
    email: member.name,
    role: roles.with_rank(member.role),
    is_invited: member.invited,
    is_disabled: member.disabled,
    may_change: member.role < staff.role
      or (member.role == staff.role and staff.role >= Role.admin.rank() and member.id != staff.id),
  })
}

// What a decision about a login depends on.
pub data Account { key person_id: Text, email: Text, role: Role, is_disabled: Bool }

// Gives a listed person an account, and mails them a link. Checking the mail settings needs a port,
// which a transaction can't use. So this returns `After`, and Invitation's `save` is the
// transaction.
export mutation invite(
  _: Staff,
  person_id: Text,
  email: Text,
  role: Role,
) -> After<Invitation, ()> {
  account_mail.check_can_send()
  After(Invitation { person_id, email, role })
}

pub data Invitation { person_id: Text, email: Text, role: Role }

Invitation is backend.Change {
  fn save(self, staff: Staff, edit db: State, edit tx: Tx) { @send(staff, edit db, edit tx) }
}

pub fn Invitation.send(self, staff: Staff, edit db: State, edit tx: Tx) {
  if @role is not :employee { roles.check_admin(staff.role) }
  person = access.person(db, @person_id)
  member = password_reset.invite(edit tx, @email, members.as_staff(staff), database)
  if person.account_id is some(account_id) and account_id != member.id {
    fail calls.invalid("{person.name} already has an account, under another address.")
  }

  if db.people.find(it => it.account, member.id) is some((id, other)) and id != @person_id {
    fail calls.invalid("{other.name} has been invited at that address.", field: "email")
  }

  db.people.put(@person_id, Person { ..person, account_id: member.id })
  history.record(edit db, edit tx, "invited {person.name} at {member.name}")
  give_role(staff, edit db, edit tx, @person_id, member, @role)
}

// Sends a new link to someone who hasn't used theirs.
export mutation invite_again(_: Staff, seen: Seen<Account>) -> After<Reminder, ()> {
  account_mail.check_can_send()
  After(Reminder { seen })
}

data Reminder { seen: Seen<Account> }

Reminder is backend.Change {
  fn save(self, staff: Staff, edit db: State, edit tx: Tx) {
    _ = unchanged_account(db, tx, @seen)
    Account { person_id, email, role, .. } = @seen.value
    Invitation { person_id, email, role }.send(staff, edit db, edit tx)
  }
}

// Ends an invitation that hasn't been accepted, and frees its address.
export mutation withdraw(staff: Staff, edit db: State, edit tx: Tx, seen: Seen<Account>) {
  member = unchanged_account(db, tx, seen)
  members.withdraw_invitation(edit tx, member.id, members.as_staff(staff), database)
  _ = db.people.update(seen.value.person_id, person => { person.account_id = none })
  history.record(edit db, edit tx, "withdrew {db.name_of(seen.value.person_id)}'s invitation")
}

export mutation set_role(
  staff: Staff,
  edit db: State,
  edit tx: Tx,
  seen: Seen<Account>,
  role: Role,
) {
  roles.check_admin(staff.role)
  give_role(staff, edit db, edit tx, seen.value.person_id, unchanged_account(db, tx, seen), role)
}

fn give_role(
  staff: Staff,
  edit db: State,
  edit tx: Tx,
  person_id: Str,
  member: Member,
  role: Role,
) {
  members.set_role(edit tx, member.id, role.rank(), members.as_staff(staff), database)
  (name, was) = (db.name_of(person_id), roles.with_rank(member.role))
  if role != was {
    history.record(edit db, edit tx, "changed {name}'s role from {was.name} to {role.name}")
  }
}

// Someone who is disabled is signed out and can't sign in. They stay on the list, at their desk.
export mutation set_disabled(
  staff: Staff,
  edit db: State,
  edit tx: Tx,
  seen: Seen<Account>,
  is_disabled: Bool,
) {
  member = unchanged_account(db, tx, seen)
  if is_disabled {
    members.disable(edit tx, member.id, members.as_staff(staff), database)
  } else {
    members.enable(edit tx, member.id, members.as_staff(staff), database)
  }

  if is_disabled != member.disabled {
    verb = if is_disabled { "disabled" } else { "enabled" }
    history.record(edit db, edit tx, "{verb} {db.name_of(seen.value.person_id)}'s account")
  }
}

// Returns the account, unless it has changed since it was on the caller's screen.
fn unchanged_account(db: State, tx: Tx, seen: Seen<Account>) -> Member {
  person = access.person(db, seen.value.person_id)
  account_id = person.account_id else fail calls.invalid("{person.name} is no longer invited.")
  member =
    tx.members.get(account_id) else panic("an account only goes with its person's link to it")
  seen.check_unchanged(Account {
    person_id: seen.value.person_id,
    email: member.name,
    role: roles.with_rank(member.role),
    is_disabled: member.disabled,
  })

  member
}
