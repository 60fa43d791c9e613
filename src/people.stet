// What a chief does to other people's accounts. Chiefs can demote or disable each other. Nobody can
// demote or disable themselves, so a chief is always left.
//
// Nothing here sets a password or an address, since whoever can do that can sign in as anyone, and
// read what's private to them. People choose their own passwords, by a link that's mailed to them.
import calls { Edit, Seen }
import fields
import server/backend { After, Staff, Tx }
import server/members
import server/password_reset
import ./access
import ./account
import ./account_mail
import ./crews
import ./names { Named }
import ./roles
import ./roles { Role }
import ./rows { UserName }
import ./state { database, State }

// If the role went to whoever joined first, a stranger could take over a new server. If no chief
// can sign in, a new ADMIN_EMAIL adds another, who can then disable the old ones.
pub fn add_first_chief() {
  members.add_admin_from_env_with(
    "ADMIN_EMAIL",
    "ADMIN_PASSWORD",
    database,
    Role.chief.rank(),
    (draft, chief) => names.give_first(edit draft.state, chief.id, "Chief surveyor"),
  )
}

pub data Person {
  key id: Text,
  name: UserName,
  email: Text,
  role: Role,
  crew_id: Text?,
  is_invited: Bool,
  sender: UserName?,  // of their open invitation, if that's known
  is_disabled: Bool,
  is_waiting: Bool,
  may_change: Bool,
}

pub Person is fields.Fields

export query list(staff: Staff) -> List<Person> {
  database.members().list().items.map(member => Person {
    id: member.id,
    name: names.of_person(database.state(), member.id),
    email: member.name,
    role: roles.with_rank(member.role),
    crew_id: database.state().memberships.get(member.id),
    is_invited: member.invited,
    sender: database.state().senders
      .get(member.id)
      .map(id => names.of_person(database.state(), id)),
    is_disabled: member.disabled,
    is_waiting: not (member.invited or member.disabled)
      and not access.is_let_in(database.state(), member.id, member.role),
    may_change: member.id != staff.id,
  })
}

// Adds a member, and mails them a link. Until they've used it, inviting them again sends a new one.
// Checking the mail settings needs a port, which a transaction can't use. So this returns `After`,
// and Invitation's `save` is the transaction.
export mutation invite(
  _: Staff,
  name: UserName,
  email: Text,
  role: Role,
  crew_id: Text?,
) -> After<Invitation, ()> {
  account_mail.check_can_send()
  After(Invitation { name, email, role, crew_id })
}

data Invitation { name: UserName, email: Text, role: Role, crew_id: Text? }

Invitation is backend.Change {
  fn save(self, staff: Staff, edit db: State, edit tx: Tx) {
    member = password_reset.invite(edit tx, @email, members.as_staff(staff), database)
    members.set_role(edit tx, member.id, @role.rank(), members.as_staff(staff), database)
    db.senders.put(member.id, tx.user_id)
    names.set(edit db, member.id, @name)
    if @role is :chief { names.hold(edit db, member.id) }
    crews.set_crew(edit db, member.id, @crew_id)
  }
}

// Removes someone who hasn't accepted, which ends their link and frees their address.
export mutation withdraw(staff: Staff, edit db: State, edit tx: Tx, id: Text) {
  members.withdraw_invitation(edit tx, id, members.as_staff(staff), database)
  db.names.remove(id)
  db.memberships.remove(id)
  db.senders.remove(id)
}

// Call this when a chief is disabled or demoted, or they could come back by a link of their own. An
// invitation from an earlier release has no known sender, so it may be theirs too.
fn withdraw_sent_by(staff: Staff, edit db: State, edit tx: Tx, chief_id: Str) {
  claim renames_nobody(old db, db)

  for invitee in tx.members.list().items.filter(member => member.invited) {
    invariant renames_nobody(old db, db)

    if db.senders.get(invitee.id) is some(sender_id) and sender_id != chief_id { continue }
    withdraw(staff, edit db, edit tx, invitee.id)
  }
}

// For the proofs of `State.rules`.
spec fn renames_nobody(before: State, after: State) -> Bool {
  every id: Text {
    after.names.row(id) is none or after.names.row(id) == before.names.row(id)
  }
}

fn is_chief(tx: Tx, id: Str) -> Bool {
  tx.members.get(id) is some(member) and roles.is_chief(member.role)
}

export mutation rename(_: Staff, edit db: State, id: Text, name: Edit<UserName>) -> UserName {
  new_name = name.over(names.find(db, id))
  names.set(edit db, id, new_name)
  new_name
}

export mutation set_role(staff: Staff, edit db: State, edit tx: Tx, seen: Seen<Named>, role: Role) {
  claim if succeeds and role is :chief and not names.was_let_in(old db, seen.value.id) {
    db.names.row(seen.value.id) == seen.value.name
  }

  id = seen.value.id
  was_chief = is_chief(tx, id)
  members.set_role(edit tx, id, role.rank(), members.as_staff(staff), database)
  if role is :chief {
    names.check_as_seen(db, seen)
    names.hold(edit db, id)
  } else if was_chief {
    withdraw_sent_by(staff, edit db, edit tx, id)
  }
}

// For someone who has left. They're signed out and can't sign in, and their rows stay.
export mutation set_disabled(
  staff: Staff,
  edit db: State,
  edit tx: Tx,
  id: Text,
  is_disabled: Bool,
) {
  if is_disabled {
    members.disable(edit tx, id, members.as_staff(staff), database)
    if is_chief(tx, id) { withdraw_sent_by(staff, edit db, edit tx, id) }
  } else {
    members.enable(edit tx, id, members.as_staff(staff), database)
  }
}
