// What managers do to other people's accounts, including each other's. Nobody can demote or
// disable themselves, so a manager is always left.
//
// Nothing here sets a password or an address, since whoever can do that can sign in as anyone, and
// read what's private to them. People choose their own passwords, by a link that's mailed to them.
import calls { Edit }
import server/backend { After, Staff, Tx }
import server/members
import server/password_reset
import ./account
import ./account { UserName }
import ./account_mail
import ./roles { Role }
import ./state { database, max_invitations, State }

// If the role went to whoever joined first, a stranger could take over a new server. If no manager
// can sign in, a new ADMIN_EMAIL adds another, who can then disable the old ones.
pub fn add_first_manager() {
  members.add_admin_from_env_with(
    "ADMIN_EMAIL",
    "ADMIN_PASSWORD",
    database,
    Role.manager.rank(),
    (draft, manager) => { draft.state.names.insert(manager.id, "Manager") },
  )
}

pub data Person {
  key id: Text,
  name: UserName,
  email: Text,
  role: Role,
  is_invited: Bool,
  is_disabled: Bool,
  may_change: Bool,
}

export query list(staff: Staff) -> List<Person> {
  database.members().list().items.map(member => Person {
    id: member.id,
    name: account.name_of(database.state(), member.id),
    email: member.name,
    role: roles.with_rank(member.role),
    is_invited: member.invited,
    is_disabled: member.disabled,
    may_change: member.id != staff.id,
  })
}

// Adds a member, and mails them a link. Until they've used it, inviting them again sends a new one.
// Checking the mail settings needs a port, which a transaction can't use. So this returns `After`,
// and Invitation's `save` is the transaction.
export mutation invite(_: Staff, name: UserName, email: Text, role: Role) -> After<Invitation, ()> {
  account_mail.check_can_send()
  After(Invitation { name, email, role })
}

pub data Invitation { name: UserName, email: Text, role: Role }

Invitation is backend.Change {
  fn save(self, staff: Staff, edit db: State, edit tx: Tx) {
    member = password_reset.invite(edit tx, @email, members.as_staff(staff), database)
    members.set_role(edit tx, member.id, @role.rank(), members.as_staff(staff), database)
    db.names.put(member.id, @name)
    save_sender(edit db, member.id, tx.user_id)
  }
}

// A refusal undoes the whole change, so no mail goes, and an earlier link still works.
fn save_sender(edit db: State, invitee_id: Str, sender_id: Str) {
  claim succeeds
    == (old db.senders.row(invitee_id) == sender_id
      or old db.senders.rows_with(it => it.sender, sender_id).size() < 100)
  claim if succeeds { db.senders.row(invitee_id) == sender_id }

  is_own = db.senders.get(invitee_id) == sender_id
  if not is_own and db.senders.count_by(it => it.sender, sender_id) >= max_invitations {
    fail calls.invalid(`You can have at most {limit} invitations that haven't been accepted.`)
      .with_value("limit", "{max_invitations}")
  }

  db.senders.put(invitee_id, sender_id)
}

// Removes someone who hasn't accepted, which ends their link and frees their address.
export mutation withdraw(staff: Staff, edit db: State, edit tx: Tx, id: Text) {
  remove_invitee(staff, edit db, edit tx, id)
}

fn remove_invitee(staff: Staff, edit db: State, edit tx: Tx, id: Str) {
  members.withdraw_invitation(edit tx, id, members.as_staff(staff), database)
  db.names.remove(id)
  db.senders.remove(id)
}

// Customers see these names, and the first manager starts without one.
export mutation rename(_: Staff, edit db: State, id: Text, name: Edit<UserName>) -> UserName {
  new_name = name.over(db.names.get(id) else fail calls.not_found("There's no such clerk."))
  db.names.put(id, new_name)
  new_name
}

// Returns the invitations that were withdrawn, if this demotes a manager.
export mutation set_role(
  staff: Staff,
  edit db: State,
  edit tx: Tx,
  id: Text,
  role: Role,
) -> List<Invitation> {
  is_demoted = has_taken_office(tx, id) and role is not :manager
  members.set_role(edit tx, id, role.rank(), members.as_staff(staff), database)
  if is_demoted { withdraw_sent_by(staff, edit db, edit tx, id) } else { [] }
}

// For someone who has left. They're signed out and can't sign in, and their rows stay. Returns the
// invitations that were withdrawn, if this disables a manager.
export mutation set_disabled(
  staff: Staff,
  edit db: State,
  edit tx: Tx,
  id: Text,
  is_disabled: Bool,
) -> List<Invitation> {
  if not is_disabled {
    members.enable(edit tx, id, members.as_staff(staff), database)
    return []
  }

  members.disable(edit tx, id, members.as_staff(staff), database)
  if has_taken_office(tx, id) { withdraw_sent_by(staff, edit db, edit tx, id) } else { [] }
}

fn has_taken_office(tx: Tx, id: Str) -> Bool {
  tx.members.get(id) is some(member) and roles.has_taken_office(member)
}

// An invitation whose sender wasn't saved may be this manager's, so that goes too.
fn withdraw_sent_by(staff: Staff, edit db: State, edit tx: Tx, sender_id: Str) -> List<Invitation> {
  invitees = tx.members.list().items.filter(member => {
    member.invited and (db.senders.get(member.id) else sender_id) == sender_id
  })

  withdrawn = invitees.map(member => Invitation {
    name: account.name_of(db, member.id),
    email: member.name,
    role: roles.with_rank(member.role),
  })

  for member in invitees { remove_invitee(staff, edit db, edit tx, member.id) }
  withdrawn
}
