// What staff do to other people's accounts. `access.may_change` says whose.
//
// Nothing here sets a password or an address, since whoever can do that can sign in as anyone, and
// read what's private to them. People choose their own passwords, by a link that's mailed to them.
import calls
import fields
import server/backend { After, Staff, Tx }
import server/members
import server/password_reset
import ./access
import ./account
import ./account { UserName }
import ./enrollment { EnrollmentKey }
import ./mailing
import ./roles
import ./roles { Role }
import ./state { database, State }

// Adds ADMIN_EMAIL as an owner at each start, unless that address already has an account. It does
// so even if another owner can sign in, and either can then disable the other. If the role went to
// whoever joined first, a stranger could take over a new server.
pub fn add_owner_from_settings() {
  members.add_admin_from_env_with(
    "ADMIN_EMAIL",
    "ADMIN_PASSWORD",
    database,
    Role.owner.rank(),
    (draft, admin) => { draft.state.names.insert(admin.id, "Owner") },
  )
}

pub data Person {
  key id: Text,
  name: UserName,
  email: Text,
  role: Role,
  is_invited: Bool,
  is_disabled: Bool,
  may_change: Bool,
}

pub Person is fields.Fields

export query list(staff: Staff) -> List<Person> {
  database.members().list().items.map(member => Person {
    id: member.id,
    name: account.name_of(database.state(), member.id),
    email: member.name,
    role: roles.with_rank(member.role),
    is_invited: member.invited,
    is_disabled: member.disabled,
    may_change: access.may_change(staff, member),
  })
}

// Adds a member, and mails them a link. Until they've used it, inviting them again sends a new one.
// Checking the mail settings needs a port, which a transaction can't use. So this returns `After`,
// and Invitation's `save` is the transaction.
export mutation invite(_: Staff, name: UserName, email: Text, role: Role) -> After<Invitation, ()> {
  mailing.check_can_send()
  After(Invitation { name, email, role })
}

data Invitation { name: UserName, email: Text, role: Role }

Invitation is backend.Change {
  fn save(self, staff: Staff, edit db: State, edit tx: Tx) {
    access.check_may_invite(staff.role, @role)
    member = password_reset.invite(edit tx, @email, members.as_staff(staff), database)
    give_role(staff, edit db, edit tx, member.id, @role)
    if not db.has_been_enrolled(member.id) { db.names.put(member.id, @name) }
  }
}

// The screen may be out of date, so this takes nothing from it but whose invitation it is.
export mutation send_new_link(_: Staff, id: Text) -> After<NewLink, ()> {
  mailing.check_can_send()
  After(NewLink { id })
}

data NewLink { id: Text }

NewLink is backend.Change {
  fn save(self, staff: Staff, edit db: State, edit tx: Tx) {
    // No name changes, and the claims in main.stet keep this from setting a role.
    claim identical(db, old db)

    member = tx.members.get(@id)
      else fail calls.not_found("That invitation has been deleted, so no link was sent.")

    if not member.invited {
      fail calls.invalid("They've already accepted their invitation, so no link was sent.")
    }

    // Unlike `account.renew_invitation`, this refuses staff whose rank doesn't cover the member's.
    _ = password_reset.invite(edit tx, member.name, members.as_staff(staff), database)
  }
}

// Removes someone who hasn't accepted, which ends their link and frees their address.
export mutation withdraw(staff: Staff, edit db: State, edit tx: Tx, id: Text) {
  // Someone whose report counts could otherwise be enrolled as a new client, and count twice.
  claim before members.withdraw_invitation(_, removed, _, _) {
    every key: EnrollmentKey {
      if (old db).enrollments.row(key) is some(row) and row.client_id == removed {
        row.stage is :withdrawn
      }
    }
  }

  claim identical(db.enrollments, old db.enrollments)

  check_not_wearing(db, id)
  if db.has_final_report(id) {
    fail calls.invalid(
      "They have a final report in a trial, so their invitation can't be deleted. You can disable them instead."
    )
  }

  members.withdraw_invitation(edit tx, id, members.as_staff(staff), database)
  if not db.has_been_enrolled(id) { db.names.remove(id) }
}

export mutation set_role(staff: Staff, edit db: State, edit tx: Tx, id: Text, role: Role) {
  access.check_may_give_roles(staff.role)
  give_role(staff, edit db, edit tx, id, role)
}

// No other code may set a role, so nobody leaves the staff without its being recorded.
pub fn give_role(staff: Staff, edit db: State, edit tx: Tx, id: Str, role: Role) {
  // Someone who is only invited has never signed in, and so has seen nothing.
  spec was_staff = (old tx).members.get(id) is some(member)
    and member.role >= Role.technician.rank()
    and not member.invited
  claim if succeeds and was_staff and role is :client {
    every trial_id: Text {
      if db.trials.row(trial_id) is not none { db.could_have_seen(id, trial_id) }
    }
  }

  claim if not was_staff { identical(db.former_staff, old db.former_staff) }

  is_leaving =
    role is :client and tx.members.get(id) is some(person) and access.has_joined_staff(person)
  members.set_role(edit tx, id, role.rank(), members.as_staff(staff), database)
  if is_leaving { db.former_staff.put(id, db.trials.all().keys()) }
}

// For someone who has left. They're signed out and can't sign in, and their rows stay.
export mutation set_disabled(
  staff: Staff,
  edit db: State,
  edit tx: Tx,
  id: Text,
  is_disabled: Bool,
) {
  claim before members.disable(_, disabled, _, _) { not (old db).has_open_report(disabled) }
  claim identical(db.enrollments, old db.enrollments)

  if is_disabled {
    check_not_wearing(db, id)
    members.disable(edit tx, id, members.as_staff(staff), database)
  } else {
    members.enable(edit tx, id, members.as_staff(staff), database)
  }
}

// Otherwise staff could spoil a result that they dislike, by locking its client out.
fn check_not_wearing(db: State, id: Str) {
  if db.is_wearing(id) {
    fail calls.invalid(
      "They have an open report in a trial. That has to be final or withdrawn first."
    )
  }
}
