// Joining, signing in, and a user's own account.
import calls { Edit }
import server/backend { Password, Session, Tx, User }
import server/password_reset
import ./access
import ./mailing
import ./state { database, State }

pub type UserName = state.UserName

// An enrollment's client has no name only if an older build deleted their invitation.
pub fn name_of(db: State, user_id: Str) -> UserName { db.names.get(user_id) else "Former client" }

// Mails a new link to someone who hasn't chosen a password yet. A link only lasts a week, and they
// can't get another by themselves once it has expired.
pub fn renew_invitation(edit tx: Tx, user_id: Str) {
  if tx.members.get(user_id)?.invited == true {
    password_reset.queue_code(edit tx, user_id, database)
  }
}

pub data Me { name: UserName, is_staff: Bool, is_owner: Bool }

export query me(user: User, db: State) -> Me {
  Me {
    name: name_of(db, user.id),
    is_staff: access.is_staff(user),
    is_owner: access.is_owner(user),
  }
}

export mutation rename(user: User, edit db: State, change: Edit<UserName>) -> UserName {
  name = change.over(name_of(db, user.id))
  db.names.put(user.id, name)
  name
}

// The page calls this twice: the first call mails a code, and the second brings it. Without that, a
// stranger could take someone's address, and be given their records by staff who go by it. The
// function that's passed last runs in the transaction that adds the user. It can refuse them or
// save rows.
export mutation join(
  edit session: Session,
  name: UserName,
  email: Text,
  password: Password,
  code: Text?,
) by anyone {
  safe to repeat

  mailing.check_can_send()
  backend.sign_up_with_code(edit session, email, password, code, database, (draft, user) => {
    draft.state.names.insert(user.id, name)
  })
}

export mutation sign_in(edit session: Session, email: Text, password: Password) by anyone {
  safe to repeat

  backend.sign_in(edit session, email, password, database)
}

export mutation change_password(
  edit session: Session,
  user: User,
  old_password: Password,
  new_password: Password,
) {
  backend.change_password(edit session, user, old_password, new_password, database, (_, _) => {})
}
