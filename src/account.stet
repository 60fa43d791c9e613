// Joining, signing in, and a user's own account.
import calls { Edit }
import server/backend { Password, Session, User }
import ../share/joining { anyone_may_join }
import ./access
import ./account_mail
import ./names
import ./roles
import ./rows { UserName }
import ./state { database, State }

pub data Me { name: UserName, crew: Text?, is_chief: Bool, is_let_in: Bool, may_rename: Bool }

export query me(user: User, db: State) -> Me {
  Me {
    name: names.of_person(db, user.id),
    crew: db.memberships.get(user.id).map(id => names.of_crew(db, id)),
    is_chief: roles.is_chief(user.role),
    is_let_in: access.is_let_in(db, user.id, user.role),
    may_rename: access.may_rename_self(db, user),
  }
}

export mutation rename(user: User, edit db: State, name: Edit<UserName>) -> UserName {
  access.check_may_rename_self(db, user)
  new_name = name.over(names.of_person(db, user.id))
  names.set(edit db, user.id, new_name)
  new_name
}

// The page calls this twice: the first call mails a code, and the second brings it. Without that, a
// stranger could take someone's address, and be given their records by a chief who goes by it. The
// function that's passed last runs in the transaction that adds the user. It can refuse them or
// save rows.
export mutation join(
  edit session: Session,
  name: UserName,
  email: Text,
  password: Password,
  code: Text?,
) by anyone {
  safe to repeat

  if not anyone_may_join { fail calls.forbidden("You need an invitation to join.") }
  account_mail.check_can_send()
  backend.sign_up_with_code(edit session, email, password, code, database, (draft, user) => {
    draft.state.names.insert(user.id, name)
  })
}

export mutation sign_in(edit session: Session, email: Text, password: Password) by anyone {
  safe to repeat

  backend.sign_in(edit session, email, password, database)
}

export mutation change_password(
  edit session: Session,
  user: User,
  old_password: Password,
  new_password: Password,
) {
  backend.change_password(edit session, user, old_password, new_password, database, (_, _) => {})
}
