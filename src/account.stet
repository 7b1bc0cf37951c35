// Joining, signing in, and a user's own account.
import server/backend { Password, Session, User }
import ../share/software { Software }
import ./access
import ./mail_settings
import ./state { database, State }

pub type UserName = state.UserName

pub fn name_of(db: State, user_id: Str) -> Text { db.names.get(user_id) else "" }

// How someone is named to others. People choose their own names, and a bare "Ewe" or "a moderator"
// would mislead whoever heard it.
pub fn introduce(db: State, user_id: Str) -> Text { "someone called {name_of(db, user_id)}" }

export query my_name(user: User, db: State) -> Text { name_of(db, user.id) }

pub data Me { software: Software?, is_moderator: Bool, is_admin: Bool }

// Returns none to a visitor.
export query me(user: User?, db: State) -> Me? by anyone {
  shopper = try user
  Me {
    software: access.own_software(db, shopper),
    is_moderator: access.is_moderator(shopper),
    is_admin: access.is_admin(shopper),
  }
}

// The page calls this twice: the first call mails a code, and the second brings it. Without that, a
// stranger could take someone's address, and pass for them with the moderators, who go by it.
export mutation join(
  edit session: Session,
  name: UserName,
  email: Text,
  password: Password,
  code: Text?,
) by anyone {
  safe to repeat

  mail_settings.check_can_send()
  backend.sign_up_with_code(edit session, email, password, code, database, (draft, user) => {
    draft.state.names.insert(user.id, name)
  })
}

export mutation sign_in(edit session: Session, email: Text, password: Password) by anyone {
  safe to repeat

  backend.sign_in(edit session, email, password, database)
}

export mutation change_password(
  edit session: Session,
  user: User,
  old_password: Password,
  new_password: Password,
) {
  backend.change_password(edit session, user, old_password, new_password, database, (_, _) => {})
}
