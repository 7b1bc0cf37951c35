// The screen reader that a shopper has recorded. `account.me` reads it back.
import server/backend { User }
import server/private_rows { Private }
import ../share/software { Software }
import ./access
import ./state { Profile, State }

export mutation set_software(user: User, edit db: State, software: Software) {
  claim access.own_software(db, user) == software

  db.profiles.put(user.id, Private(user.id, Profile { software }))
}
