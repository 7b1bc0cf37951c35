// Who may see and do what. Queries and mutations get their rows from these functions, and don't
// test the user themselves.
import calls
import server/backend { User }
import server/private_rows { Private }
import ../share/software { Software }
import ./roles { Role }
import ./state { State, Store }

// ## People

pub fn is_moderator(user: User) -> Bool { user.role >= Role.moderator.rank() }
pub fn is_admin(user: User) -> Bool { user.role >= Role.admin.rank() }

// Returns none if the row is someone else's.
pub fn own<T>(user: User, stored: Private<T>) -> read T? {
  from stored

  claim if result is not none { stored.owner == user.id }

  stored.read(private_rows.read_as(user.id))
}

pub fn own_software(db: State, user: User) -> Software? {
  stored = try db.profiles.get(user.id)
  own(user, stored)?.software
}

// ## Stores
// Anyone may read them. The exports that change them take `Staff`, which refuses a shopper.

// The stores that are on the list, with their ids.
pub fn listed_stores(db: State) -> List<(Text, Store)> {
  db.stores.all().to_list().filter(((_, saved)) => saved.is_listed)
}

pub fn store(db: State, id: Str) -> Store {
  db.stores.get(id) else fail calls.not_found("There's no such store.")
}
