// Who may see and do what. Queries and mutations get their rows from these functions, and don't
// test the user themselves.
import calls
import server/backend { User }
import ./roles { Role }
import ./state { State, Store }

// ## People

pub fn is_moderator(user: User) -> Bool { user.role >= Role.moderator.rank() }
pub fn is_admin(user: User) -> Bool { user.role >= Role.admin.rank() }

// ## Stores
// Anyone may read them. The exports that change them take `Staff`, which refuses a shopper.

// The stores that are on the list, with their ids.
pub fn listed_stores(db: State) -> List<(Text, Store)> {
  db.stores.all().to_list().filter(((_, saved)) => saved.is_listed)
}

pub fn store(db: State, id: Str) -> Store {
  db.stores.get(id) else fail calls.not_found("There's no such store.")
}
