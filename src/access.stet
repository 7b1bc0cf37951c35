// Who may see and do what. Queries and mutations get their rows from these functions, and don't
// test the user themselves.
import ./state { State, Store }

// ## Stores
// Anyone may read them. The exports that change them take `Staff`, which refuses a shopper.

// The stores that are on the list, with their ids.
pub fn listed_stores(db: State) -> List<(Text, Store)> {
  db.stores.all().to_list().filter(((_, saved)) => saved.is_listed)
}
