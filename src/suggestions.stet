// Shoppers suggest stores, and moderators answer them.
import calls
import server/backend { Staff, Tx, User }
import server/private_rows { Private }
import ../share/catalog { Listing }
import ../share/spellings { website_key }
import ./access
import ./account
import ./listings
import ./state { Reply, State, Store, Suggestion, database, max_waiting_suggestions }

pub type Reason = state.Reason
pub type Outcome = state.Outcome

// ## For shoppers

export mutation suggest(user: User, edit db: State, edit tx: Tx, typed: Listing) {
  listing = listings.checked(db, typed)
  earlier = access.own_rows(user, db.suggestions)
  if earlier.any(
    ((_, other)) => website_key(other.listing.website) == website_key(listing.website)
  ) {
    fail calls.invalid("You've already suggested that website.", field: "website")
  }

  if earlier.size >= max_waiting_suggestions {
    fail calls.invalid(
      "You have {max_waiting_suggestions} suggestions waiting. Send more once they're answered."
    )
  }

  db.suggestions.insert((user.id, tx.new_id()), Private(user.id, Suggestion { listing }))
}

// `outcome` is none while it's waiting.
pub data OwnSuggestion { key id: Text, store_name: Text, outcome: Outcome? }

// The newest comes first.
export query mine(user: User, db: State) -> List<OwnSuggestion> {
  unanswered = access.own_rows(user, db.suggestions)
    .map(((id, saved)) => OwnSuggestion { id, store_name: saved.listing.name, outcome: none })
  answered = access.own_rows(user, db.replies).map(((id, reply)) => OwnSuggestion {
    id,
    store_name: reply.store_name,
    outcome: reply.outcome,
  })

  (unanswered + answered).sorted_by(it => it.id).reversed()
}

// ## For moderators
// A suggestion never changes, so its id is enough to say what was decided on.

pub data Waiting { key id: Text, listing: Listing, shopper: Text, shopper_email: Text }

// The oldest comes first.
export query waiting(staff: Staff) -> List<Waiting> {
  db = database.state()  // A query that takes `db` can't read the accounts.
  db.suggestions.all_by(it => it.id).keys().map(((_, id)) => {
    (shopper_id, listing) = access.suggestion_to_answer(db, User.of_staff(staff), id)
    Waiting {
      id,
      listing,
      shopper: account.introduce(db, shopper_id),
      shopper_email: access.email_of(staff, shopper_id),
    }
  })
}

export mutation accept(staff: Staff, edit db: State, edit tx: Tx, id: Text) {
  (shopper_id, listing) = access.suggestion_to_answer(db, User.of_staff(staff), id)
  store_id = find_or_add(edit db, edit tx, listing)
  answer(edit db, shopper_id, id, Reply { store_name: listing.name, outcome: :added(store_id) })
}

export mutation decline(staff: Staff, edit db: State, id: Text, reason: Reason) {
  (shopper_id, listing) = access.suggestion_to_answer(db, User.of_staff(staff), id)
  answer(edit db, shopper_id, id, Reply { store_name: listing.name, outcome: :declined(reason) })
}

// Two shoppers may suggest the same store, and both should hear that it was added.
fn find_or_add(edit db: State, edit tx: Tx, listing: Listing) -> Text {
  found = db.stores.find(it => it.website, website_key(listing.website))
  if found is some((found_id, saved)) and saved.is_listed { return found_id }

  id = tx.new_id()
  db.stores.insert(id, Store { listing: listings.checked(db, listing) })
  id
}

fn answer(edit db: State, shopper_id: Str, id: Str, reply: Reply) {
  db.suggestions.remove((shopper_id, id))
  db.replies.put((shopper_id, id), Private(shopper_id, reply))
}
