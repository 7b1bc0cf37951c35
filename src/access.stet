// Who may see and do what. Queries and mutations get their rows from these functions, and don't
// test the user themselves.
import calls
import server/backend { Staff, User }
import server/members { Member, Members }
import server/private_rows { Private }
import server/saved_state { Operator }
import server/store { InMemory, Indexes, Table }
import ../share/catalog { Listing }
import ../share/software { Software }
import ./account
import ./roles { Role }
import ./saved_follows { Following }
import ./state { Report, State, Store, database }

// ## People

pub fn is_moderator(user: User) -> Bool { user.role >= Role.moderator.rank() }
pub fn is_admin(user: User) -> Bool { user.role >= Role.admin.rank() }

// Whether they may disable this person, and take down all of that person's reports.
pub fn may_manage(staff: Staff, member: Member) -> Bool {
  member.role < staff.role
    or (member.role == staff.role and staff.role >= Role.admin.rank() and member.id != staff.id)
}

// People may share a name, so this is how a moderator tells them apart.
pub fn email_of(_: Staff, user_id: Str) -> Text {
  database.members().get(user_id)?.name else panic("only an invitee's account is ever removed")
}

// Returns none if the row is someone else's.
pub fn own<T>(user: User, stored: Private<T>) -> read T? {
  from stored

  claim if result is not none { stored.owner == user.id }

  stored.read(private_rows.read_as(user.id))
}

// The user's rows in a table that's keyed by owner and id, with their ids.
pub fn own_rows<T: Copy + Owned, By: Indexes<(Text, Text), Private<T>>>(
  user: User,
  rows: Table<(Text, Text), Private<T>, InMemory, By>,
) -> List<(Text, T)> {
  claim every found in result {
    rows.row((user.id, found.0)) is some(stored)
      and own(user, stored) is some(row)
      and identical(row, found.1)
  }

  rows.all()
    .under(user.id)
    .to_list()
    .filter_map(((key, stored)) => (copy key.1, copy try own(user, stored)))
}

pub fn own_software(db: State, user: User) -> Software? {
  claim result == db.profiles.row(user.id)?.read(private_rows.read_as(user.id))?.software

  stored = try db.profiles.get(user.id)
  own(user, stored)?.software
}

pub fn own_following(db: State, user: User) -> Following {
  stored = db.following.get(user.id) else return Following {}
  own(user, stored) else panic("a private row belongs to the person it's filed under")
}

// No export can call this, since only background work is given the Operator.
pub fn following_to_email(_: Operator, db: State, user_id: Str) -> Following {
  stored = db.following.get(user_id) else return Following {}
  stored.read(private_rows.read_as(user_id))
    else panic("a private row belongs to the person it's filed under")
}

// ## Stores
// Anyone may read them. The exports that change them take `Staff`, which refuses a shopper.

// The stores that are on the list, with their ids.
pub fn listed_stores(db: State) -> List<(Text, Store)> {
  claim every id: Text {
    if db.stores.row(id)?.is_listed == true {
      any listed in result { listed.0 == id }
    }
  }

  db.stores.all().to_list().filter(((_, saved)) => saved.is_listed)
}

pub fn store(db: State, id: Str) -> Store {
  db.stores.get(id) else fail calls.not_found("There's no such store.")
}

pub fn store_to_report_on(db: State, id: Str) -> Store {
  saved = store(db, id)
  if saved.is_listed { return saved }
  fail calls.forbidden(
    "{saved.listing.name} has been taken off the list, so it takes no new reports."
  )
}

// ## Reports
// Anyone may read them, but only its author may change one.

pub fn report(db: State, id: Str) -> Report {
  db.reports.get(id) else fail calls.not_found("That report has been deleted or taken down.")
}

pub fn is_author(user: User, saved: Report) -> Bool { saved.author_id == user.id }

pub fn own_report(db: State, user: User, id: Str) -> Report {
  // The rules would hold if everyone were refused, so this says that an author never is.
  claim succeeds == (db.reports.get(id)?.author_id == user.id)

  saved = report(db, id)
  if not is_author(user, saved) {
    fail calls.forbidden("You can only change your own reports.")
  }

  saved
}

// The ids of all of someone's reports, on any store.
pub fn reports_to_take_down(
  db: State,
  staff: Staff,
  accounts: Members,
  author_id: Str,
) -> List<Text> {
  member = accounts.get(author_id) else fail calls.not_found("There's no such person.")
  if not may_manage(staff, member) {
    fail calls.forbidden("You can only take down all the reports of someone whom you may disable.")
  }

  db.reports.all_with_key(it => it.author, author_id).keys()
}

// A report says that its author uses a screen reader, so their name is kept from the open web.
pub fn author_name(db: State, user: User?, saved: Report) -> Text {
  claim if user is none { result == "a shopper" }
  claim (result == "you") == (user?.id == saved.author_id)

  // No name can pass for the reader's or the site's own words, however it's spelled or spoken.
  claim if user is some(reader) and reader.id != saved.author_id {
    result.starts_with("someone called ")
  }

  reader = user else return "a shopper"
  if is_author(reader, saved) { "you" } else { account.introduce(db, saved.author_id) }
}

// ## Suggestions

// Returns the id of the shopper who made it, and what they suggested.
pub fn suggestion_to_answer(db: State, user: User, id: Str) -> (Text, Listing) {
  claim if succeeds { user.role >= Role.moderator.rank() }

  if not is_moderator(user) {
    fail calls.forbidden("Only a moderator can answer a suggestion.")
  }

  (_, stored) = db.suggestions.find(it => it.id, id)
    else fail calls.not_found("That suggestion has already been answered.")
  suggestion = stored.read(private_rows.read_as(stored.owner)) else panic("it's read as its owner")
  (stored.owner, suggestion.listing)
}
