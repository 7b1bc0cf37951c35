// Tidies what people type about a store, and keeps a store from being listed twice.
import calls
import unicode
import ../share/catalog { Listing, StoreName }
import ../share/spellings { host_of, name_key, website_key }
import ./state { State, Store }

// Returns the listing as it should be saved, or refuses it. `own_id` is the store that it's for, if
// that's already saved.
pub fn checked(db: State, typed: Listing, own_id: Str = "") -> Listing {
  if name_key(typed.name).is_empty() {
    fail calls.invalid("Enter the store's name.", field: "name")
  }

  name = StoreName.of(unicode.trim(typed.name)) else panic("trimming only removes spaces")
  website = host_of(typed.website)
    else fail calls.invalid("Enter a website, such as shop.example.", field: "website")

  for (id, other) in db.stores.all_with_key(it => it.name, name_key(name)).to_list() {
    if id != own_id {
      fail calls.invalid(already_has("name", other), field: "name")
    }
  }

  if db.stores.find(it => it.website, website_key(website)) is some((id, other)) and id != own_id {
    fail calls.invalid(already_has("website", other), field: "website")
  }

  Listing { name, website, category: typed.category }
}

fn already_has(what: Str, other: Store) -> Text {
  remark = if other.is_listed { "" } else { ", but a moderator has taken it off the list" }
  "{other.listing.name} already has that {what}{remark}."
}
