// Tidies what people type about a store, and keeps a store from being listed twice.
import calls
import unicode
import url
import ../share/catalog { Listing, StoreName, Website }
import ./state { State, Store, name_key, website_key }

// Returns the listing as it should be saved, or refuses it. `own_id` is the store that it's for, if
// that's already saved.
pub fn checked(db: State, typed: Listing, own_id: Str = "") -> Listing {
  if name_key(typed.name).is_empty() {
    fail calls.invalid("Enter the store's name.", field: "name")
  }

  name = StoreName.of(unicode.trim(typed.name)) else panic("trimming only removes spaces")
  website = host_of(typed.website)
    else fail calls.invalid("Enter a website, such as shop.example.", field: "website")

  for (id, other) in db.stores.all_with_key(it => it.name, name_key(name)).to_list() {
    if id != own_id {
      fail calls.invalid(already_has("name", other), field: "name")
    }
  }

  if db.stores.find(it => it.website, website_key(website)) is some((id, other)) and id != own_id {
    fail calls.invalid(already_has("website", other), field: "website")
  }

  Listing { name, website, category: typed.category }
}

fn already_has(what: Str, other: Store) -> Text {
  remark = if other.is_listed { "" } else { ", but a moderator has taken it off the list" }
  "{other.listing.name} already has that {what}{remark}."
}

const max_host_size = 253

// People paste whole addresses, with or without the "https://". A browser allows more in a path
// than `url.parse` does, so that's cut off first.
fn host_of(typed: Str) -> Website? {
  text = unicode.trim(typed)
  (scheme, rest) = match text.cut_text("://") {
    (before, some(after)) if before == before_path(before) => (before, after)
    else => ("https", text)
  }

  parts = try url.parse("{scheme}://{before_path(rest)}")
  host = try parts.normalized_host()
  is_web = parts.normalized_scheme() is some("http" | "https") and parts.userinfo is none
  if is_web and is_domain(host) { Website.of(host) } else { none }
}

fn before_path(text: Str) -> Str { text.cut('/').0.cut('?').0.cut('#').0 }

fn is_domain(host: Str) -> Bool {
  labels = host.split('.').list()
  host.size <= max_host_size
    and labels.size >= 2
    and labels.all(label => not label.is_empty())
    and host.bytes.all(byte => byte is 'a'..='z' | '0'..='9' | '-' | '.')
}
