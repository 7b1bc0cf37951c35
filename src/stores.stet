// The store list.
import extra/text_order
import ../share/catalog { Listing }
import ./access
import ./state { State }

pub data StoreEntry { key id: Text, listing: Listing }

export query list(db: State) -> List<StoreEntry> by anyone {
  var entries =
    access.listed_stores(db).map(((id, saved)) => StoreEntry { id, listing: saved.listing })
  text_order.sort_by(edit entries, entry => entry.listing.name)
  entries
}
