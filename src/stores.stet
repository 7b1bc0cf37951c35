// The store list, which moderators keep.
import calls { Edit, Seen }
import extra/text_order
import server/backend { Staff, Tx }
import ../share/catalog { Listing }
import ./access
import ./listings
import ./state { State, Store }

pub data StoreEntry { key id: Text, listing: Listing, is_listed: Bool }

pub fn StoreEntry.new(id: Str, saved: Store) -> StoreEntry {
  StoreEntry { id, listing: saved.listing, is_listed: saved.is_listed }
}

// Whether an entry shows what's saved under its id.
pub spec fn StoreEntry.is_saved_in(self, db: State) -> Bool {
  db.stores.row(@id) is some(saved) and saved.listing == @listing and saved.is_listed == @is_listed
}

pub fn by_name(rows: [(Text, Store)]) -> List<StoreEntry> {
  claim is_permutation(result, rows.map(((id, saved)) => StoreEntry(id, saved)))
  claim every row in rows {
    any entry in result { entry.id == row.0 }
  }

  var entries = rows.map(((id, saved)) => StoreEntry(id, saved))
  text_order.sort_by(edit entries, entry => entry.listing.name)
  entries
}

export query one(db: State, id: Text) -> StoreEntry by anyone {
  StoreEntry(id, access.store(db, id))
}

// This includes the stores that have been taken off the list.
export query all(_: Staff, db: State) -> List<StoreEntry> { by_name(db.stores.all().to_list()) }

export query to_edit(_: Staff, db: State, id: Text) -> StoreEntry {
  StoreEntry(id, access.store(db, id))
}

export mutation add(_: Staff, edit db: State, edit tx: Tx, listing: Listing) -> Text {
  id = tx.new_id()
  db.stores.insert(id, Store { listing: listings.checked(db, listing) })
  id
}

export mutation update(_: Staff, edit db: State, id: Text, change: Edit<Listing>) -> Listing {
  saved = access.store(db, id)
  listing = listings.checked(db, change.over(saved.listing), own_id: id)
  db.stores.put(id, Store { ..saved, listing })
  listing
}

export mutation set_listed(_: Staff, edit db: State, seen: Seen<StoreEntry>, is_listed: Bool) {
  id = seen.value.id
  saved = access.store(db, id)
  seen.check_unchanged(StoreEntry(id, saved))
  db.stores.put(id, Store { ..saved, is_listed })
}
