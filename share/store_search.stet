// Which stores a search of the shoppers' list finds.
import text_search
import ./catalog { Listing }

pub fn finds(search: Str, listing: Listing) -> Bool {
  text = "{listing.name} {listing.website} {listing.category.label}"
  search.words().all(word => text_search.contains(text, word))
}
