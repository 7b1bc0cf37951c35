// Which stores a search of the shoppers' list finds.
import text_search
import ./catalog { Listing }
import ./spellings { host_of, name_key, website_key }

// `heard` is none in a search of only punctuation, which would be heard in nearly every name.
data Word { typed: Text, heard: Text?, website: Text? }

pub type Search { words: List<Word> }

pub fn Search.new(typed: Str) -> Search {
  is_only_punctuation = heard(typed).bytes.all(it => it is '&' | '+' | '@')
  words = typed.words().list().map(word => Word {
    typed: word,
    heard: if is_only_punctuation { none } else { heard(word) },
    website: host_of(word).map(host => website_key(host)),
  })

  Search { words }
}

// Each word has to be in the listing as it's typed, be heard in its name, or be its address.
pub fn Search.finds(self, listing: Listing) -> Bool {
  if @words.is_empty() { return true }
  text = "{listing.name} {listing.website} {listing.category.label}"
  (name, website) = (heard(listing.name), website_key(listing.website))
  @words.all(word => {
    (word.heard is some(part) and name.contains(part))
      or word.website == website
      or text_search.contains(text, word.typed)
  })
}

// Accents tell two names apart, but a search ignores them.
fn heard(text: Str) -> Text { text_search.fold(name_key(text)) }
