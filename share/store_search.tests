import unicode
import ./catalog { StoreName }
import ./spellings { name_key }

// None of these makes a difference to whether a name is taken.
const unheard: List<Text> = [
  "", "", "", " ", "\t", "\u{a0}", "\u{3000}", "\u{200b}", "\u{ad}", "\u{fe0f}", "\u{3164}",
  "\u{2800}", "-", " - ", ".", "'", "’", "!", "/", "…", "_", "$", "📚",
]

// Nor does the choice within any row. No letter here is in the rest of `store`'s listing.
const letters: List<List<Text>> = [
  ["q", "Q", "Ｑ"],
  ["&", "＆", "﹠"],
  ["ü", "Ü", "u\u{308}"],
  ["ff", "ﬀ", "FF"],
  ["2", "２", "²"],
  ["σ", "ς", "Σ"],
  ["ж", "Ж", "ж"],
  ["が", "か\u{3099}", "が"],
]

data Spelling { gaps: [u8; 8], forms: [u8; 8], end: u8 }

fn Spelling.of(self, first: Int, last: Int) -> Text {
  var text = ""
  for i in first..=last {
    text.add("{unheard[Int(@gaps[i]) % unheard.size]}{letters[i][Int(@forms[i]) % 3]}")
  }

  text + unheard[Int(@end) % unheard.size]
}

fn store(name: Text, website: Text = "shop.example") -> Listing {
  Listing { name, website, category: :pets }
}

fn finds(typed: Str, listing: Listing) -> Bool { Search(typed).finds(listing) }

test "any part of a name finds it, however either is spelled" (
  saved: Spelling,
  typed: Spelling,
  from: u8,
  to: u8,
) {
  expect name_key(saved.of(0, 7)) == name_key(typed.of(0, 7))
  (first, last) = (min(Int(from) % 8, Int(to) % 8), max(Int(from) % 8, Int(to) % 8))
  if (first, last) == (1, 1) { return }  // That's only punctuation.

  (search, listing) = (typed.of(first, last), store(saved.of(0, 7)))
  expect finds(search, listing) and finds("pets {search}", listing)
  expect not finds("{search}z", listing) and not finds("{search} books", listing)
}

test "a pasted address finds the store with that website, and no other" (path: Text) {
  (scheme, www) = (each("", "https://", "HTTP://"), each("", "www.", "WWW."))
  tail = each("", "/", ":443/{path.words().list().join("%20")}", "?to=other.example")
  address = "{scheme}{www}quill.example{tail}"
  for website in ["quill.example", "www.quill.example"] {
    expect finds(address, store("Nib", website)) and finds(" {address} pets", store("Nib", website))
    expect not finds("{address} books", store("Nib", website))
  }

  for website in ["other.example", "quill.example.test", "goosequill.example", "a.quill.example"] {
    expect finds(address, store("Nib", website)) == has_each_word(address, store("Nib", website))
  }
}

// Whether each word is in the listing just as it was typed, apart from case and accents.
fn has_each_word(search: Str, listing: Listing) -> Bool {
  search.words().all(word => {
    [listing.name, listing.website, listing.category.label].any(
      it => text_search.contains(it, word)
    )
  })
}

test "words that are in a listing find it, in any order" (name: StoreName, cuts: List<(u8, u8)>) {
  listing = store(name)
  whole = "{name} shop.example Pets"
  pieces = cuts.map(((start, size)) => {
    Text(whole[whole.first_bytes(Int(start) % whole.size).size..].first_bytes(Int(size) % 12))
  })

  expect finds(pieces.join(" "), listing)
}

test "a search of only punctuation finds just the stores that have it as it was typed" {
  listings =
    ["Nib", "B&Q", "B ＆ Q", "Wal-Mart", "A & & B", "C++", "@Home", "&"].map(it => store(it))
  for code in 0..0x20000 {
    mark = Char.of(code) else continue
    if not unicode.category(mark).label.starts_with("P") and mark != '+' { continue }
    for search in ["{mark}", "{mark}{mark}", "{mark} ?", "&{mark}", "{mark}\u{200b}"] {
      for listing in listings {
        expect (search, finds(search, listing)) == (search, has_each_word(search, listing))
      }
    }
  }
}
