// What the store list says about a store.

pub table Category | label: Str {
  general          | "A bit of everything"
  books            | "Books and music"
  clothing         | "Clothing"
  electronics      | "Electronics"
  groceries        | "Groceries"
  health           | "Health and beauty"
  home             | "Home and garden"
  pets             | "Pets"
  travel           | "Travel and tickets"
}

pub type StoreName = Text
  where not it.is_blank() and it.char_count() <= 80, "Enter a name of up to 80 characters."

// A whole address may be typed, but only its host name is saved.
pub type Website = Text
  where not it.is_blank() and it.size <= 2_000, "Enter a website, such as shop.example."

pub data Listing { name: StoreName, website: Website, category: Category = :general }
