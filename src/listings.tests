// What a listener can't tell apart from nothing, or from an ordinary space.
const unheard: List<Text> = [
  "", " ", "  ", "\t", "\n", "\u{a0}", "\u{2003}", "\u{3000}", "\u{200b}", "\u{200d}", "\u{ad}",
  "\u{200e}", "\u{202e}", "\u{fe0f}", "\u{3164}", "\u{2800}", "\u{7}", "-", ".", "'", "’",
]

fn is_free_beside(saved: Str, typed: Str) -> Bool {
  var db = State {}
  db.stores.insert("1", Store { listing: Listing { name: saved, website: "first.example" } })
  _ = checked(db, Listing { name: typed, website: "second.example" }) catch _ { return false }
  true
}

test "a name is taken, whatever unheard things are put in it" (gaps: [u8; 6], is_loud: Bool) {
  letters = if is_loud {
    ["Ｂ", "&", "E\u{301}", "2", "U", ""]
  } else {
    ["b", "&", "é", "2", "u", ""]
  }

  var typed = ""
  for i, gap in gaps { typed.add("{unheard[Int(gap) % unheard.size]}{letters[i]}") }
  expect not is_free_beside("B&É 2 u", typed)
}

test "names that sound different are both allowed" {
  names = ["BQ", "B&Q", "B+Q", "BQ 2", "Béq", "Beq", "БК", "書店", "书店", "कल", "काल"]
  (first, second) = (each(0..11), each(0..11))
  expect is_free_beside(names[first], names[second]) == (first != second)
}
