test "a website is cut down to its host" {
  typed = each(
    "quill.example",
    " Quill.Example ",
    "HTTPS://quill.example/basket?id=1#top",
    "quill.example/a",
    "http://quill.example:80",
    "https://quill.example/bücher",
    "quill.example/sign-in?next=https://quill.example/basket",
  )
  expect host_of(typed) == "quill.example"
}

test "nothing after the host makes a difference" (tail: Text) {
  (start, mark) = (each("", "https://"), each("/", "?", "#"))
  expect host_of("{start}quill.example{mark}{tail}") == "quill.example"
  expect host_of("{start}quill.example{mark}{tail}://thief.example") == "quill.example"
  expect host_of("{start}quill.example{mark}{tail}@thief.example") == "quill.example"
}

test "what isn't a website is refused" {
  typed = each(
    "quill",
    "quill books.example",
    "quill..example",
    ".example",
    "javascript:alert(1)",
    "ftp://quill.example",
    "ann@quill.example",
    "https://quill.example@thief.example",
    "https://",
  )
  expect host_of(typed) is none
}
