test "a website is cut down to its host" {
  typed = each(
    "quill.example",
    " Quill.Example ",
    "HTTPS://quill.example/basket?id=1#top",
    "quill.example/a",
    "http://quill.example:80",
  )
  expect host_of(typed) == "quill.example"
}

test "what isn't a website is refused" {
  typed = each(
    "quill",
    "quill books.example",
    "quill..example",
    ".example",
    "javascript:alert(1)",
    "ftp://quill.example",
    "ann@quill.example",
    "https://quill.example@thief.example",
    "https://",
  )
  expect host_of(typed) is none
}
