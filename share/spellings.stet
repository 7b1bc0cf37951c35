// Which spellings of a store's name or website count as the same.
import unicode
import url
import ./catalog { Website }

// What a listener hears of a name, which leaves out case, spacing, silent punctuation and invisible
// characters.
pub fn name_key(name: Str) -> Text {
  var heard = ""
  for char in unicode.nfkc(name).chars {
    is_spoken = unicode.is_word_char(char) or char is '&' | '+' | '@'
    if is_spoken and not unicode.is_default_ignorable(char) { heard.push_char(char) }
  }

  unicode.name_key(heard)
}

pub fn website_key(host: Str) -> Text { host.strip_prefix("www.") else host }

const max_host_size = 253

// People paste whole addresses, with or without the "https://". A browser allows more in a path
// than `url.parse` does, so that's cut off first.
pub fn host_of(typed: Str) -> Website? {
  text = unicode.trim(typed)
  (scheme, rest) = match text.cut_text("://") {
    (before, some(after)) if before == before_path(before) => (before, after)
    else => ("https", text)
  }

  parts = try url.parse("{scheme}://{before_path(rest)}")
  host = try parts.normalized_host()
  is_web = parts.normalized_scheme() is some("http" | "https") and parts.userinfo is none
  if is_web and is_domain(host) { Website.of(host) } else { none }
}

fn before_path(text: Str) -> Str { text.cut('/').0.cut('?').0.cut('#').0 }

fn is_domain(host: Str) -> Bool {
  labels = host.split('.').list()
  host.size <= max_host_size
    and labels.size >= 2
    and labels.all(label => not label.is_empty())
    and host.bytes.all(byte => byte is 'a'..='z' | '0'..='9' | '-' | '.')
}
