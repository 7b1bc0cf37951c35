// What an email of news says.
import ../share/sentences
import ./news { FollowEntry }

pub const subject = "News of what you follow"

pub fn text_of(site_url: Href, entries: [FollowEntry]) -> Text {
  following: Href = "{site_url}/following"
  paragraphs = entries.map(entry => paragraph_on(site_url, entry))
  "{paragraphs.join("\n\n")}\n\nTo turn these emails off, go to Following:\n{following}\n"
}

fn paragraph_on(site_url: Href, entry: FollowEntry) -> Text {
  (software, forecast) = (entry.follow.software, entry.forecast)
  var lines: List<Text> = ["{entry.store_name} with {software.label}"]
  if entry.answer is :off_list {
    lines.push(sentences.off_list)
  } else {
    lines.push(sentences.headline(software.label, forecast.verdicts))
    if forecast.is_dated { lines.push(sentences.dated) }
  }

  if entry.was is some(was) { lines.push(sentences.earlier_answer(was)) }
  page: Href = "{site_url}/stores/{entry.follow.store_id}?using={software.name}"
  lines.push("{page}")
  lines.join("\n")
}
