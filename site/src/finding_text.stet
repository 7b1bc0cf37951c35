// What a shopper wrote about a step, and when.
import locale
import ../../share/findings { Finding }
import ../../src/advice { Testimony }
import ../../src/history { ListedReport }
import ../../src/reports { ShownReport }

pub view FindingText(finding: Finding) {
  if not finding.note.is_empty() { <p class="typed">{finding.note}</p> }
  if finding.has_workaround() {
    <p class="workaround typed"><strong>"Workaround: "</strong>{finding.workaround}</p>
  }
}

// Who said it and when. An edit is dated too, or new words would pass for old ones.
pub fn byline(quoted: Testimony) -> Text {
  filing = "{quoted.author} on {day(quoted.filed_at)}"
  edited_at = quoted.corrected_at else return filing
  "{filing}, and edited on {day(edited_at)}"
}

// The month is spelled out, since "Mar" is read aloud as a word.
pub fn day(moment: Moment) -> Text { locale.moment_date(moment, style: :long) }

// One store may get several reports in a day, so a button for one gives its time too.
pub fn day_and_time(moment: Moment) -> Text { "{day(moment)} at {locale.moment_time(moment)}" }

// Tells a report from others by the same author, as in "NVDA report of … on Quill".
pub fn describe(listed: ListedReport) -> Text {
  ShownReport { software, filed_at, .. } = listed.report
  "{software.label} report of {day_and_time(filed_at)} on {listed.store_name}"
}
