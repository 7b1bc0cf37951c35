// What a shopper wrote about a step, and when.
import locale
import ../../share/findings { Finding }

pub view FindingText(finding: Finding) {
  if not finding.note.is_empty() { <p class="typed">{finding.note}</p> }
  if not finding.workaround.is_empty() {
    <p class="workaround typed"><strong>"Workaround: "</strong>{finding.workaround}</p>
  }
}

// The month is spelled out, since "Mar" is read aloud as a word.
pub fn day(moment: Moment) -> Text { locale.moment_date(moment, style: :long) }
