// What shoppers have said about one step of a store, with one screen reader.
import server/backend { User }
import ../share/findings { Finding }
import ../share/journey { Step, Verdict }
import ../share/software { Software }
import ./access
import ./latest
import ./state { State }

pub data Testimony { key report_id: Text, author: Text, filed_at: Moment, finding: Finding }

pub data Advice {
  deciding: Testimony,
  previous_verdict: Verdict?,

  // A newer report needn't repeat a trick that still works.
  earlier_workarounds: List<Testimony>,
}

const reports_to_search = 20
const max_earlier_workarounds = 3

// Returns none if nobody has reported on the step.
pub fn on_step(db: State, user: User?, store_id: Str, software: Software, step: Step) -> Advice? {
  ids = latest.reports_on(db, store_id, software, step, reports_to_search)
  newest_first = ids.filter_map(id => testimony(db, user, id, step))
  deciding = try newest_first.first()
  var earlier_workarounds = newest_first[1..].filter(it => not it.finding.workaround.is_empty())
  earlier_workarounds.truncate(max_earlier_workarounds)
  Advice { deciding, previous_verdict: newest_first.get(1)?.finding.verdict, earlier_workarounds }
}

fn testimony(db: State, user: User?, report_id: Str, step: Step) -> Testimony? {
  report = access.report(db, report_id)
  author = access.author_name(db, user, report)
  Testimony { report_id, author, filed_at: report.filed_at, finding: try report.findings.at(step) }
}
