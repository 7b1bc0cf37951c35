// Filing reports, and correcting or deleting one's own.
import calls { Edit, Seen }
import server/backend { Tx, User }
import ../share/findings { Answers, Findings, rates_a_step }
import ../share/journey { Step }
import ../share/software { Software }
import ./access
import ./latest
import ./news
import ./saved_follows { Follow }
import ./state { Report, State, max_daily_reports, recent_reports }

// A report as it's shown. A deletion passes this back, and is refused if any of it has changed.
pub data ShownReport {
  key id: Text,
  software: Software,
  findings: Findings,
  filed_at: Moment,
  corrected_at: Moment?,
}

pub fn ShownReport.new(id: Str, saved: Report) -> ShownReport {
  Report { software, findings, filed_at, corrected_at, .. } = saved
  ShownReport { id, software, findings, filed_at, corrected_at }
}

pub data OwnReport { report: ShownReport, store_id: Text, store_name: Text }

fn OwnReport.new(db: State, id: Str, saved: Report) -> OwnReport {
  store_name = access.store(db, saved.store_id).listing.name
  OwnReport { report: ShownReport(id, saved), store_id: saved.store_id, store_name }
}

// What the form for a new report starts from.
pub data ReportStart { store_name: Text, software: Software? }

export query start(user: User, db: State, store_id: Text) -> ReportStart {
  store_name = access.store_to_report_on(db, store_id).listing.name
  ReportStart { store_name, software: access.own_software(db, user) }
}

export query own(user: User, db: State, id: Text) -> OwnReport {
  OwnReport(db, id, access.own_report(db, user, id))
}

// Whether the report `id` is saved with the screen reader and the verdicts that were chosen.
spec fn is_saved_as(db: State, id: Text, answers: Answers) -> Bool {
  db.reports.row(id) is some(saved) and saved.software == answers.software and every step: Step {
    saved.findings.at(step)?.verdict == answers.steps.at(step).verdict
  }
}

export mutation file(
  user: User,
  edit db: State,
  edit tx: Tx,
  store_id: Text,
  answers: Answers,
) -> Text {
  // The rules would hold if every report were refused, so this says that a fair one never is.
  spec is_listed = (old db).stores.row(store_id)?.is_listed == true
  spec is_rated = any step: Step { answers.steps.at(step).verdict is not none }
  spec has_room = recent_reports(old db, user.id, (old tx).now).size < 50
  claim succeeds == (is_listed and is_rated and has_room)
  claim if succeeds {
    is_saved_as(db, result, answers) and db.reports.row(result)?.store_id == store_id
  }

  claim if succeeds { db.reports.differs_only_at((old db).reports, result) }

  // The author is only counted as told of the answer on the page that the form goes to next.
  spec shown = Follow { store_id, software: answers.software }
  claim if succeeds { news.is_author_told_only(db, old db, user, shown) }

  _ = access.store_to_report_on(db, store_id)
  if recent_reports(db, user.id, tx.now).size >= max_daily_reports {
    fail calls.invalid(
      "You've filed {max_daily_reports} reports in the last 24 hours. Please file this one tomorrow."
    )
  }

  id = tx.new_id()
  report = Report {
    author_id: user.id,
    store_id,
    filed_at: tx.now,
    write_id: id,
    software: answers.software,
    findings: checked_findings(answers),
  }

  before = copy db
  db.reports.insert(id, report)
  news.tell_author(edit db, before, user, Follow { store_id, software: answers.software })
  id
}

// The report keeps its id, so mending a typo doesn't put an old verdict ahead of a newer one.
export mutation correct(
  user: User,
  edit db: State,
  edit tx: Tx,
  id: Text,
  change: Edit<Answers>,
) -> Answers {
  claim if succeeds {
    is_saved_as(db, id, result) and db.reports.differs_only_at((old db).reports, id)
  }

  // If it has moved to another screen reader, what that does to the old one's answer is news.
  claim if succeeds and (old db).reports.row(id) is some(report) {
    shown = Follow { store_id: report.store_id, software: result.software }
    news.is_author_told_only(db, old db, user, shown)
  }

  // A step only passes to another report if the edit adds this one to it, or takes this one off it.
  claim every store_id: Text, software: Software, step: Step {
    if (latest.says(db, id, store_id, software, step) is none)
        == (latest.says(old db, id, store_id, software, step) is none) {
      latest.report_on(db, store_id, software, step)
        == latest.report_on(old db, store_id, software, step)
    }
  }

  saved = access.own_report(db, user, id)
  answers = change.over(Answers(saved.software, saved.findings))
  corrected = Report { ..saved, software: answers.software, findings: checked_findings(answers) }
  if corrected != saved {
    before = copy db
    db.reports.put(id, Report { ..corrected, corrected_at: tx.now, write_id: tx.new_id() })
    next_page = Follow { store_id: saved.store_id, software: corrected.software }
    news.tell_author(edit db, before, user, next_page)
  }

  Answers(corrected.software, corrected.findings)
}

export mutation delete(user: User, edit db: State, seen: Seen<ShownReport>) {
  claim if succeeds {
    db.reports.row(seen.value.id) is none
      and db.reports.differs_only_at((old db).reports, seen.value.id)
  }

  // No answer is shown afterward, so any that this changes is news.
  claim identical(db.following, (old db).following)

  id = seen.value.id
  saved = access.own_report(db, user, id)
  seen.check_unchanged(ShownReport(id, saved))
  db.reports.remove(id)
}

fn checked_findings(answers: Answers) -> Findings {
  findings = answers.findings()
  if not rates_a_step(findings) {
    fail calls.invalid("Rate at least one step as easy, awkward or impossible.")
  }

  findings
}
