// A moderator may take down a report that's abusive or false. Its author is told why.
import calls { Seen }
import server/backend { Staff, User }
import server/private_rows { Private }
import ./access
import ./reports { ShownReport }
import ./state { State, Takedown }

pub type Reason = state.Reason

export mutation take_down(_: Staff, edit db: State, seen: Seen<ShownReport>, reason: Reason) {
  // Just that report goes, and its author's notice has the reason that was given.
  spec report_id = seen.value.id
  claim if succeeds {
    db.reports.row(report_id) is none and db.reports.differs_only_at((old db).reports, report_id)
  }

  claim if succeeds {
    (old db).reports.row(report_id) is some(report)
      and db.takedowns.row((report.author_id, report_id)) == Private(report.author_id, Takedown {
        store_id: report.store_id,
        filed_at: report.filed_at,
        reason,
      })
  }

  id = seen.value.id
  saved = access.report(db, id)
  seen.check_unchanged(ShownReport(id, saved))
  takedown = Takedown { store_id: saved.store_id, filed_at: saved.filed_at, reason }
  db.reports.remove(id)
  db.takedowns.put((saved.author_id, id), Private(saved.author_id, takedown))
}

pub data Notice { key report_id: Text, store_name: Text, filed_at: Moment, reason: Text }

export query mine(user: User, db: State) -> List<Notice> {
  access.own_rows(user, db.takedowns).map(((report_id, takedown)) => {
    Takedown { store_id, filed_at, reason } = takedown
    store_name = access.store(db, store_id).listing.name
    Notice { report_id, store_name, filed_at, reason }
  })
}

export mutation dismiss(user: User, edit db: State, report_id: Text) {
  db.takedowns.remove((user.id, report_id))
}
