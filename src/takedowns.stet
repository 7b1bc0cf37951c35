// A moderator may take down a report that's abusive or false, or all of one person's. The author
// is told why.
import calls { Seen }
import server/backend { Staff, Tx, User }
import server/private_rows { Private }
import ./access
import ./reports { ShownReport }
import ./state { Report, State, Takedown }

pub type Reason = state.Reason

// Whether a report has gone, and its author has a notice of it with this reason.
spec fn is_taken_down(db: State, id: Text, report: Report, reason: Reason) -> Bool {
  db.reports.row(id) is none
    and db.takedowns.row((report.author_id, id)) == Private(report.author_id, Takedown {
      store_id: report.store_id,
      filed_at: report.filed_at,
      reason,
    })
}

export mutation take_down(_: Staff, edit db: State, seen: Seen<ShownReport>, reason: Reason) {
  // Just that report goes.
  spec report_id = seen.value.id
  claim if succeeds { db.reports.differs_only_at((old db).reports, report_id) }
  claim if succeeds {
    (old db).reports.row(report_id) is some(report) and is_taken_down(db, report_id, report, reason)
  }

  id = seen.value.id
  saved = access.report(db, id)
  seen.check_unchanged(ShownReport(id, saved))
  replace_with_notice(edit db, id, saved, reason)
}

// Returns how many went. This takes no `Seen`, or a vandal could hold it off by going on writing.
export mutation take_down_all(
  staff: Staff,
  edit db: State,
  edit tx: Tx,
  id: Text,
  reason: Reason,
) -> Int {
  claim succeeds == ((old tx).members.get(id) is some(member) and access.may_manage(staff, member))

  // None of theirs is left, they're told of each, and nobody else's changes.
  claim if succeeds {
    every report_id: Text {
      if (old db).reports.row(report_id) is some(report) and report.author_id == id {
        is_taken_down(db, report_id, report, reason)
      } else {
        db.reports.row(report_id) == (old db).reports.row(report_id)
      }
    }
  }

  claim if succeeds { result == (old db).reports.size() - db.reports.size() }

  report_ids = access.reports_to_take_down(db, staff, tx.members, id)
  for done, report_id in report_ids {
    invariant db.reports.size() == (old db).reports.size() - done
    invariant every other: Text {
      if report_ids[..done].has(other) {
        (old db).reports.row(other) is some(report) and is_taken_down(db, other, report, reason)
      } else {
        db.reports.row(other) == (old db).reports.row(other)
      }
    }

    replace_with_notice(edit db, report_id, access.report(db, report_id), reason)
  }

  report_ids.size
}

fn replace_with_notice(edit db: State, id: Str, saved: Report, reason: Reason) {
  takedown = Takedown { store_id: saved.store_id, filed_at: saved.filed_at, reason }
  db.reports.remove(id)
  db.takedowns.put((saved.author_id, id), Private(saved.author_id, takedown))
}

pub data Notice { key report_id: Text, store_name: Text, filed_at: Moment, reason: Text }

export query mine(user: User, db: State) -> List<Notice> {
  access.own_rows(user, db.takedowns).map(((report_id, takedown)) => {
    Takedown { store_id, filed_at, reason } = takedown
    store_name = access.store(db, store_id).listing.name
    Notice { report_id, store_name, filed_at, reason }
  })
}

export mutation dismiss(user: User, edit db: State, report_id: Text) {
  db.takedowns.remove((user.id, report_id))
}
