// Lists of reports, newest first: those on one store, a shopper's own, and all of them.
import server/backend { Staff, User }
import ./access
import ./reports { ShownReport }
import ./state { Report, State, database }

pub data ListedReport {
  report: ShownReport,
  store_id: Text,
  store_name: Text,
  author: Text,
  author_email: Text? = none,  // only in the moderators' list of all reports
  may_change: Bool,
  may_take_down: Bool,
}

fn ListedReport.new(db: State, user: User?, id: Str, saved: Report) -> ListedReport {
  ListedReport {
    report: ShownReport(id, saved),
    store_id: saved.store_id,
    store_name: access.store(db, saved.store_id).listing.name,
    author: access.author_name(db, user, saved),
    may_change: user is some(reader) and access.is_author(reader, saved),
    may_take_down: user is some(reader) and access.is_moderator(reader),
  }
}

// `next` is what to pass as `before` for the following page, if there is one.
pub data ReportPage { items: List<ListedReport>, next: Text? }

const page_size = 20

export query of_store(
  user: User?,
  db: State,
  store_id: Text,
  before: Text?,
) -> ReportPage by anyone {
  claim if succeeds and user is none {
    every item in result.items { item.author == "a shopper" }
  }

  claim if succeeds {
    every item in result.items { item.author_email is none }
  }

  newest_first = db.reports.all_with_key(it => it.store, store_id).reversed()
  page =
    newest_first.page(before else "", page_size, (id, saved) => ListedReport(db, user, id, saved))
  ReportPage { items: page.items, next: page.next }
}

export query mine(user: User, db: State, before: Text?) -> ReportPage {
  newest_first = db.reports.all_with_key(it => it.author, user.id).reversed()
  page =
    newest_first.page(before else "", page_size, (id, saved) => ListedReport(db, user, id, saved))
  ReportPage { items: page.items, next: page.next }
}

// This goes by when each was last filed or edited, so that no edit escapes the moderators.
export query everyones(staff: Staff, before: Text?) -> ReportPage {
  db = database.state()  // A query that takes `db` can't read the accounts.
  newest_first = db.reports.all_by(it => it.write_order).reversed()
  page = newest_first.page(before else "", page_size, (id, saved) => ListedReport {
    ..ListedReport(db, User.of_staff(staff), id, saved),
    author_email: access.email_of(staff, saved.author_id),
  })

  ReportPage { items: page.items, next: page.next }
}
