// Lists of reports, newest first: those on one store, a shopper's own, and all of them.
import server/backend { Staff, User }
import ./access
import ./reports { ShownReport }
import ./state { Report, State }

pub data ListedReport {
  report: ShownReport,
  store_id: Text,
  store_name: Text,
  author: Text,
  may_change: Bool,
  may_take_down: Bool,
}

fn ListedReport.new(db: State, user: User?, id: Str, saved: Report) -> ListedReport {
  ListedReport {
    report: ShownReport(id, saved),
    store_id: saved.store_id,
    store_name: access.store(db, saved.store_id).listing.name,
    author: access.author_name(db, user, saved),
    may_change: user is some(reader) and access.is_author(reader, saved),
    may_take_down: user is some(reader) and access.is_moderator(reader),
  }
}

// `next` is what to pass as `before` for the following page, if there is one.
pub data ReportPage { items: List<ListedReport>, next: Text? }

const page_size = 20

export query of_store(
  user: User?,
  db: State,
  store_id: Text,
  before: Text?,
) -> ReportPage by anyone {
  claim if succeeds and user is none {
    every item in result.items { item.author == "a shopper" }
  }

  newest_first = db.reports.all_with_key(it => it.store, store_id).reversed()
  page =
    newest_first.page(before else "", page_size, (id, saved) => ListedReport(db, user, id, saved))
  ReportPage { items: page.items, next: page.next }
}

export query mine(user: User, db: State, before: Text?) -> ReportPage {
  newest_first = db.reports.all_with_key(it => it.author, user.id).reversed()
  page =
    newest_first.page(before else "", page_size, (id, saved) => ListedReport(db, user, id, saved))
  ReportPage { items: page.items, next: page.next }
}

// This goes by when each was last filed or edited, so that no edit escapes the moderators.
export query everyones(staff: Staff, db: State, before: Text?) -> ReportPage {
  (user, newest_first) = (User.of_staff(staff), db.reports.all_by(it => it.write_order).reversed())
  page =
    newest_first.page(before else "", page_size, (id, saved) => ListedReport(db, user, id, saved))
  ReportPage { items: page.items, next: page.next }
}
