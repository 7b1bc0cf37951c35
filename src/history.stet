// Lists of reports, newest first: those on one store, a shopper's own, and all of them.
import server/backend { Staff, User }
import server/store { InMemory, Iter, Order }
import ./access
import ./reports { ShownReport }
import ./state { Report, State, database }

pub data ListedReport {
  report: ShownReport,
  store_id: Text,
  store_name: Text,
  author: Text,
  author_email: Text? = none,  // only in the moderators' list of all reports
  may_change: Bool,
  may_take_down: Bool,
}

fn ListedReport.new(db: State, user: User?, id: Str, saved: Report) -> ListedReport {
  ListedReport {
    report: ShownReport(id, saved),
    store_id: saved.store_id,
    store_name: access.store(db, saved.store_id).listing.name,
    author: access.author_name(db, user, saved),
    may_change: user is some(reader) and access.is_author(reader, saved),
    may_take_down: user is some(reader) and access.is_moderator(reader),
  }
}

// `next` is what to pass as `before` for the following page, if there is one.
pub data ReportPage { items: List<ListedReport>, next: Text? }

const page_size = 20

// A page has the newest reports first.
fn page_of<O: Order<Text, Report, InMemory>, E>(
  take oldest_first: Iter<Text, Report, InMemory, O>,
  before: Text?,
  list: fn(Text, Report) -> ListedReport fails E,
) -> ReportPage {
  page = oldest_first.reversed().page(before else "", page_size, (id, saved) => list(id, saved))
  ReportPage { items: page.items, next: page.next }
}

export query of_store(
  user: User?,
  db: State,
  store_id: Text,
  before: Text?,
) -> ReportPage by anyone {
  claim if succeeds and user is none {
    every item in result.items { item.author == "a shopper" }
  }

  claim if succeeds {
    every item in result.items { item.author_email is none }
  }

  oldest_first = db.reports.all_with_key(it => it.store, store_id)
  page_of(oldest_first, before, (id, saved) => ListedReport(db, user, id, saved))
}

export query mine(user: User, db: State, before: Text?) -> ReportPage {
  oldest_first = db.reports.all_with_key(it => it.author, user.id)
  page_of(oldest_first, before, (id, saved) => ListedReport(db, user, id, saved))
}

// This goes by when each was last filed or edited, so that no edit escapes the moderators.
export query everyones(staff: Staff, before: Text?) -> ReportPage {
  db = database.state()  // A query that takes `db` can't read the accounts.
  oldest_first = db.reports.all_by(it => it.write_order)
  page_of(oldest_first, before, (id, saved) => ListedReport {
    ..ListedReport(db, User.of_staff(staff), id, saved),
    author_email: access.email_of(staff, saved.author_id),
  })
}
