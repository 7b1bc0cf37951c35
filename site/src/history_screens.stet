// All of a store's reports, and all of a shopper's own.
import router
import ../../share/software { Software }
import ../../src/history { ReportPage }
import ../../src/stores
import ./layout { Heading, Layout }
import ./links
import ./report_card { ReportCard }

view StoreReportsScreen(
  id: Text,
  using: Software? = none,
  before: Text? = none,
) at "/stores/{id}/reports" in Layout {
  live entry = await Server.stores.one(id)
  live page = await Server.history.of_store(id, before)

  <header>
    <Heading text="Reports on {@entry.listing.name}" key={before}/>
    <a class="button" href={links.store(id, using)}>"Back to {@entry.listing.name}"</a>
  </header>
  if @page.items.is_empty() { <p class="empty">"There are no reports here."</p> }
  <ReportList page={@page} is_one_store/>
}

view MyReportsScreen(before: Text? = none) at "/reports" in Layout {
  live page = await Server.history.mine(before)

  <Heading text="Your reports" key={before}/>
  if @page.items.is_empty() {
    <p class="empty">
      "There are no reports here. " <a href="/">"Find a store that you've tried."</a>
    </p>
  }
  <ReportList page={@page}/>
}

view ReportList(page: ReportPage, is_one_store: Bool = false) {
  // This gets the focus when a report is removed, so that a screen reader keeps its place.
  <div class="stack" role="group" aria-label="Reports, newest first" tabindex="-1">
    for listed in page.items key listed.report.id {
      title: Text = if is_one_store { "By {listed.author}" } else { listed.store_name }
      <ReportCard listed={listed} title={title}/>
    }
  </div>
  <div class="row">
    if (router.query("before") else "") != "" {
      <a href={router.with_current_query("?before=")}>"Newest reports"</a>
    }
    if page.next is some(next) {
      <a class="end" href={router.with_current_query("?before={next}")}>"Older reports"</a>
    }
  </div>
}
