// Whole reports: a store's, a shopper's own, and everyone's for the moderators.
import router
import ../../share/software { Software }
import ../../src/history { ListedReport, ReportPage }
import ../../src/stores
import ../../src/takedowns
import ./layout { Heading, Layout }
import ./links
import ./report_card { ReportCard }
import ./takedown_views { TakedownNotice }

view StoreReportsScreen(
  id: Text,
  using: Software? = none,
  before: Text? = none,
) at "/stores/{id}/reports" in Layout {
  live entry = await Server.stores.one(id)
  live page = await Server.history.of_store(id, before)

  <header>
    <Heading text="Reports on {@entry.listing.name}" key={before}/>
    <a class="button" href={links.store(id, using)}>"Back to {@entry.listing.name}"</a>
  </header>
  if @page.items.is_empty() { <p class="empty">"There are no reports here."</p> }
  <ReportList page={@page} scope={:one_store}/>
}

view MyReportsScreen(before: Text? = none) at "/reports" in Layout {
  live page = await Server.history.mine(before)
  live notices = await Server.takedowns.mine()

  <Heading text="Your reports" key={before}/>
  for notice in @notices { <TakedownNotice notice={notice}/> }
  if @page.items.is_empty() {
    <p class="empty">
      "There are no reports here. " <a href="/">"Find a store that you've tried."</a>
    </p>
  }
  <ReportList page={@page} scope={:one_author}/>
}

view LatestReportsScreen(before: Text? = none) at "/manage/reports" in Layout {
  live page = await Server.history.everyones(before)

  <hgroup>
    <Heading text="The latest reports" key={before}/>
    <p>"A report comes back to the top whenever it's edited."</p>
  </hgroup>
  if @page.items.is_empty() { <p class="empty">"There are no reports here."</p> }
  <ReportList page={@page} scope={:all}/>
}

type Scope = one_store | one_author | all

// A report's title leaves out what it shares with the rest of its list.
fn title_of(listed: ListedReport, scope: Scope) -> Text {
  match scope {
    :one_store => "By {listed.author}"
    :one_author => listed.store_name
    :all => "{listed.store_name} by {listed.author}"
  }
}

view ReportList(page: ReportPage, scope: Scope) {
  // This gets the focus when a report is removed, so that a screen reader keeps its place.
  <div class="stack" role="group" aria-label="Reports, newest first" tabindex="-1">
    for listed in page.items key listed.report.id {
      <ReportCard listed={listed} title={title_of(listed, scope)}/>
    }
  </div>
  <div class="row">
    if (router.query("before") else "") != "" {
      <a href={router.with_current_query("?before=")}>"Newest reports"</a>
    }
    if page.next is some(next) {
      <a class="end" href={router.with_current_query("?before={next}")}>"Older reports"</a>
    }
  </div>
}
