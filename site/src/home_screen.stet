// The first screen, which sorts the stores by whether the reader can finish alone.
import ../../share/journey { Outlook }
import ../../share/software { Software }
import ../../share/store_search { Search }
import ../../src/account
import ../../src/follows
import ../../src/guide { RatedStore }
import ./follow_views { NewsLink }
import ./forecast { ForecastText, Track }
import ./layout { Field, Heading, Layout }
import ./links
import ./software_choice { SoftwareLinks }
import ./welcome { Welcome }

view HomeScreen(using: Software? = none, edit search: Text = "") at "/" in Layout {
  live overview = await Server.guide.overview(using)
  live me = await Server.account.me()
  live news_count = await Server.follows.news_count()
  live wanted = Search(@search)
  live found = @overview.stores.filter(rated => @wanted.finds(rated.entry.listing))

  if @overview.software is none {
    <Welcome is_signed_in={@me is not none} news_count={@news_count}/>
  }

  software = @overview.software else return

  <hgroup>
    <Heading text="Where you can shop with {software.label}" key={software}/>
    <p class="lead">{tally(@overview.stores)}</p>
  </hgroup>
  <NewsLink count={@news_count}/>
  <details>
    <summary>"Check another screen reader"</summary>
    <SoftwareLinks/>
  </details>
  if @overview.stores.is_empty() { return }
  <div class="finder" role="search">
    <Field label="Find a store by name or by what it sells" type="search" value={edit @search}/>
    <p role="status">
      if not @search.is_blank() { "{@found.size.with_noun("store matches", "stores match")}." }
    </p>
  </div>
  for outlook in Outlook.all {
    <StoreGroup outlook={outlook} stores={with_outlook(@found, outlook)} using={using}/>
  }
}

fn with_outlook(stores: [RatedStore], outlook: Outlook) -> List<RatedStore> {
  stores.filter(rated => rated.forecast is some(it) and journey.outlook(it.verdicts) == outlook)
}

fn tally(stores: [RatedStore]) -> Text {
  if stores.is_empty() { return "No stores are on the list yet." }
  passable = with_outlook(stores, :passable).size
  if passable == 0 {
    return "No store is known to work from search to payment yet."
  }

  "You can probably finish alone at {passable} of {stores.size.with_noun("store", "stores")}."
}

table group_title(outlook: Outlook) -> Str {
  :passable => "You can probably finish alone"
  :unknown  => "Too early to say"
  :blocked  => "You'll meet a barrier"
}

view StoreGroup(outlook: Outlook, stores: List<RatedStore>, using: Software?) {
  if stores.is_empty() { return }

  <section class="outlook-{outlook.name}">
    <h2>"{group_title(outlook)}: {stores.size.with_noun("store", "stores")}"</h2>
    <div class="stack">
      for rated in stores key rated.entry.id { <StoreCard rated={rated} using={using}/> }
    </div>
  </section>
}

view StoreCard(rated: RatedStore, using: Software?) {
  listing = rated.entry.listing
  expected = rated.forecast else return

  <div class="card store-card">
    <div>
      <h3><a href={links.store(rated.entry.id, using)}>{listing.name}</a></h3>
      <ForecastText forecast={expected} way_round={rated.way_round}/>
      <p class="muted">"{listing.category.label}, at {listing.website}"</p>
    </div>
    <Track verdicts={expected.verdicts}/>
  </div>
}
