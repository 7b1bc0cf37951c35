// Where moderators keep the store list.
import calls
import editing { Draft }
import fields
import router
import extra/data_table
import widgets/toasts
import ../../share/catalog { Listing }
import ../../src/stores { StoreEntry }
import ../../src/suggestions
import ./layout { Heading, Layout }
import ./listing_fields { ListingFields }
import ./suggestion_views { WaitingSuggestions }

view ManageScreen() at "/manage" in Layout {
  live entries = await Server.stores.all()
  live waiting = await Server.suggestions.waiting()

  <header>
    <Heading text="Manage the store list"/>
    <a class="button" href="/manage/reports">"Read the latest reports"</a>
    <a class="button" href="/people">"Manage people"</a>
  </header>
  <WaitingSuggestions waiting={@waiting}/>
  <section>
    <h2>"Add a store"</h2>
    <NewStoreForm/>
  </section>
  <section>
    <h2>"All stores"</h2>
    <StoreTable entries={@entries}/>
  </section>
}

view NewStoreForm() {
  var draft = Draft<Listing>.blank()

  <form
    class="card full-width"
    edits={edit @draft}
    key={1}
    on.submit={
      _ = await Server.stores.add(form)
      toasts.show("{@draft.name.text()} is on the list.", kind: :success)
      form.reset()
    }
  >
    <ListingFields listing={edit @draft}/>
    <footer><button class="primary">"Add store"</button></footer>
  </form>
}

data StoreRow { name: Text, website: Text, category: Text, status: Text, entry: StoreEntry }

StoreRow is fields.Fields

fn StoreRow.new(entry: StoreEntry) -> StoreRow {
  Listing { name, website, category } = entry.listing
  status = if entry.is_listed { "On the list" } else { "Off the list" }
  StoreRow { name, website, category: category.label, status, entry }
}

view StoreTable(entries: List<StoreEntry>) {
  live columns = [
    data_table.column("name", "Store", cell_class: "wrapping"),
    data_table.column("website", "Address", cell_class: "wrapping"),
    data_table.column("category", "Sells"),
    data_table.column("status", "Status"),
    data_table.actions_column("Actions", width: 230),
  ]
  live table =
    data_table.table(entries.map(entry => StoreRow(entry)), row => row.entry.id, @columns)

  <data_table.Search table={@table} label="Search the list"/>
  <data_table.Table table={@table} label="All stores" empty="No stores have been added yet.">
    view cell(row, field) {
      match field {
        "name" => <a href="/stores/{row.entry.id}">{row.name}</a>
        "actions" => <StoreActions entry={row.entry}/>
        else => "{@table.cell_text(row, field)}"
      }
    }
  </data_table.Table>
  <data_table.Footer table={@table}/>
}

view StoreActions(entry: StoreEntry) {
  live decision = calls.deciding_on(entry)
  live name = entry.listing.name
  live verb = if entry.is_listed { "Take off" } else { "Put back" }

  <a class="button" href="/manage/stores/{entry.id}" aria-label="Edit {@name}">"Edit"</a>
  <button
    aria-label="{@verb} {@name}"
    on.click={
      is_listed = not entry.is_listed
      await Server.stores.set_listed(@decision.seen, is_listed)
      toasts.show("{@name} is {if is_listed { "back on" } else { "off" }} the list.")
    }
  >
    {@verb}
  </button>
}

view EditStoreScreen(id: Text) at "/manage/stores/{id}" in Layout {
  live entry = await Server.stores.to_edit(id)
  var draft = Draft.of(@entry.listing)

  <hgroup>
    <Heading text="Edit {@entry.listing.name}"/>
    <p>"Its reports stay with it, so add a new store for a different shop."</p>
  </hgroup>
  <form
    class="card full-width"
    edits={edit @draft}
    key={@entry.id}
    on.submit={
      await Server.stores.update(id, form)
      toasts.show("Your changes are saved.", kind: :success)
      router.push("/manage")
    }
  >
    <ListingFields listing={edit @draft}/>
    <footer>
      <button class="primary">"Save changes"</button>
      <button type="button" on.click={router.push("/manage")}>"Cancel"</button>
    </footer>
  </form>
}
