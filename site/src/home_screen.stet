// The first screen, which lists the stores.
import ../../src/stores
import ./layout { Heading, Layout }

view HomeScreen() at "/" in Layout {
  live entries = await Server.stores.list()

  <Heading text="Stores"/>
  if @entries.is_empty() { <p class="empty">"No stores are on the list yet."</p> }
  <ul class="list">
    for entry in @entries { <li>{entry.listing.name}</li> }
  </ul>
}
