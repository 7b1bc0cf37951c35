// Suggesting a store, and answering a suggestion.
import editing { Draft }
import widgets/toasts
import ../../share/catalog { Listing }
import ../../src/suggestions { OwnSuggestion, Waiting }
import ./layout { Field, Heading, Layout }
import ./listing_fields { ListingFields }

view SuggestScreen() at "/suggest" in Layout {
  live mine = await Server.suggestions.mine()
  var draft = Draft<Listing>.blank()

  <hgroup>
    <Heading text="Suggest a store"/>
    <p class="lead">
      "A moderator will answer here. Once it's on the list, anyone can report on it."
    </p>
  </hgroup>
  <form
    class="card full-width"
    edits={edit @draft}
    key={1}
    on.submit={
      await Server.suggestions.suggest(form)
      toasts.show("Thank you. Your suggestion is sent.", kind: :success)
      form.reset()
    }
  >
    <ListingFields listing={edit @draft}/>
    <footer><button class="primary">"Send suggestion"</button></footer>
  </form>
  if not @mine.is_empty() {
    <section>
      <h2>"Your suggestions"</h2>
      <ul class="list">
        for suggestion in @mine { <SuggestionStatus suggestion={suggestion}/> }
      </ul>
    </section>
  }
}

view SuggestionStatus(suggestion: OwnSuggestion) {
  name = suggestion.store_name

  <li>
    match suggestion.outcome {
      none => <p>"{name} is waiting for a moderator."</p>
      some(:added(id)) => <p><a href="/stores/{id}">{name}</a>" was added."</p>
      some(:declined(reason)) => <p>"{name} wasn't added. The moderator said: {reason}"</p>
    }
  </li>
}

pub view WaitingSuggestions(waiting: List<Waiting>) {
  <section class="stack" aria-labelledby="waiting" tabindex="-1">
    <h2 id="waiting">"Suggestions: {waiting.size} waiting"</h2>
    if waiting.is_empty() { <p>"The stores that shoppers suggest will appear here."</p> }
    for suggestion in waiting { <WaitingCard suggestion={suggestion}/> }
  </section>
}

view WaitingCard(suggestion: Waiting) {
  live name = suggestion.listing.name

  // Two shoppers may suggest one name, and only one of their websites be the real store's.
  live which = "{@name} at {suggestion.listing.website}, from {suggestion.shopper} ({suggestion.shopper_email})"

  fn accept() {
    message = "{@name} is on the list."
    await Server.suggestions.accept(suggestion.id)
    toasts.show(message, kind: :success)
  }

  <div class="card columns">
    <div class="stack">
      <h3>{@name}</h3>
      <p>
        "{suggestion.listing.category.label}, at {suggestion.listing.website}. Suggested by {suggestion.shopper}."
      </p>
      <p class="email">"Shopper's email: {suggestion.shopper_email}"</p>
      <div><button aria-label="Add {@which}" on.click={await accept()}>"Add"</button></div>
    </div>
    <form on.submit={await Server.suggestions.decline(suggestion.id, form)}>
      <Field label="Reason to decline {@name}" name="reason" required autocomplete="off"/>
      <div><button aria-label="Decline {@which}">"Decline"</button></div>
    </form>
  </div>
}
