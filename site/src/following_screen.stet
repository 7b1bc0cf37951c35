// A shopper's follows, with their news first.
import widgets/toasts
import ../../share/sentences
import ../../src/advice { WayRound }
import ../../src/follows
import ../../src/news { FollowEntry }
import ./forecast { ForecastText }
import ./layout { Heading, Layout }
import ./links

view FollowingScreen() at "/following" in Layout {
  live followed = await Server.follows.mine()
  live wants_email = await Server.follows.wants_email()

  <Heading text="Following"/>
  <EmailSwitch is_on={@wants_email}/>

  // This gets the focus when a button goes, so that a screen reader goes on from the next news.
  <div class="stack" role="group" aria-label="Your follows, with news first" tabindex="-1">
    if @followed.is_empty() {
      <p class="empty">
        "You don't follow any stores. " <a href="/">"Find one, and follow it from its page."</a>
      </p>
    }
    for shown in @followed key (shown.entry.follow.store_id, shown.entry.follow.software) {
      <FollowCard entry={shown.entry} way_round={shown.way_round}/>
    }
  </div>
}

// This comes before the follows, since an email's last link leads here.
view EmailSwitch(is_on: Bool) {
  <div class="row">
    <p role="status">
      if is_on {
        "Email is on. You get your news by email, at most once in 24 hours."
      } else {
        "Email is off. Turn it on to get your news by email, at most once in 24 hours."
      }
    </p>
    <button on.click={await Server.follows.set_email(not is_on)}>
      "Turn news by email {if is_on { "off" } else { "on" }}"
    </button>
  </div>
}

view FollowCard(entry: FollowEntry, way_round: WayRound?) {
  live store_id = entry.follow.store_id
  live software = entry.follow.software
  live which = "{entry.store_name} with {@software.label}"

  fn stop() {
    await Server.follows.stop(@store_id, @software)
    toasts.show("You no longer follow {@which}.")
  }

  <div class="card follow" class.news={entry.was is not none}>
    <h2>
      if entry.was is not none { "News: " }
      <a href={links.store(@store_id, @software)}>{@which}</a>
    </h2>
    if entry.answer is :off_list {
      <p><strong>{sentences.off_list}</strong></p>
    } else {
      <ForecastText forecast={entry.forecast} way_round={way_round}/>
    }
    if entry.was is some(was) { <p>{sentences.earlier_answer(was)}</p> }
    <div class="row">
      if entry.was is not none {
        // A newer answer gets a new button, so that a second press can't dismiss it unheard.
        <button
          class="primary"
          aria-label="Got it: {@which}"
          key={entry.answer}
          on.click={await Server.follows.got_it(@store_id, @software, entry.answer)}
        >
          "Got it"
        </button>
      }
      <button aria-label="Stop following {@which}" on.click={await stop()}>"Stop following"</button>
    </div>
  </div>
}
