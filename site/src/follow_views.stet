// Following a store.
import widgets/toasts
import ../../share/store_answer
import ../../src/follows
import ../../src/guide { Forecast }
import ../../src/stores { StoreEntry }

// One button does both, so that it keeps the focus.
pub view FollowButton(entry: StoreEntry, shown: Forecast, is_followed: Bool) {
  live which = "{entry.listing.name} with {shown.software.label}"

  fn switch() {
    if is_followed {
      await Server.follows.stop(entry.id, shown.software)
      toasts.show("You no longer follow {@which}.")
    } else {
      answer = store_answer.of(entry.is_listed, shown.verdicts)
      await Server.follows.begin(entry.id, shown.software, answer)
      toasts.show("You now follow {@which}. Any news will be under Following.", kind: :success)
    }
  }

  if not (entry.is_listed or is_followed) { return }

  <div>
    <button class="wrapping" on.click={await switch()}>
      "{if is_followed { "Stop following" } else { "Follow" }} {@which}"
    </button>
  </div>
}

// This goes just below a screen's heading, which is where a screen reader starts.
pub view NewsLink(count: Int) {
  if count == 0 { return }

  <p class="alert primary">
    <a href="/following">"{count.with_noun("follow has", "follows have")} news"</a>
  </p>
}
