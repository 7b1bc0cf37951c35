// Works out a shopper's news whenever it's asked for. None is saved, so it can't be out of date,
// and a change to a store costs the same however many follow it.
import extra/text_order
import server/backend { User }
import server/private_rows { Private }
import ../share/store_answer { StoreAnswer }
import ./access
import ./following { Follow, Following, Told }
import ./guide { Forecast }
import ./latest
import ./state { State }

pub fn answer_for(db: State, follow: Follow) -> StoreAnswer {
  Follow { store_id, software } = follow
  is_listed = db.stores.get(store_id)?.is_listed == true
  store_answer.of(is_listed, latest.verdicts(db, store_id, software))
}

pub fn count(db: State, own: Following) -> Int {
  own.follows.count((follow, told) => told.news(answer_for(db, follow)) is not none)
}

// Call this when a shopper has filed, edited or deleted a report. They know what that changed, but
// news that it left alone is still news.
pub fn tell_author(edit db: State, before: State, author: User, store_id: Str) {
  var own = access.own_following(db, author)
  changed = own.follows.keys().filter(follow => {
    follow.store_id == store_id and answer_for(db, follow) != answer_for(before, follow)
  })

  if changed.is_empty() { return }
  for follow in changed { own.tell(follow, answer_for(db, follow)) }
  db.following.put(author.id, Private(author.id, own))
}

pub data FollowEntry {
  follow: Follow,
  store_name: Text,
  forecast: Forecast,
  answer: StoreAnswer,
  was: StoreAnswer?,  // only if it has news
}

fn FollowEntry.new(db: State, now: Moment, follow: Follow, told: Told) -> FollowEntry {
  answer = answer_for(db, follow)
  FollowEntry {
    follow,
    store_name: access.store(db, follow.store_id).listing.name,
    forecast: Forecast(db, now, follow.store_id, follow.software),
    answer,
    was: told.news(answer),
  }
}

// Those with news come first.
pub fn entries(db: State, now: Moment, own: Following) -> List<FollowEntry> {
  own.follows
    .map((follow, told) => FollowEntry(db, now, follow, told))
    .sorted_by(
      it => (
        it.was is none,
        text_order.sort_key(it.store_name),
        text_order.sort_key(it.follow.software.label),
      )
    )
}
