// Works out a shopper's news whenever it's asked for. None is saved, so it can't be out of date,
// and a change to a store costs the same however many follow it.
import extra/text_order
import server/backend { User }
import ../share/store_answer { StoreAnswer }
import ./access
import ./guide { Forecast }
import ./latest
import ./saved_follows { Follow, Following, Told }
import ./state { State }

pub fn answer_for(db: State, follow: Follow) -> StoreAnswer {
  Follow { store_id, software } = follow
  is_listed = db.stores.get(store_id)?.is_listed == true
  store_answer.of(is_listed, latest.verdicts(db, store_id, software))
}

pub fn count(db: State, own: Following) -> Int {
  own.follows.count((follow, told) => told.news(answer_for(db, follow)) is not none)
}

// Whether the author has been told the answer for `shown`, if it differs between the two states,
// and their other follows are as they were.
pub spec fn is_author_told_only(db: State, before: State, author: User, shown: Follow) -> Bool {
  (own, earlier) = (access.own_following(db, author), access.own_following(before, author))
  own.differs_only_at(earlier, shown)
    and own.follows.get(shown) == earlier.follows.get(shown).map(told => {
      answer = answer_for(db, shown)
      if answer != answer_for(before, shown) { Told { answer } } else { told }
    })
}

// Call this when a shopper has filed or edited a report, with the page that the form goes to. If
// the report left that page's answer alone, any news of it is still news.
pub fn tell_author(edit db: State, before: State, author: User, shown: Follow) {
  claim if identical((old db).following, before.following) {
    is_author_told_only(db, before, author, shown)
  }

  var own = access.own_following(db, author)
  answer = answer_for(db, shown)
  if not own.follows.has(shown) or answer == answer_for(before, shown) { return }
  own.tell(shown, answer)
  own.save(edit db, author.id)
  prove answer_for(db, shown) == answer
}

pub data FollowEntry {
  follow: Follow,
  store_name: Text,
  forecast: Forecast,
  answer: StoreAnswer,
  was: StoreAnswer?,  // only if it has news
}

// Whether it has the forecast that the store's page has now, the answer that goes with that, and
// news just if that isn't what the shopper was told.
pub spec fn FollowEntry.is_true(self, db: State, now: Moment, told: Told) -> Bool {
  saved = db.stores.row(@follow.store_id) else return false
  @store_name == saved.listing.name
    and @forecast.is_for(db, now, @follow.store_id, @follow.software)
    and @answer == store_answer.of(saved.is_listed, @forecast.verdicts)
    and @answer == answer_for(db, @follow)
    and @was == told.news(@answer)
}

// Whether these are true, and there's one for each follow.
pub spec fn are_entries_of(listed: [FollowEntry], db: State, now: Moment, own: Following) -> Bool {
  listed.size == own.follows.size
    and every entry in listed {
      own.follows.get(entry.follow) is some(told) and entry.is_true(db, now, told)
    }
    and every follow, _ in own.follows {
      any entry in listed { entry.follow == follow }
    }
}

fn FollowEntry.new(db: State, now: Moment, follow: Follow, told: Told) -> FollowEntry {
  claim if succeeds { result.follow == follow and result.is_true(db, now, told) }

  answer = answer_for(db, follow)
  FollowEntry {
    follow,
    store_name: access.store(db, follow.store_id).listing.name,
    forecast: Forecast(db, now, follow.store_id, follow.software),
    answer,
    was: told.news(answer),
  }
}

// Those with news come first.
pub fn entries(db: State, now: Moment, own: Following) -> List<FollowEntry> {
  claim if succeeds { are_entries_of(result, db, now, own) }

  unsorted = own.follows.keys().map(follow => {
    FollowEntry(db, now, follow, own.follows.get(follow) else panic("it's one of the keys"))
  })

  prove are_entries_of(unsorted, db, now, own)
  unsorted.sorted_by(
    it => (
      it.was is none,
      text_order.sort_key(it.store_name),
      text_order.sort_key(it.follow.software.label),
    )
  )
}
