// The page's calls for following a store, reading its news, and stopping again.
import calls
import json { Json }
import server/backend { After, Now, User }
import ../share/software { Software }
import ../share/store_answer { StoreAnswer }
import ./access
import ./advice { WayRound }
import ./mail_settings
import ./news { FollowEntry }
import ./saved_follows { Follow, Following, Told }
import ./state { State }

// The screen readers that the reader follows this store with. Returns none to a visitor.
export query on_store(user: User?, db: State, store_id: Text) -> List<Software>? by anyone {
  own = access.own_following(db, try user)
  Software.all.filter(software => own.follows.has(Follow { store_id, software }))
}

// The way round is kept out of the entry, since an email is made from that and can't be taken
// down.
pub data ShownFollow { entry: FollowEntry, way_round: WayRound? }
ShownFollow is Json { way_round as "workaround" }

export query mine(user: User, db: State, now: Now) -> List<ShownFollow> {
  claim if succeeds {
    news.are_entries_of(result.map(it => it.entry), db, now, access.own_following(db, user))
  }

  claim if succeeds {
    every shown in result {
      follow = shown.entry.follow
      if shown.entry.answer is :barrier(_) {
        advice.is_for_first_barrier(shown.way_round, db, user, follow.store_id, follow.software)
      } else {
        shown.way_round is none
      }
    }
  }

  news.entries(db, now, access.own_following(db, user))
    .map(entry => ShownFollow { entry, way_round: way_round_for(db, user, entry) })
}

fn way_round_for(db: State, user: User, entry: FollowEntry) -> WayRound? {
  if entry.answer is :off_list { return none }
  advice.for_first_barrier(db, user, entry.follow.store_id, entry.follow.software)
}

// How many of the reader's follows have news.
export query news_count(user: User?, db: State) -> Int by anyone {
  reader = user else return 0
  news.count(db, access.own_following(db, reader))
}

// `shown` is the answer on the shopper's screen. If that's out of date, they have news at once.
export mutation begin(
  user: User,
  edit db: State,
  store_id: Text,
  software: Software,
  shown: StoreAnswer,
) {
  spec asked = Follow { store_id, software }
  spec before = access.own_following(old db, user)
  spec is_listed = (old db).stores.row(store_id)?.is_listed == true
  claim if not before.follows.has(asked) { succeeds == (is_listed and before.follows.size < 100) }
  claim if succeeds {
    access.own_following(db, user).follows.get(asked)
      == (before.follows.get(asked) else Told { answer: shown })
  }

  claim if succeeds {
    access.own_following(db, user).differs_only_at(before, asked)
  }

  (follow, saved) = (Follow { store_id, software }, access.store(db, store_id))
  var own = access.own_following(db, user)
  if not saved.is_listed and not own.follows.has(follow) {
    fail calls.forbidden(
      "{saved.listing.name} has been taken off the list, so you can't follow it."
    )
  }

  own.begin(follow, shown)
  own.save(edit db, user.id)
}

// This takes no `Seen`. If there's a newer answer than the one that was shown, that's news.
export mutation got_it(
  user: User,
  edit db: State,
  store_id: Text,
  software: Software,
  shown: StoreAnswer,
) {
  spec asked = Follow { store_id, software }
  spec before = access.own_following(old db, user)
  claim access.own_following(db, user).follows.get(asked)
    == before.follows.get(asked).map(_ => Told { answer: shown })
  claim access.own_following(db, user).differs_only_at(before, asked)

  var own = access.own_following(db, user)
  own.tell(Follow { store_id, software }, shown)
  own.save(edit db, user.id)
}

export mutation stop(user: User, edit db: State, store_id: Text, software: Software) {
  spec asked = Follow { store_id, software }
  claim not access.own_following(db, user).follows.has(asked)
  claim access.own_following(db, user).differs_only_at(access.own_following(old db, user), asked)

  var own = access.own_following(db, user)
  _ = own.follows.swap_remove(Follow { store_id, software })
  own.save(edit db, user.id)
}

export query wants_email(user: User, db: State) -> Bool {
  access.own_following(db, user).wants_email
}

// Checking the mail settings needs a port, which a transaction can't use.
export mutation set_email(_: User, is_on: Bool) -> After<EmailChoice, ()> {
  if is_on { mail_settings.check_can_send() }
  After(EmailChoice { is_on })
}

data EmailChoice { is_on: Bool }

EmailChoice is backend.Change {
  fn save(self, user: User, edit db: State, edit _tx: backend.Tx) {
    own = Following { ..access.own_following(db, user), wants_email: @is_on }
    own.save(edit db, user.id)
  }
}
