// The row that's saved for each shopper: what they follow, and what they were last told of each.
// access.stet opens it, and only `Following.save` writes it back.
import calls
import server/backend { User }
import server/private_rows { Private }
import ../share/software { Software }
import ../share/store_answer { StoreAnswer }
import ./access
import ./state { State }

pub const max_follows = 100

pub data Follow { store_id: Text, software: Software }

// `unconfirmed` is another answer, which an email may have given since. It's saved just before the
// relay gets the end of that email. Otherwise a crash could leave the shopper believing the email,
// and a change back to `answer` would be no news.
pub data Told { answer: StoreAnswer, unconfirmed: StoreAnswer? = none }

// What the answer was, if today's is news.
pub fn Told.news(self, today: StoreAnswer) -> StoreAnswer? {
  claim if @answer != today { result == @answer }
  claim if @unconfirmed is none { (result is none) == (@answer == today) }

  // Whichever of the two the shopper heard last, they aren't left believing it once it's untrue.
  claim if @unconfirmed is some(heard) and heard != today { result is not none }

  if @answer != today { @answer } else { @unconfirmed }
}

pub data Following {
  follows: Map<Follow, Told> = Map(),
  wants_email: Bool = false,
  last_emailed_at: Moment? = none,  // An email that may have gone counts.
}

// This files the row under its owner, as `State.invariants` requires.
pub fn Following.save(take self, edit db: State, user_id: Str) {
  // Its owner then reads back just this, which the proof of `news.tell_author` needs to be told.
  claim every user: User {
    if user.id == user_id { identical(access.own_following(db, user), old self) }
  }

  db.following.put(user_id, Private(user_id, self))
}

// Whether every follow but this one is as it was.
pub spec fn Following.differs_only_at(self, before: Following, follow: Follow) -> Bool {
  every other: Follow {
    other == follow or @follows.get(other) == before.follows.get(other)
  }
}

// Following twice changes nothing, so an old tab can't hide news.
pub fn Following.begin(edit self, follow: Follow, shown: StoreAnswer) {
  if @follows.has(follow) { return }
  if @follows.size >= max_follows {
    fail calls.invalid("You can only have {max_follows} follows. Stop one under Following first.")
  }

  @follows[follow] = Told { answer: shown }
}

// This doesn't bring back a follow that has been stopped.
pub fn Following.tell(edit self, follow: Follow, answer: StoreAnswer) {
  if @follows.has(follow) { @follows[follow] = Told { answer } }
}

pub fn Following.set_unconfirmed(edit self, follow: Follow, answer: StoreAnswer?) {
  if edit @follows.get(follow) is some(told) { told.unconfirmed = answer }
}
