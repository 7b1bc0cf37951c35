// Proves that what a reader is sent doesn't depend on what's private to someone else. Nothing calls
// this code. privacy.tests tests the same of every route, including the lists of one's own rows.
import server/backend { Now, User }
import ../share/software { Software }
import ./account
import ./follows
import ./guide
import ./history
import ./reports
import ./state { State }
import ./stores

pub type Kept = ProofOnly<Bool>

// A refusal could give a secret away too, so it's compared like a reply.
type Outcome<T, E> = replied(T) | refused(E)

fn outcome<T, E>(ask: fn() -> T fails E) -> Outcome<T, E> {
  :replied(ask() catch refusal { return :refused(refusal) })
}

// Whether `ask` gets the same answer once the secrets have been replaced by those in `other`, which
// may be anything. They are all suggestions, answers and notices, and everyone else's screen
// reader and follows.
fn is_unmoved<T: Owned, E>(
  edit db: State,
  other: State,
  user: User?,
  ask: fn(State) -> T fails E,
) -> Kept {
  before = outcome(() => ask(db))

  var profiles = copy other.profiles, following = copy other.following
  if user is some(reader) {
    profiles.remove(reader.id)
    if db.profiles.get(reader.id) is some(own) { profiles.put(reader.id, own) }
    following.remove(reader.id)
    if db.following.get(reader.id) is some(own) { following.put(reader.id, own) }
  }

  db.profiles = profiles
  db.following = following
  db.suggestions = copy other.suggestions
  db.replies = copy other.replies
  db.takedowns = copy other.takedowns

  after = outcome(() => ask(db))
  proof_only(identical(before, after))
}

// ## The queries
// One proof of them all is too slow, so add one of these for each new query.

pub fn store_list(edit db: State, other: State, user: User?, now: Now, using: Software?) -> Kept
    fails nothing {
  claim result

  is_unmoved(edit db, other, user, it => guide.overview(user, it, now, using))
}

pub fn store_page(
  edit db: State,
  other: State,
  user: User?,
  now: Now,
  id: Text,
  using: Software?,
) -> Kept fails nothing {
  claim result

  is_unmoved(edit db, other, user, it => guide.store(user, it, now, id, using))
}

pub fn store_entry(edit db: State, other: State, id: Text) -> Kept fails nothing {
  claim result

  is_unmoved(edit db, other, none, it => stores.one(it, id))
}

pub fn store_reports(edit db: State, other: State, user: User?, id: Text, before: Text?) -> Kept
    fails nothing {
  claim result

  is_unmoved(edit db, other, user, it => history.of_store(user, it, id, before))
}

pub fn own_reports(edit db: State, other: State, user: User, before: Text?) -> Kept fails nothing {
  claim result

  is_unmoved(edit db, other, user, it => history.mine(user, it, before))
}

pub fn own_report(edit db: State, other: State, user: User, id: Text) -> Kept fails nothing {
  claim result

  is_unmoved(edit db, other, user, it => reports.own(user, it, id))
}

pub fn report_form(edit db: State, other: State, user: User, id: Text) -> Kept fails nothing {
  claim result

  is_unmoved(edit db, other, user, it => reports.start(user, it, id))
}

pub fn own_account(edit db: State, other: State, user: User?) -> Kept fails nothing {
  claim result

  is_unmoved(edit db, other, user, it => account.me(user, it))
}

pub fn own_follows(edit db: State, other: State, user: User, now: Now) -> Kept fails nothing {
  claim result

  is_unmoved(edit db, other, user, it => follows.mine(user, it, now))
}

pub fn own_follows_on_store(edit db: State, other: State, user: User?, id: Text) -> Kept
    fails nothing {
  claim result

  is_unmoved(edit db, other, user, it => follows.on_store(user, it, id))
}

pub fn own_news_count(edit db: State, other: State, user: User?) -> Kept fails nothing {
  claim result

  is_unmoved(edit db, other, user, it => follows.news_count(user, it))
}

pub fn own_email_choice(edit db: State, other: State, user: User) -> Kept fails nothing {
  claim result

  is_unmoved(edit db, other, user, it => follows.wants_email(user, it))
}
