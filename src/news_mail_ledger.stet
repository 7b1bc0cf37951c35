// Keeps track of what each shopper is owed by email, and of what an email has told them, or may
// have if the relay never confirmed it.
import server/backend { Tx }
import server/members { Members }
import server/saved_state { Operator }
import ./access
import ./news { FollowEntry }
import ./saved_follows { Follow, Following }
import ./state { State }

// ## What is owed

pub fn may_email(own: Following, accounts: Members, user_id: Str, now: Moment) -> Bool {
  is_too_soon = own.last_emailed_at is some(last) and now - last < 24h
  own.wants_email and not is_too_soon and accounts.get(user_id)?.disabled == false
}

// What an email would give if it went now. None goes if this is empty.
pub fn owed(
  operator: Operator,
  db: State,
  accounts: Members,
  user_id: Str,
  now: Moment,
) -> List<FollowEntry> {
  spec saved = access.following_to_email(operator, db, user_id)
  spec is_rested = saved.last_emailed_at.map(last => now - last >= 24h) else true
  spec is_allowed = saved.wants_email and accounts.get(user_id)?.disabled == false and is_rested
  claim is_allowed or result.is_empty()
  claim every entry in result {
    saved.follows.get(entry.follow) is some(told)
      and entry.is_true(db, now, told)
      and entry.was is not none
  }

  // It leaves no news out.
  claim if is_allowed {
    every follow, told in saved.follows {
      if told.answer != news.answer_for(db, follow) {
        any entry in result { entry.follow == follow }
      }
    }
  }

  own = access.following_to_email(operator, db, user_id)
  if not may_email(own, accounts, user_id, now) { return [] }
  entries = news.entries(db, now, own) catch _ { panic("a store is never deleted") }
  entries.filter(entry => entry.was is not none)
}

// ## What was sent

// What a refusal has to undo. `follows` leaves out those that an earlier email left in doubt.
pub type Marks { follows: List<Follow>, emailed_before: Moment? }

// Counts the email as the day's one before the relay can take it, so that neither a crash nor a
// silent relay leads to a copy. Returns none if the email is no longer just what's owed.
pub fn mark_unconfirmed(
  operator: Operator,
  edit db: State,
  edit tx: Tx,
  user_id: Text,
  entries: List<FollowEntry>,
) -> Marks? {
  spec before = access.following_to_email(operator, old db, user_id)
  claim if succeeds and result is some(made) {
    made.emailed_before == before.last_emailed_at
      and access.following_to_email(operator, db, user_id).last_emailed_at == (old tx).now
  }

  // So no email is let through within 24 hours of the last that was.
  claim if succeeds and result is not none and not entries.is_empty() {
    before.last_emailed_at.map(last => (old tx).now - last >= 24h) else true
  }

  if owed(operator, db, tx.members, user_id, tx.now) != entries { return none }
  now = tx.now
  var marks = Marks { follows: [], emailed_before: none }
  edit_following(operator, edit db, edit tx, user_id, own => {
    marks.emailed_before = replace(edit own.last_emailed_at, now)
    for entry in entries {
      if own.follows.get(entry.follow)?.unconfirmed is not none { continue }
      own.set_unconfirmed(entry.follow, entry.answer)
      marks.follows.push(entry.follow)
    }
  })

  marks
}

pub fn record_refusal(
  operator: Operator,
  edit db: State,
  edit tx: Tx,
  user_id: Text,
  marks: Marks,
) {
  claim if succeeds {
    access.following_to_email(operator, db, user_id).last_emailed_at == marks.emailed_before
  }

  edit_following(operator, edit db, edit tx, user_id, own => {
    for follow in marks.follows { own.set_unconfirmed(follow, none) }
    own.last_emailed_at = marks.emailed_before
  })
}

pub fn record_acceptance(
  operator: Operator,
  edit db: State,
  edit tx: Tx,
  user_id: Text,
  sent: List<FollowEntry>,
) {
  if sent.is_empty() { return }
  now = tx.now
  edit_following(operator, edit db, edit tx, user_id, own => {
    for entry in sent { own.tell(entry.follow, entry.answer) }
    own.last_emailed_at = now
  })
}

fn edit_following(
  operator: Operator,
  edit db: State,
  edit tx: Tx,
  user_id: Text,
  change: fn(edit Following),
) {
  tx.act_for(operator, user_id)
  var own = access.following_to_email(operator, db, user_id)
  change(edit own)
  own.save(edit db, user_id)
}
