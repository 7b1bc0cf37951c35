// Emails shoppers their news. A round goes through everyone in the background, and queues an email
// for each who is owed one. No change to a store or a report has any part in that.
import error
import smtp
import server/backend { Tx }
import server/jobs
import server/mail
import server/members { Members }
import server/rules
import server/saved_state { Operator }
import server/store
import ../share/sentences
import ./access
import ./advice
import ./mail_settings { Mailer }
import ./news { FollowEntry }
import ./saved_follows { Follow, Following }
import ./state { State, database }

pub fn add_jobs(edit router: backend.Router) {
  router.background(() => jobs.every(database, "look for news", 10m, begin_round))
  database.background(edit router, operator => run_rounds(operator))
  database.background(edit router, operator => send_emails(operator))
}

// ## Who is owed an email

fn may_email(own: Following, accounts: Members, user_id: Str, now: Moment) -> Bool {
  is_too_soon = own.last_emailed_at is some(last) and now - last < 24h
  own.wants_email and not is_too_soon and accounts.get(user_id)?.disabled == false
}

// What an email would give if it went now. None goes if this is empty.
fn owed(
  operator: Operator,
  db: State,
  accounts: Members,
  user_id: Str,
  now: Moment,
) -> List<FollowEntry> {
  spec saved = access.following_to_email(operator, db, user_id)
  spec is_rested = saved.last_emailed_at.map(last => now - last >= 24h) else true
  spec is_allowed = saved.wants_email and accounts.get(user_id)?.disabled == false and is_rested
  claim is_allowed or result.is_empty()
  claim every entry in result {
    saved.follows.get(entry.follow) is some(told)
      and entry.is_true(db, now, told)
      and entry.was is not none
  }

  // It leaves no news out.
  claim if is_allowed {
    every follow, told in saved.follows {
      if told.answer != news.answer_for(db, follow) {
        any entry in result { entry.follow == follow }
      }
    }
  }

  own = access.following_to_email(operator, db, user_id)
  if not may_email(own, accounts, user_id, now) { return [] }
  entries = news.entries(db, now, own) catch _ { panic("a store is never deleted") }
  entries.filter(entry => entry.was is not none)
}

// A job looks at one batch of shoppers, and holds the id that they come after.
data Rounds {}
Rounds is jobs.Queue { name = "news-rounds" }

const batch_size = 100

data Batch { owed_ids: List<Text>, last_id: Text? }

fn begin_round(edit _db: State, edit tx: Tx) {
  if Rounds {}.count_for(tx, "") == 0 { Rounds {}.add(edit tx, "", "") }
}

fn run_rounds(operator: Operator) {
  Rounds {}.run(database, :exact, job => look_at_batch(operator, job.value), queue_emails)
}

fn look_at_batch(operator: Operator, after_id: Text) -> Batch {
  (accounts, now) = (database.members(), Clock.now())
  store.read_state(database.state(), db => {
    ids = db.following.all().after(after_id).limit(batch_size).keys()
    owed_ids = ids.filter(id => {
      own = access.following_to_email(operator, db, id)
      may_email(own, accounts, id, now) and news.count(db, own) > 0
    })

    Batch { owed_ids, last_id: ids.get(batch_size - 1) }
  })
}

fn queue_emails(edit _db: State, edit tx: Tx, _after_id: Text, batch: Batch) {
  for id in batch.owed_ids {
    if Emails {}.count_for(tx, id) == 0 { Emails {}.add(edit tx, id, id) }
  }

  if batch.last_id is some(last_id) { Rounds {}.add(edit tx, "", last_id) }
}

// ## Sending

// A job holds only a shopper's id, so each try gives the news as it then stands.
data Emails {}
Emails is jobs.Queue { name = "news-emails" }

// `account_mail.send_links` logs what's wrong with the settings.
fn send_emails(operator: Operator) {
  (mailer, site_url) = mail_settings.load() catch _ { return }
  Emails {}.run(
    database,
    :one_peer,
    job => send(operator, mailer, site_url, job.value),
    (db, tx, user_id, sent) => record_acceptance(operator, edit db, edit tx, user_id, sent),
    jobs.Options { give_up: :not_ever },
  )
}

// Returns the news that the relay accepted.
fn send(operator: Operator, mailer: Mailer, site_url: Href, user_id: Text) -> List<FollowEntry> {
  claim never uses advice.testimony  // An email can't be taken down, so it quotes no workaround.

  entries = owed(operator, database.state(), database.members(), user_id, Clock.now())
  if entries.is_empty() { return [] }

  address = smtp.Address.parse_international(database.members().get(user_id)?.name else "")
    else fail error.other("a follower's email address isn't valid")
  message = mailer.message_to(address, "News of what you follow", text_of(site_url, entries))

  // A relay can be slow, so this looks again just before the email is complete.
  var marks: Marks? = none
  verdict = mail.try_send_smtp_if(mailer.relay, "", message, () => {
    marks = database.change(
      rules.no_caller(),
      (db, tx) => mark_unconfirmed(operator, edit db, edit tx, user_id, entries),
    )

    marks is not none
  })

  if marks is some(made) and verdict is not :done(_) | :outcome_unknown(_) {
    database.change(
      rules.no_caller(),
      (db, tx) => record_refusal(operator, edit db, edit tx, user_id, made),
    )
  }

  jobs.require_sent(verdict)
  entries
}

// What a refusal has to undo. `follows` leaves out those that an earlier email left in doubt.
data Marks { follows: List<Follow>, emailed_before: Moment? }

// Counts the email as the day's one before the relay can take it, so that neither a crash nor a
// silent relay leads to a copy. Returns none if the email is no longer just what's owed.
fn mark_unconfirmed(
  operator: Operator,
  edit db: State,
  edit tx: Tx,
  user_id: Text,
  entries: List<FollowEntry>,
) -> Marks? {
  spec before = access.following_to_email(operator, old db, user_id)
  claim if succeeds and result is some(made) {
    made.emailed_before == before.last_emailed_at
      and access.following_to_email(operator, db, user_id).last_emailed_at == (old tx).now
  }

  // So no email is let through within 24 hours of the last that was.
  claim if succeeds and result is not none and not entries.is_empty() {
    before.last_emailed_at.map(last => (old tx).now - last >= 24h) else true
  }

  if owed(operator, db, tx.members, user_id, tx.now) != entries { return none }
  now = tx.now
  var marks = Marks { follows: [], emailed_before: none }
  edit_following(operator, edit db, edit tx, user_id, own => {
    marks.emailed_before = replace(edit own.last_emailed_at, now)
    for entry in entries {
      if own.follows.get(entry.follow)?.unconfirmed is not none { continue }
      own.set_unconfirmed(entry.follow, entry.answer)
      marks.follows.push(entry.follow)
    }
  })

  marks
}

fn record_refusal(operator: Operator, edit db: State, edit tx: Tx, user_id: Text, marks: Marks) {
  claim if succeeds {
    access.following_to_email(operator, db, user_id).last_emailed_at == marks.emailed_before
  }

  edit_following(operator, edit db, edit tx, user_id, own => {
    for follow in marks.follows { own.set_unconfirmed(follow, none) }
    own.last_emailed_at = marks.emailed_before
  })
}

fn record_acceptance(
  operator: Operator,
  edit db: State,
  edit tx: Tx,
  user_id: Text,
  sent: List<FollowEntry>,
) {
  if sent.is_empty() { return }
  now = tx.now
  edit_following(operator, edit db, edit tx, user_id, own => {
    for entry in sent { own.tell(entry.follow, entry.answer) }
    own.last_emailed_at = now
  })
}

fn edit_following(
  operator: Operator,
  edit db: State,
  edit tx: Tx,
  user_id: Text,
  change: fn(edit Following),
) {
  tx.act_for(operator, user_id)
  var own = access.following_to_email(operator, db, user_id)
  change(edit own)
  own.save(edit db, user_id)
}

// ## The words

fn text_of(site_url: Href, entries: [FollowEntry]) -> Text {
  following: Href = "{site_url}/following"
  paragraphs = entries.map(entry => paragraph_on(site_url, entry))
  "{paragraphs.join("\n\n")}\n\nTo turn these emails off, go to Following:\n{following}\n"
}

fn paragraph_on(site_url: Href, entry: FollowEntry) -> Text {
  (software, forecast) = (entry.follow.software, entry.forecast)
  var lines: List<Text> = ["{entry.store_name} with {software.label}"]
  if entry.answer is :off_list {
    lines.push(sentences.off_list)
  } else {
    lines.push(sentences.headline(software.label, forecast.verdicts))
    if forecast.is_dated { lines.push(sentences.dated) }
  }

  if entry.was is some(was) { lines.push(sentences.earlier_answer(was)) }
  page: Href = "{site_url}/stores/{entry.follow.store_id}?using={software.name}"
  lines.push("{page}")
  lines.join("\n")
}
