// Sends the emails of news that news_mail_rounds.stet queues.
import error
import smtp
import server/backend { Tx }
import server/jobs
import server/mail
import server/rules
import server/saved_state { Operator }
import ./advice
import ./mail_settings { Mailer }
import ./news { FollowEntry }
import ./news_mail_ledger { Marks, mark_unconfirmed, owed, record_acceptance, record_refusal }
import ./news_mail_words
import ./state { database }

// A job holds only a shopper's id, so each try gives the news as it then stands.
data Emails {}
Emails is jobs.Queue { name = "news-emails" }

pub fn queue_for(edit tx: Tx, user_id: Str) {
  if Emails {}.count_for(tx, user_id) == 0 { Emails {}.add(edit tx, user_id, user_id) }
}

pub fn add_jobs(edit router: backend.Router) {
  database.background(edit router, operator => send_emails(operator))
}

// `account_mail.send_links` logs what's wrong with the settings.
fn send_emails(operator: Operator) {
  (mailer, site_url) = mail_settings.load() catch _ { return }
  Emails {}.run(
    database,
    :one_peer,
    job => send(operator, mailer, site_url, job.value),
    (db, tx, user_id, sent) => record_acceptance(operator, edit db, edit tx, user_id, sent),
    jobs.Options { give_up: :not_ever },
  )
}

// Returns the news that the relay accepted.
fn send(operator: Operator, mailer: Mailer, site_url: Href, user_id: Text) -> List<FollowEntry> {
  claim never uses advice.testimony  // An email can't be taken down, so it quotes no workaround.

  entries = owed(operator, database.state(), database.members(), user_id, Clock.now())
  if entries.is_empty() { return [] }

  address = smtp.Address.parse_international(database.members().get(user_id)?.name else "")
    else fail error.other("a follower's email address isn't valid")
  text = news_mail_words.text_of(site_url, entries)
  message = mailer.message_to(address, news_mail_words.subject, text)

  // A relay can be slow, so this looks again just before the email is complete.
  var marks: Marks? = none
  verdict = mail.try_send_smtp_if(mailer.relay, "", message, () => {
    marks = database.change(
      rules.no_caller(),
      (db, tx) => mark_unconfirmed(operator, edit db, edit tx, user_id, entries),
    )

    marks is not none
  })

  if marks is some(made) and verdict is not :done(_) | :outcome_unknown(_) {
    database.change(
      rules.no_caller(),
      (db, tx) => record_refusal(operator, edit db, edit tx, user_id, made),
    )
  }

  jobs.require_sent(verdict)
  entries
}
