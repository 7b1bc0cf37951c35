// A round goes through every shopper in the background, and queues an email for each who is owed
// one. No change to a store or a report has any part in that.
import server/backend { Tx }
import server/jobs
import server/saved_state { Operator }
import server/store
import ./access
import ./news
import ./news_mail
import ./news_mail_ledger
import ./state { State, database }

pub fn add_jobs(edit router: backend.Router) {
  router.background(() => jobs.every(database, "look for news", 10m, begin_round))
  database.background(edit router, operator => run_rounds(operator))
}

// A job looks at one batch of shoppers, and holds the id that they come after.
data Rounds {}
Rounds is jobs.Queue { name = "news-rounds" }

const batch_size = 100

data Batch { owed_ids: List<Text>, last_id: Text? }

fn begin_round(edit _db: State, edit tx: Tx) {
  if Rounds {}.count_for(tx, "") == 0 { Rounds {}.add(edit tx, "", "") }
}

fn run_rounds(operator: Operator) {
  Rounds {}.run(database, :exact, job => look_at_batch(operator, job.value), queue_emails)
}

fn look_at_batch(operator: Operator, after_id: Text) -> Batch {
  (accounts, now) = (database.members(), Clock.now())
  store.read_state(database.state(), db => {
    ids = db.following.all().after(after_id).limit(batch_size).keys()
    owed_ids = ids.filter(id => {
      own = access.following_to_email(operator, db, id)
      news_mail_ledger.may_email(own, accounts, id, now) and news.count(db, own) > 0
    })

    Batch { owed_ids, last_id: ids.get(batch_size - 1) }
  })
}

fn queue_emails(edit _db: State, edit tx: Tx, _after_id: Text, batch: Batch) {
  for id in batch.owed_ids { news_mail.queue_for(edit tx, id) }
  if batch.last_id is some(last_id) { Rounds {}.add(edit tx, "", last_id) }
}
