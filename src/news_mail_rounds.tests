import server/scenarios { checkpoint, wait }
import ./follows
import ./helpers { emails_to, filed, follow, invited }
import ./main { play }
import ./town { Town }

test "a round reaches the shoppers in every batch" with scenarios {
  set_time_limit(3m)
  play(() => {
    (Town { cy, quill, .. }, names) = (Town(), List.filled_by(batch_size + 1, i => "fan-{i}"))
    for name in names {
      fan = invited(name).0
      follow(fan, quill)
      fan.send(Server.follows.set_email(true))
    }

    since = checkpoint()
    _ = filed(cy, quill, :nvda, "- - - easy")
    wait(1h)
    expect names.all(name => emails_to(name, since).size == 1)
  })
}
