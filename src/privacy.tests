// The test in access.tests lets a `:shared` route send anything. Each of these plays a scene twice,
// changing only a secret, and fails if any route then sends an outsider something different.
import calls { Seen }
import server/scenarios { Reply, TestClient, anonymous, checkpoint, wait }
import server/two_worlds
import ./guide
import ./helpers {
  filed, follow, invited, joined, joined_as, listed_store, listing_for, mailed_code, rated, shown,
  signed_in, suggested,
}
import ./main { play }
import ./people
import ./profile
import ./reset
import ./suggestions
import ./takedowns
import ./town { Town }

with scenarios

// Has each outsider make the calls that two_worlds can't find arguments for. They suggest the store
// that the secret suggestions name, in case a refusal gives one away.
fn pry(outsiders: [TestClient]) {
  admin = signed_in("admin")
  for i, outsider in outsiders {
    _ = outsider.post_call(Server.suggestions.suggest(listing_for("Quill")))

    since = checkpoint()
    admin.send(Server.people.invite("Guest", "guest-{i}@example.com", :shopper))
    outsider.send(Server.reset.set_password(mailed_code("guest-{i}", since), "a-password"))
  }
}

fn suggest(shopper: TestClient, name: Str) -> Reply {
  shopper.post_call(Server.suggestions.suggest(listing_for(name)))
}

test "only moderators can tell what a shopper's email address is" {
  set_time_limit(5m)
  two_worlds.run(play, worlds => {
    (admin, outsiders) = (signed_in("admin"), [invited("bo").0, anonymous()])
    _ = worlds.secretly_either(
      owner: admin,
      outsiders: outsiders,
      () => admin.post_call(Server.people.invite("Ann", "ann@example.com", :shopper)),
      () => admin.post_call(Server.people.invite("Ann", "amy@example.com", :shopper)),
    )
    pry(outsiders)
  })
}

fn join_and_write(mailbox: Str, store_id: Str) -> Reply {
  ann = joined_as("Ann", mailbox)
  _ = (filed(ann, store_id, :jaws, "easy - - -"), suggested(ann, "Quill"))
  ann.post_call(Server.account.my_name())
}

test "nor does a report or a suggestion give its author's address to anyone else" {
  set_time_limit(5m)

  // two_worlds would join and sign in with Ann's own mailed code and password. The next test tries
  // those two routes.
  two_worlds.run(
    play,
    worlds => {
      (fern, outsiders) = (listed_store("Fern"), [joined("bo"), anonymous()])
      _ = worlds.secretly_either(
        owner: signed_in("admin"),
        outsiders: outsiders,
        () => join_and_write("ann", fern),
        () => join_and_write("amy", fern),
      )
      pry(outsiders)
    },
    except: ["POST /_calls/account/join", "POST /_calls/account/sign_in"],
  )
}

fn join_and_ask(name: Str) -> Reply { joined(name).post_call(Server.account.my_name()) }

test "a stranger who tries an email address can't tell that it has an account" {
  set_time_limit(5m)

  // two_worlds would join and sign in with Ann's own mailed code and password, which do tell. So
  // the stranger tries those two routes in the scene, with guesses.
  two_worlds.run(
    play,
    worlds => {
      (stranger, address) = (anonymous(), "ann@example.com")
      _ = worlds.secretly_either(
        owner: signed_in("admin"),
        outsiders: [stranger],
        () => join_and_ask("ann"),
        () => join_and_ask("amy"),
      )

      _ = stranger.post_call(Server.account.sign_in(address, "a-wrong-guess"))
      _ = stranger.post_call(Server.reset.send_link(address))
      _ = stranger.post_call(Server.account.join("Eve", address, "a-password", none))
      _ = stranger.post_call(Server.account.join("Eve", address, "a-password", "aaaa-aaaa"))
      pry([stranger])
    },
    except: ["POST /_calls/account/join", "POST /_calls/account/sign_in"],
  )
}

test "nobody else can tell which screen reader a shopper has recorded" {
  set_time_limit(5m)
  two_worlds.run(play, worlds => {
    (ann, outsiders) = (joined("ann"), [signed_in("admin"), anonymous()])
    _ = worlds.secretly_either(
      owner: ann,
      outsiders: outsiders,
      () => ann.post_call(Server.profile.set_software(:jaws)),
      () => ann.post_call(Server.profile.set_software(:orca)),
    )

    // A report shows the screen reader that it names, and nothing of the one that's recorded.
    _ = filed(ann, listed_store("Fern"), :jaws, "easy - - -")
    pry(outsiders)
  })
}

test "a visitor can't tell who wrote a report" {
  set_time_limit(5m)
  two_worlds.run(play, worlds => {
    (ann, bo, outsiders) = (joined("ann"), joined("bo"), [anonymous()])
    filing = Server.reports.file(listed_store("Fern"), rated(:jaws, "easy - - -"))
    _ = worlds.secretly_either(
      owner: ann,
      outsiders: outsiders,
      () => ann.post_call(filing),
      () => bo.post_call(filing),
    )
    pry(outsiders)
  })
}

test "nor who gave a barrier's workaround" {
  set_time_limit(5m)
  two_worlds.run(play, worlds => {
    (ann, bo, outsiders) = (joined("ann"), joined("bo"), [anonymous()])
    answers = rated(:jaws, "impossible - - -", "Ring 555 0100")
    filing = Server.reports.file(listed_store("Fern"), answers)
    _ = worlds.secretly_either(
      owner: ann,
      outsiders: outsiders,
      () => ann.post_call(filing),
      () => bo.post_call(filing),
    )
    expect outsiders[0].send(Server.guide.overview(:jaws)).stores[0].way_round is not none
    pry(outsiders)
  })
}

test "other shoppers can't tell that a store has been suggested" {
  set_time_limit(5m)
  two_worlds.run(play, worlds => {
    (ann, outsiders) = (joined("ann"), [joined("bo"), anonymous()])
    _ = worlds.secretly(owner: ann, outsiders: outsiders, () => suggest(ann, "Quill"))
    pry(outsiders)
  })
}

test "other shoppers can't tell that a suggestion was declined" {
  set_time_limit(5m)
  two_worlds.run(play, worlds => {
    (admin, ann, outsiders) = (signed_in("admin"), joined("ann"), [joined("bo"), anonymous()])
    declining = Server.suggestions.decline(suggested(ann, "Quill"), "It has closed.")
    _ = worlds.secretly(owner: ann, outsiders: outsiders, () => admin.post_call(declining))
    pry(outsiders)
  })
}

// The store itself is public once it's added.
test "other shoppers can't tell whose suggestion was accepted" {
  set_time_limit(5m)
  two_worlds.run(play, worlds => {
    (admin, ann, outsiders) = (signed_in("admin"), joined("ann"), [joined("bo"), anonymous()])
    cy = joined("cy")
    _ = worlds.secretly_either(
      owner: ann,
      outsiders: outsiders,
      () => suggest(ann, "Fern"),
      () => suggest(cy, "Fern"),
    )
    admin.send(Server.suggestions.accept(admin.send(Server.suggestions.waiting())[0].id))
    pry(outsiders)
  })
}

// Anyone can see that the report has gone.
test "other shoppers can't tell why a report went, or that a moderator took it down" {
  set_time_limit(5m)
  two_worlds.run(play, worlds => {
    (admin, ann, outsiders) = (signed_in("admin"), joined("ann"), [joined("bo"), anonymous()])
    seen = Seen.of(shown(ann, filed(ann, listed_store("Fern"), :jaws, "easy - - -")))
    _ = worlds.secretly_either(
      owner: ann,
      outsiders: outsiders,
      () => admin.post_call(Server.takedowns.take_down(seen, "It's an advert.")),
      () => ann.post_call(Server.reports.delete(seen)),
    )
    pry(outsiders)
  })
}

test "nor why all of someone's reports went" {
  set_time_limit(5m)
  two_worlds.run(play, worlds => {
    (admin, (ann, ann_id), outsiders) =
      (signed_in("admin"), invited("ann"), [joined("bo"), anonymous()])
    seen = Seen.of(shown(ann, filed(ann, listed_store("Fern"), :jaws, "easy - - -")))
    _ = worlds.secretly_either(
      owner: ann,
      outsiders: outsiders,
      () => admin.post_call(Server.takedowns.take_down_all(ann_id, "They're adverts.")),
      () => ann.post_call(Server.reports.delete(seen)),
    )
    pry(outsiders)
  })
}

test "nobody else can tell that a shopper follows a store, even once it has changed" {
  set_time_limit(5m)
  two_worlds.run(play, worlds => {
    (ann, cy, quill) = (joined("ann"), joined("cy"), listed_store("Quill"))
    outsiders = [signed_in("admin"), copy cy, anonymous()]
    follow(cy, quill)
    _ = worlds.secretly(
      owner: ann,
      outsiders: outsiders,
      () => ann.post_call(Server.follows.begin(quill, :nvda, :too_early)),
    )
    _ = filed(cy, quill, :nvda, "easy easy easy easy")
    pry(outsiders)
  })
}

test "nor that they've had its news by email" {
  set_time_limit(5m)
  two_worlds.run(play, worlds => {
    Town { ann, cy, quill, .. } = Town()
    outsiders = [signed_in("admin"), copy cy, anonymous()]
    _ = filed(cy, quill, :nvda, "- - - easy")
    _ = worlds.secretly(owner: ann, outsiders: outsiders, () => {
      reply = ann.post_call(Server.follows.set_email(true))
      wait(11m, jumps: 2)
      expect ann.send(Server.follows.news_count()) == 0
      reply
    })

    pry(outsiders)
  })
}
