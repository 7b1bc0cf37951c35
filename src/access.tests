import calls { Seen }
import server/access_test { Customer }
import server/scenarios { anonymous }
import server/two_worlds
import ./account { joined, signed_in }
import ./main { play }
import ./people { invited }
import ./reports { correct_to, filed, rated, shown }
import ./stores { listed_store, listing_for }
import ./profile
import ./suggestions { suggested }
import ./takedowns

// This fails if a user can see or change what's another's, or use what's only for staff. It finds
// each export by itself, so keep it when you replace the example. If the app is meant to share
// something, list that here.
test "each route keeps users apart" with scenarios {
  set_time_limit(5m)
  access_test.run(play, set_up_users, [
    :shared("/_calls/account/join"),
    :shared("/_calls/reset/*"),
    :shared("/_calls/guide/*"),
    :shared("/_calls/history/of_store"),
    :shared("/_calls/stores/one"),
    :shared_input("/_calls/reports/start", "store_id"),
    :shared_input("/_calls/reports/file", "store_id"),
  ])
}

// The test above lets a `:shared` route send anything. This one plays a scene twice, changing only
// a secret, and fails if any route then sends an outsider something different. Copy it for each
// thing that your app hides, such as a private title or a bid.
test "only moderators can tell what a shopper's email address is" with scenarios {
  set_time_limit(5m)
  two_worlds.run(play, worlds => {
    (admin, (bo, _)) = (signed_in("admin"), invited("bo"))
    _ = worlds.secretly_either(
      owner: admin,
      outsiders: [bo, anonymous()],
      () => admin.post_call(Server.people.invite("Ann", "ann@example.com", :shopper)),
      () => admin.post_call(Server.people.invite("Ann", "amy@example.com", :shopper)),
    )
  })
}

test "nobody else can tell which screen reader a shopper has recorded" with scenarios {
  set_time_limit(5m)
  two_worlds.run(play, worlds => {
    ann = joined("ann")
    _ = worlds.secretly_either(
      owner: ann,
      outsiders: [signed_in("admin"), anonymous()],
      () => ann.post_call(Server.profile.set_software(:jaws)),
      () => ann.post_call(Server.profile.set_software(:orca)),
    )
  })
}

test "a visitor can't tell who wrote a report" with scenarios {
  set_time_limit(5m)
  two_worlds.run(play, worlds => {
    (ann, bo) = (joined("ann"), joined("bo"))
    filing = Server.reports.file(listed_store("Quill"), rated(:jaws, "easy - - -"))
    _ = worlds.secretly_either(
      owner: ann,
      outsiders: [anonymous()],
      () => ann.post_call(filing),
      () => bo.post_call(filing),
    )
  })
}

// List what a lower role may use after `except`, so that a route that's added later is refused too.
const only_for_admins = """
  /_calls/people/* except /_calls/people/list /_calls/people/invite /_calls/people/withdraw
  /_calls/people/set_disabled
  """

// This is called for each of two users, on one server. If the test can't make an export work, it
// prints a line to add here, and a release waits for that.
fn set_up_users(name: Str) -> Customer {
  (user, signed_out, admin) = (joined(name), joined("old-{name}"), signed_in("admin"))
  expect signed_out.post("/_calls/sign_out", "").status() == 204
  ((clerk, _), (leaver, leaver_id)) =
    (invited("clerk-{name}", :moderator), invited("left-{name}", :moderator))
  store_id = admin.send(Server.stores.add(listing_for("{name} books")))
  correct_to(user, filed(user, store_id, :nvda, "easy - - -"), rated(:nvda, "easy easy - -"))
  _ = filed(leaver, store_id, :jaws, "easy - - -")
  untrue = shown(user, filed(user, store_id, :orca, "impossible - - -"))
  admin.send(Server.takedowns.take_down(Seen.of(untrue), "{name} made it up."))
  admin.send(Server.suggestions.accept(suggested(user, "{name} pets")))
  _ = suggested(user, "{name} toys")
  Customer {
    people: [user],
    staff: [copy admin, copy clerk],  // They may see every user's data.
    staff_only: [
      "/_calls/suggestions/* except /_calls/suggestions/suggest /_calls/suggestions/mine",
      "/_calls/history/everyones",
      "/_calls/takedowns/take_down",
      "/_calls/people/*",
      "/_calls/stores/* except /_calls/stores/one",
    ],
    refused: [(signed_out, "/_calls/account/my_name"), (clerk, only_for_admins)],
    leavers: [(leaver, admin.new_call(Server.people.set_disabled(leaver_id, true)))],
  }
}
