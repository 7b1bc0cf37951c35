import calls { Seen }
import server/access_test { Customer }
import server/scenarios { TestClient }
import ../share/journey { Verdict }
import ../share/software { Software }
import ./helpers {
  correct_to, filed, follow, invited, joined, listing_for, rated, shown, signed_in, suggested,
}
import ./main { play }
import ./people
import ./stores
import ./suggestions
import ./takedowns

// This fails if a user can see or change what's another's, or use what's only for staff. It finds
// each export by itself, so only what's meant to be shared is listed.
test "each route keeps users apart" with scenarios {
  set_time_limit(5m)
  access_test.run(play, set_up_users, [
    :shared("/_calls/account/join"),
    :shared("/_calls/reset/*"),
    :shared("/_calls/guide/*"),
    :shared("/_calls/history/of_store"),
    :shared("/_calls/stores/one"),
    :shared_input("/_calls/follows/begin", "store_id"),
    :shared_input("/_calls/reports/start", "store_id"),
    :shared_input("/_calls/reports/file", "store_id"),
  ])
}

// This names what a moderator may use, so that a route that's added later is refused too.
const only_for_admins = """
  /_calls/people/* except /_calls/people/list /_calls/people/invite /_calls/people/withdraw
  /_calls/people/set_disabled
  """

// The test can only try the screen readers and verdicts that it has seen accepted.
fn file_every_choice(user: TestClient, store_id: Str) {
  for i, software in Software.all {
    verdict = Verdict.all[i % Verdict.all.size].name
    id = filed(user, store_id, software, "{verdict} - - -")
    correct_to(user, id, rated(software, "{verdict} {verdict} {verdict} {verdict}"))
  }
}

// This is called for each of two users, on one server, and gives every export something to work on.
fn set_up_users(name: Str) -> Customer {
  (user, signed_out, admin) = (joined(name), joined("old-{name}"), signed_in("admin"))
  expect signed_out.post("/_calls/sign_out", "").status() == 204
  ((clerk, _), (leaver, leaver_id)) =
    (invited("clerk-{name}", :moderator), invited("left-{name}", :moderator))
  store_id = admin.send(Server.stores.add(listing_for("{name} books")))
  file_every_choice(user, store_id)
  follow(user, store_id)
  _ = filed(leaver, store_id, :jaws, "easy - - -")
  untrue = shown(user, filed(user, store_id, :orca, "impossible - - -"))
  admin.send(Server.takedowns.take_down(Seen.of(untrue), "{name} made it up."))
  admin.send(Server.suggestions.accept(suggested(user, "{name} pets")))
  _ = suggested(user, "{name} toys")
  Customer {
    people: [user],
    staff: [copy admin, copy clerk],  // They may see every user's data.
    staff_only: [
      "/_calls/suggestions/* except /_calls/suggestions/suggest /_calls/suggestions/mine",
      "/_calls/history/everyones",
      "/_calls/takedowns/take_down",
      "/_calls/takedowns/take_down_all",
      "/_calls/people/*",
      "/_calls/stores/* except /_calls/stores/one",
    ],
    refused: [(signed_out, "/_calls/account/my_name"), (clerk, only_for_admins)],
    leavers: [(leaver, admin.new_call(Server.people.set_disabled(leaver_id, true)))],
  }
}
