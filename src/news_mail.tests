import calls { Seen }
import test_tabs { css, open_tab }
import server/scenarios {
  Behavior, Checkpoint, becomes_true, checkpoint, close, kill, listen_at, mail_relay_address,
  move_clock, power_loss, set_disk_fault, set_peer, set_peer_behavior, start, wait, write_bytes,
}
import ../share/catalog { Listing }
import ./follows
import ./helpers {
  correct_to, delete_by_page, emails_to, filed, follow, id_of, invited, listed_store, news_of,
  rated, shown, sign_in_by_form, signed_in, take_off_list,
}
import ./main { play }
import ./people
import ./stores
import ./takedowns
import ./town { Town, passable_by_ann }

with scenarios, test_tabs

// Ann has turned email on, and there's no news yet.
fn town_with_email() -> Town {
  town = Town()
  town.ann.send(Server.follows.set_email(true))
  town
}

test "one email gives all of my news within the hour, but never within 24 hours of the last" {
  play(() => {
    (Town { ann, bo, cy, quill, .. }, admin) = (Town(), signed_in("admin"))
    (fern, (di, di_id)) = (listed_store("Fern Grocer"), invited("di"))
    (follow(ann, fern), follow(di, quill), follow(bo, quill))
    di.send(Server.follows.set_email(true))
    admin.send(Server.people.set_disabled(di_id, true))
    tab = ann.open_tab("/following")
    expect tab.has_text(css("main"), "Email is off.")
    tab.click("Turn news by email on")
    expect tab.has_text(css("main"), "Email is on.") and tab.is_focused("Turn news by email off")

    since = checkpoint()
    id = filed(cy, quill, :nvda, "- - - easy", "Ring 555 0100")
    wait(59m)
    [first] = since.outgoing_calls("MAIL") else panic("just one email should have gone")
    expect first.header("subject") == "News of what you follow"
    expect emails_to("ann", since) == [
      """
        Quill Books with NVDA
        With NVDA, you can probably finish alone.
        Before, the first barrier was payment.
        https://app.example/stores/{quill}?using=nvda

        To turn these emails off, go to Following:
        https://app.example/following
        """,
    ]
    expect news_of(ann) == []

    wait(1h)
    admin.send(Server.takedowns.take_down(Seen.of(shown(cy, id)), "It's an advert."))
    _ = filed(bo, fern, :nvda, "impossible - - -")
    expect news_of(ann) == [(:too_early, :barrier(:search)), (:passable, :barrier(:payment))]

    // Neither of these starts the 24 hours afresh.
    for is_on in [false, true] { ann.send(Server.follows.set_email(is_on)) }
    kill()
    start([])
    wait(21h, jumps: 200)
    wait(3h)
    [_, second] = since.outgoing_calls("MAIL") else panic("just two emails should have gone")
    expect 24h <= Duration.from_ms(second.at - first.at) <= 25h
    expect emails_to("ann", since)[1] == """
      Fern Grocer with NVDA
      With NVDA, the first barrier is search.
      Before, it was too early to say.
      https://app.example/stores/{fern}?using=nvda

      Quill Books with NVDA
      With NVDA, the first barrier is payment.
      Before, you could probably finish alone.
      https://app.example/stores/{quill}?using=nvda

      To turn these emails off, go to Following:
      https://app.example/following
      """

    wait(26h)
    expect since.outgoing_calls("MAIL").size == 2
  })
}

test "being told an answer in another way doesn't end the 24 hours" {
  play(() => {
    (Town { ann, bo, cy, quill, .. }, since) = (town_with_email(), checkpoint())
    _ = filed(cy, quill, :nvda, "- - - easy")
    wait(11m)
    expect emails_to("ann", since).size == 1

    _ = filed(bo, quill, :nvda, "- - impossible -")
    match each("got it", "follows again", "files") {
      "got it" => ann.open_tab("/following").click("Got it: Quill Books with NVDA")
      "follows again" => {
        ann.send(Server.follows.stop(quill, :nvda))
        follow(ann, quill)
      }
      else => _ = filed(ann, quill, :nvda, "- impossible - -")
    }

    expect news_of(ann) == []
    _ = filed(bo, quill, :nvda, "impossible - - -")
    expect news_of(ann) is [(_, :barrier(:search))]

    wait(23h, jumps: 200)
    wait(2h)
    [first, second] = since.outgoing_calls("MAIL") else panic("just two emails should have gone")
    expect 24h <= Duration.from_ms(second.at - first.at) <= 25h
    expect second.body.lines()[1] == "With NVDA, the first barrier is search."
  })
}

test "what my own deletion changes is emailed to me within the hour" {
  play(() => {
    (Town { ann, quill, .. }, since) = (passable_by_ann().0, checkpoint())
    ann.send(Server.follows.set_email(true))
    _ = delete_by_page(ann)
    wait(59m)
    expect emails_to("ann", since).map(it => it.lines()[..4].join("\n")) == [
      """
        Quill Books with NVDA
        With NVDA, the first barrier is payment.
        Before, you could probably finish alone.
        https://app.example/stores/{quill}?using=nvda
        """,
    ]
  })
}

test "an email names the barrier without its workaround, and a reworded one sends no other" {
  play(() => {
    (Town { cy, quill, .. }, since) = (town_with_email(), checkpoint())
    id = filed(cy, quill, :nvda, "- - impossible -", "Use Buy now")
    wait(1h)
    correct_to(cy, id, rated(:nvda, "- - impossible -", "Use the chat"))
    wait(26h)
    expect emails_to("ann", since) == [
      """
        Quill Books with NVDA
        With NVDA, the first barrier is the basket.
        Before, the first barrier was payment.
        https://app.example/stores/{quill}?using=nvda

        To turn these emails off, go to Following:
        https://app.example/following
        """,
    ]
  })
}

type Meanwhile = nothing | turns_it_off | stops_following | has_got_it

test "an email that fails is tried again with the news as it then stands, if there's any" {
  play(() => {
    (Town { ann, cy, quill, .. }, since) = (town_with_email(), checkpoint())
    set_peer("smtp", :down)
    _ = filed(cy, quill, :nvda, "- - - easy")
    wait(2h)
    expect news_of(ann) == [(:barrier(:payment), :passable)]
    _ = filed(cy, quill, :nvda, "- - impossible -")
    kill()
    start([])

    meanwhile = Meanwhile.all[each(0..4)]
    match meanwhile {
      :nothing => {}
      :turns_it_off => ann.send(Server.follows.set_email(false))
      :stops_following => ann.send(Server.follows.stop(quill, :nvda))
      :has_got_it => ann.send(Server.follows.got_it(quill, :nvda, :barrier(:basket)))
    }

    set_peer("smtp", :ok, optional: true)
    wait(1h)
    expect emails_to("ann", since).map(it => it.lines()[1..3].join(" "))
      == if meanwhile is :nothing {
        ["With NVDA, the first barrier is the basket. Before, the first barrier was payment."]
      } else {
        []
      }
  })
}

test "an email says what the store's page does of a gap, an old verdict or leaving the list" {
  play(() => {
    Town { ann, cy, quill, .. } = Town()
    listing = Listing { name: "Fern\u{0}\r\n.\r\nÉpicerie", website: "fern.example" }
    fern = signed_in("admin").send(Server.stores.add(listing))
    follow(ann, fern)
    _ = filed(cy, fern, :nvda, "- - impossible -")
    move_clock(24h * 366)
    take_off_list(signed_in("admin"), quill)
    since = checkpoint()
    signed_in("ann").send(Server.follows.set_email(true))
    wait(1h)
    [email] = emails_to("ann", since) else panic("just one email should have gone")
    expect email.contains(
      "Épicerie with NVDA\nWith NVDA, the first known barrier is the basket.\nSome of this is over a year old"
    )
    expect email.contains(
      "Quill Books with NVDA\nA moderator has taken this store off the list.\nBefore"
    )
  })
}

test "an email's last link leads to turning it off, by way of signing in" {
  play(() => {
    ann = town_with_email().ann
    tab = open_tab("/following")
    sign_in_by_form(tab, "ann", "a-password")
    tab.click("Turn news by email off")
    expect not ann.send(Server.follows.wants_email())
  })
}

test "a site that can't send email says so, and still lets me turn it off" {
  play(() => {
    ann = town_with_email().ann
    start(["MAIL_FROM="])
    ann.send(Server.follows.set_email(false))
    expect ann.send(Server.follows.set_email(true)) fails e
      and e.message == "This site can't send email yet."
  })
}

test "addresses that the relay refuses hold up nobody else, and what's followed isn't logged" {
  set_time_limit(3m)
  play(() => {
    Town { ann, cy, quill, .. } = Town()
    for i in 0..20 {
      gone = invited("gone-{i}").0
      follow(gone, quill)
      gone.send(Server.follows.set_email(true))
      set_peer_behavior("smtp", Behavior { response: :status(550), path: "gone-{i}@example.com" })
    }

    _ = filed(cy, quill, :nvda, "- - - easy")
    wait(2h)
    since = checkpoint()
    ann.send(Server.follows.begin(quill, :jaws, :too_early))
    ann.send(Server.follows.set_email(true))
    wait(1h)
    for secret in ["Quill Books", quill] {
      expect since.places_reached(secret) == [:mail("ann@example.com")]
    }
  })
}

// ## While the relay has an email

// Makes Quill passable, and returns when the relay has all of Ann's email but hasn't yet answered.
fn hold_email_at_relay(town: Town) -> Checkpoint {
  since = checkpoint()
  set_peer("smtp", :slow(30s))
  _ = filed(town.cy, town.quill, :nvda, "- - - easy")
  expect becomes_true(11m, () => emails_to("ann", since).size == 1)
  set_peer("smtp", :ok, optional: true)
  since
}

test "I'm told what the email gave, so a change while the relay takes it is news" {
  play(() => {
    town = town_with_email()
    since = hold_email_at_relay(town)
    _ = filed(town.cy, town.quill, :nvda, "- - impossible -")
    wait(1h)
    expect news_of(town.ann) == [(:passable, :barrier(:basket))]
    expect emails_to("ann", since).size == 1
  })
}

test "if a crash hides that an email went, I still hear that its answer no longer holds" {
  play(() => {
    town = town_with_email()
    since = hold_email_at_relay(town)
    _ = filed(town.cy, town.quill, :nvda, "- - - impossible")
    if each(false, true) { power_loss() } else { kill() }
    start([])
    wait(23h + 58m, jumps: 200)
    expect emails_to("ann", since).size == 1
    expect news_of(town.ann) == [(:passable, :barrier(:payment))]

    wait(1h)
    expect emails_to("ann", since).map(it => it.lines()[1..3].join(" ")) == [
      "With NVDA, you can probably finish alone. Before, the first barrier was payment.",
      "With NVDA, the first barrier is payment. Before, you could probably finish alone.",
    ]
    expect news_of(town.ann) == []
  })
}

test "so I do if the relay never answers, even if it then refuses the correction" {
  play(() => {
    (Town { ann, cy, quill, .. }, since) = (town_with_email(), checkpoint())
    set_peer("smtp", :drop)
    _ = filed(cy, quill, :nvda, "- - - easy")
    expect becomes_true(11m, () => not emails_to("ann", since).is_empty())
    _ = filed(cy, quill, :nvda, "- - - impossible")
    wait(1m)
    set_peer("smtp", :status(550))
    wait(25h, jumps: 200)
    expect news_of(ann) == [(:passable, :barrier(:payment))]

    later = checkpoint()
    set_peer("smtp", :ok)
    wait(1h)
    expect emails_to("ann", later).size == 1 and news_of(ann) == []
  })
}

test "an email that the relay never confirms is the day's one, and its news goes again after that" {
  play(() => {
    (Town { ann, cy, quill, .. }, since) = (town_with_email(), checkpoint())
    set_peer("smtp", each(:drop, :slow(20m)))
    _ = filed(cy, quill, :nvda, "- - - easy")
    wait(2h)
    expect emails_to("ann", since).size == 1
    expect news_of(ann) == [(:barrier(:payment), :passable)]

    // The second isn't confirmed either, though its follow is already in doubt.
    for is_on in [false, true] { ann.send(Server.follows.set_email(is_on)) }
    kill()
    start([])
    wait(24h, jumps: 200)
    set_peer("smtp", :ok)
    wait(50h, jumps: 400)

    sent = since.outgoing_calls("MAIL")
    expect sent.size == 3 and sent.all(it => it.body == sent[0].body)
    for i in 1..3 {
      expect 24h <= Duration.from_ms(sent[i].at - sent[i - 1].at) <= 25h
    }

    expect news_of(ann) == []
  })
}

test "whatever fails, I get no second email within 24 hours" {
  set_time_limit(5m)
  play(() => {
    (Town { cy, quill, .. }, since) = (town_with_email(), checkpoint())
    _ = filed(cy, quill, :nvda, "- - - easy")
    wait(9m + 50s)

    // The server can't tell a date that jumps forward from time that has passed.
    simulate(except: [:clock_jump], () => wait(15s))
    wait(1h, jumps: 6)
    _ = filed(cy, quill, :nvda, "impossible - - -")
    wait(22h + 59m, jumps: 20)  // This ends with a round just after ten past nine.
    wait(1h, jumps: 6)
    times = since.outgoing_calls("MAIL").map(it => it.at)
    for i in 1..times.size { expect Duration.from_ms(times[i] - times[i - 1]) >= 24h }
    expect not times.is_empty()
  })
}

test "whatever fails, the last email that I get has today's answer" {
  set_time_limit(5m)
  play(() => {
    (Town { ann, cy, quill, .. }, since) = (town_with_email(), checkpoint())
    _ = filed(cy, quill, :nvda, "- - - easy")
    wait(9m + 50s)
    expect emails_to("ann", since).is_empty()
    simulate(() => wait(15s))  // A round begins at ten past nine.

    is_undone = each(false, true)
    if is_undone { _ = filed(cy, quill, :nvda, "- - - impossible") }
    wait(26h, jumps: 20)
    last_heard = emails_to("ann", since).last().map(it => Text(it.lines()[1]))
    if is_undone {
      expect last_heard is none | some("With NVDA, the first barrier is payment.")
    } else {
      expect last_heard == "With NVDA, you can probably finish alone."
    }

    expect news_of(ann) == []
  })
}

// Has the test play the relay, and returns when Ann's email that Quill is passable waits for leave
// to send its text.
fn begin_email_by_hand(town: Town) {
  listen_at("relay", 2525)
  start(["SMTP=127.0.0.1:2525"])
  _ = filed(town.cy, town.quill, :nvda, "- - - easy")
  expect relay_says("220 Ready").starts_with("EHLO")
  expect relay_says("250 Hello").starts_with("MAIL")
  expect relay_says("250 OK").starts_with("RCPT")
  expect relay_says("250 OK").starts_with("DATA")
}

fn relay_says(line: Str) -> Text { write_bytes("relay", "{line}\r\n", 11m).body }

test "an email that's under way is dropped if it's no longer wanted or true" {
  play(() => {
    town = town_with_email()
    begin_email_by_hand(town)
    (change, admin) = (each("none", "off", "disabled", "stopped", "answer"), signed_in("admin"))
    match change {
      "off" => town.ann.send(Server.follows.set_email(false))
      "disabled" => admin.send(Server.people.set_disabled(id_of(admin, "ann"), true))
      "stopped" => town.ann.send(Server.follows.stop(town.quill, :nvda))
      "answer" => _ = filed(town.cy, town.quill, :nvda, "impossible - - -")
      else => {}
    }

    expect relay_says("354 Go on").ends_with("\r\n.\r\n") == (change == "none")
  })
}

test "an email that the relay reads and then refuses has told me nothing" {
  play(() => {
    town = town_with_email()
    begin_email_by_hand(town)
    expect relay_says("354 Go on").ends_with("\r\n.\r\n")
    _ = relay_says(each("451 Try later", "554 No"))
    close("relay")
    wait(1m)
    expect news_of(town.ann) == [(:barrier(:payment), :passable)]
    _ = filed(town.cy, town.quill, :nvda, "- - - impossible")
    expect news_of(town.ann) == []
  })
}

test "an email that's refused at its last line isn't the day's one" {
  play(() => {
    begin_email_by_hand(town_with_email())
    expect relay_says("354 Go on").ends_with("\r\n.\r\n")
    _ = relay_says(each("451 Try later", "421 Closing", "554 No"))
    close("relay")
    expect_email_within_the_hour()
  })
}

test "nor is one that's cut off just before that line" {
  play(() => {
    begin_email_by_hand(town_with_email())
    set_disk_fault(:slow(4s))
    wait(58s)  // A try has a minute, which ends while the disk is saving that the email may go.
    expect relay_says("354 Go on").contains("Quill Books")
    wait(1m)
    expect write_bytes("relay", "", 1s).body == ""
    set_disk_fault(:ok)
    expect_email_within_the_hour()
  })
}

// Goes back to the usual relay.
fn expect_email_within_the_hour() {
  wait(1m)
  since = checkpoint()
  start(["SMTP={mail_relay_address("smtp")}"])
  wait(55m)
  expect emails_to("ann", since).size == 1
}
