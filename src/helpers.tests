// The steps that more than one file of tests takes. town.tests has the scene that many start from,
// and main.tests has `play`, which starts the server.
//
// `Server.FILE.NAME(…)` makes the call that the page would. A client's `send` sends it and returns
// the result, or fails as it would on the page. `post_call` returns the whole reply.
import calls { Edit, Seen }
import test_tabs { BrowserTab, css }
import server/scenarios {
  Checkpoint, Reply, TestClient, anonymous, as_user, becomes_true, checkpoint, last_as_reply,
}
import ../share/catalog { Listing }
import ../share/findings { Answer, Answers, Findings, Remark }
import ../share/journey { Verdict, per_step }
import ../share/software { Software }
import ../share/store_answer { StoreAnswer }
import ./account
import ./follows
import ./guide
import ./history
import ./people
import ./profile
import ./reports { ShownReport }
import ./reset
import ./roles { Role }
import ./state { Report }
import ./stores
import ./suggestions

// ## Joining and signing in

pub fn joined(name: Str) -> TestClient { joined_as(name, name) }

// For someone whose name isn't the start of their address.
pub fn joined_as(name: Str, mailbox: Str) -> TestClient {
  since = checkpoint()
  _ = post_join(name, mailbox, none)
  as_user(mailbox).with_login(post_join(name, mailbox, mailed_code(mailbox, since)))
}

pub fn post_join(name: Str, mailbox: Str, code: Text?) -> Reply {
  anonymous().post_call(Server.account.join(name, "{mailbox}@example.com", "a-password", code))
}

// Returns the code in the newest mail to them, which starts with that or with a link that ends in
// it.
pub fn mailed_code(name: Str, since: Checkpoint) -> Text {
  to_them: Text = "MAIL {name.lower_ascii()}@example.com"
  expect becomes_true(20s, () => not since.outgoing_calls(to_them).is_empty())
  line = copy last_as_reply(since.outgoing_calls(to_them)).body.lines()[0]
  Text(line.cut('#').1 else line)
}

// The settings in `play` add an admin, who is `signed_in("admin")`.
pub fn signed_in(name: Str) -> TestClient {
  signing_in = Server.account.sign_in("{name}@example.com", "a-password")
  as_user(name).with_login(anonymous().post_call(signing_in))
}

pub fn join_by_form(tab: BrowserTab, name: Str) {
  tab.click("Create an account")
  tab.type("Email", "{name}@example.com")
  tab.type("Name", name)
  tab.type("Password", "a-password")
  since = checkpoint()
  tab.click("Join")
  tab.type("Code", mailed_code(name, since))
  tab.click("Join")
}

pub fn sign_in_by_form(tab: BrowserTab, name: Str, password: Str) {
  tab.type("Email", "{name}@example.com")
  tab.type("Password", password)
  tab.click("Sign in")
}

// Returns someone who has joined and recorded their screen reader.
pub fn shopper(name: Str, software: Software) -> TestClient {
  client = joined(name)
  client.send(Server.profile.set_software(software))
  client
}

// ## Invitations

// Returns someone whom the admin has invited, and their account's id.
pub fn invited(name: Str, role: Role = :shopper) -> (TestClient, Text) {
  admin = signed_in("admin")
  accept(link_from(admin, name, role))
  (signed_in(name), id_of(admin, name))
}

// Sends an invitation, and returns the code in its link.
pub fn link_from(sender: TestClient, name: Str, role: Role = :shopper) -> Text {
  since = checkpoint()
  sender.send(Server.people.invite(name, "{name}@example.com", role))
  mailed_code(name, since)
}

pub fn accept(code: Str) {
  anonymous().send(Server.reset.set_password(code, "a-password"))
}

pub fn id_of(staff: TestClient, name: Str) -> Text {
  everyone = staff.send(Server.people.list())
  copy (everyone.first_where(it => it.email == "{name}@example.com") else panic("not listed")).id
}

// ## Stores

pub fn listing_for(name: Str) -> Listing {
  Listing { name, website: "{name.lower_ascii().replace(" ", "-")}.example", category: :books }
}

// Has the admin list a store, and returns its id.
pub fn listed_store(name: Str) -> Text {
  signed_in("admin").send(Server.stores.add(listing_for(name)))
}

pub fn take_off_list(moderator: TestClient, id: Str) {
  moderator.send(Server.stores.set_listed(Seen.of(moderator.send(Server.stores.one(id))), false))
}

// Returns the suggestion's id.
pub fn suggested(shopper: TestClient, name: Str) -> Text {
  shopper.send(Server.suggestions.suggest(listing_for(name)))
  shopper.send(Server.suggestions.mine())[0].id
}

// ## Reports

// Reads a verdict for each step, as in "easy awkward - -", where a dash is a step that wasn't
// tried. The workaround goes with the last step that's rated.
pub fn rated(software: Software, verdicts: Str, workaround: Remark = "") -> Answers {
  chosen = verdicts.words().list().map(word => Verdict.from_name(word))
  last = chosen.find_last_where(it => it is not none)
  steps = per_step(step => Answer {
    verdict: chosen[Int(step)],
    workaround: if Int(step) == last { workaround } else { "" },
  })

  Answers { software, steps }
}

pub fn filed(
  author: TestClient,
  store_id: Str,
  software: Software,
  verdicts: Str,
  workaround: Remark = "",
) -> Text {
  author.send(Server.reports.file(store_id, rated(software, verdicts, workaround)))
}

// For a test that puts a report straight into the table, with no server.
pub fn report_row(
  findings: Findings,
  software: Software = :nvda,
  author_id: Str = "ann",
  store_id: Str = "quill",
  filed_at: Moment = Moment.epoch(),
) -> Report {
  Report { author_id, store_id, filed_at, software, findings }
}

pub fn shown(author: TestClient, id: Str) -> ShownReport {
  author.send(Server.reports.own(id)).report
}

pub fn correct_to(author: TestClient, id: Str, answers: Answers) {
  report = shown(author, id)
  _ = author.send(
    Server.reports.correct(id, Edit.of(Answers(report.software, report.findings), answers))
  )
}

pub fn choice(step: Str, verdict: Str) -> Text { css("#step-{step} .{verdict} input") }

pub fn rate(tab: BrowserTab, step: Str, verdict: Str) { tab.click(choice(step, verdict)) }

pub fn delete_by_page(author: TestClient) -> BrowserTab {
  tab = author.open_tab("/reports")
  tab.click(css(".report button", text: "Delete"))
  tab.click("Delete it")
  expect tab.is_visible("Your report is deleted.")
  tab
}

// The ids on every page of the moderators' list, in order.
pub fn moderated_ids(moderator: TestClient) -> List<Text> {
  var ids = List<Text>(), before: Text? = none
  loop {
    page = moderator.send(Server.history.everyones(before))
    ids += page.items.map(it => it.report.id)
    before = page.next else return ids
  }
}

// ## Following

// Follows a store as its page would.
pub fn follow(client: TestClient, store_id: Str, software: Software = :nvda) {
  page = client.send(Server.guide.store(store_id, software))
  verdicts = page.forecast?.verdicts else panic("a screen reader was named")
  shown = store_answer.of(page.entry.is_listed, verdicts)
  client.send(Server.follows.begin(store_id, software, shown))
}

// Each piece of news, as the answer that was told and today's.
pub fn news_of(client: TestClient) -> List<(StoreAnswer, StoreAnswer)> {
  found = client.send(Server.follows.mine()).filter_map(it => (try it.entry.was, it.entry.answer))
  expect client.send(Server.follows.news_count()) == found.size
  found
}

pub fn emails_to(name: Str, since: Checkpoint) -> List<Text> {
  since.outgoing_calls("MAIL {name}@example.com").map(it => it.body.lines().join("\n"))
}
