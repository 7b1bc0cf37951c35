// Runs generated actions on the real server and on a plain list, and compares what each person is
// told. The list is written from NOTES.md, and uses none of the server's functions.
import calls { CallError, Edit, Seen }
import server/scenarios { TestClient, anonymous, kill, move_clock, start }
import ../share/findings { Answer, Answers }
import ../share/journey { PerStep, Step, Verdict }
import ../share/software { Software }
import ../share/store_answer { StoreAnswer }
import ./advice { WayRound }
import ./follows
import ./guide { Forecast }
import ./helpers { correct_to, follow, id_of, invited, joined, listed_store, moderated_ids }
import ./history
import ./main { play }
import ./people
import ./profile
import ./reports { ShownReport }
import ./stores
import ./takedowns

// There are few of each, so that actions often meet. Mo is a moderator.
type Person = ann | bo | mo
type Shop = fern | quill

table Reader | software: Software {
  mac        | :voiceover_mac
  iphone     | :voiceover_iphone
}

table Typed | text: Str {
  nothing   | ""
  words     | "Press B."
  invisible | "\u{200b} \u{2060}"
}

data Rating { reader: Reader, verdicts: PerStep<Verdict?>, workaround: Typed }

fn Rating.has_workaround(self) -> Bool { @workaround is :words }

// A u8 picks one of the reports, counting round from the oldest. A StoreAnswer is what a screen
// showed, which may be long out of date.
type Action =
  | file(Person, Shop, Rating)
  | correct(Person, u8, Rating)
  | save_unchanged(u8)
  | delete(Person, u8)
  | take_down(Person, u8)
  | take_down_all(by: Person, author: Person)
  | switch_listing(Person, Shop)
  | record(Person, Reader)
  | follow(Person, Shop, Reader, StoreAnswer)
  | got_it(Person, Shop, Reader, StoreAnswer)
  | stop_following(Person, Shop, Reader)
  | set_clock_back
  | crash

type Actions = List<Action> where it.size <= 16

data PlainReport { id: Text, author: Person, shop: Shop, rating: Rating }

data World {
  clients: List<TestClient>,
  store_ids: List<Text>,
  is_listed: List<Bool> = [true, true],
  recorded: List<Reader?> = [none, none, none],
  reports: List<PlainReport> = [],  // oldest first
  written: List<Text> = [],  // a report's id for each filing, and each edit that changed something
  notices: List<Int> = [0, 0, 0],
  told: Map<(Person, Shop, Reader), StoreAnswer> = Map(),  // one for each follow
}

fn in_order<T: Copy + Owned>(steps: PerStep<T>) -> List<T> {
  [steps.search, steps.product, steps.basket, steps.payment]
}

fn Rating.is_blank(self) -> Bool { in_order(@verdicts).all(it => it is none) }

fn Rating.answers(self) -> Answers {
  [search, product, basket, payment] = in_order(@verdicts).map(verdict => Answer {
    verdict,
    workaround: if verdict is not none { @workaround.text } else { "" },
  }) else panic("there are four steps")

  Answers { software: @reader.software, steps: PerStep { search, product, basket, payment } }
}

// ## Acting

// A refusal of any other kind, such as a broken rule's 500, fails the test.
fn is_accepted(send: fn() fails CallError) -> Bool {
  send() catch refusal {
    expect refusal.kind is :forbidden | :invalid
    return false
  }

  true
}

fn World.client(self, person: Person) -> TestClient { @clients[Int(person)] }

fn World.seen(self, report: PlainReport) -> Seen<ShownReport> {
  Seen.of(@client(report.author).send(Server.reports.own(report.id)).report)
}

fn World.act(edit self, action: Action) {
  before = copy self
  @send(action)
  :file(author, _, Rating { reader, .. }) | :correct(author, _, Rating { reader, .. }) =
    action else return
  for shop in Shop.all {
    answer = @answer(shop, reader)
    if @told.has((author, shop, reader)) and answer != before.answer(shop, reader) {
      @told[(author, shop, reader)] = answer
    }
  }
}

fn World.send(edit self, action: Action) {
  match action {
    :file(person, shop, rating) => {
      filing = Server.reports.file(@store_ids[Int(shop)], rating.answers())
      id = @client(person).send(filing) catch _ { "" }
      expect (id != "") == (@is_listed[Int(shop)] and not rating.is_blank())
      if id != "" {
        @reports.push(PlainReport { id, author: person, shop, rating })
        @written.push(id)
      }
    }
    :correct(person, pick, rating) => if not @reports.is_empty() {
      at = Int(pick) % @reports.size
      report = copy @reports[at]
      correcting =
        Server.reports.correct(report.id, Edit.of(report.rating.answers(), rating.answers()))
      may = person == report.author and not rating.is_blank()
      expect is_accepted(() => { _ = @client(person).send(correcting) }) == may
      if may and rating != report.rating {
        @reports[at].rating = rating
        @written.push(report.id)
      }
    }
    :save_unchanged(pick) => if not @reports.is_empty() {
      report = @reports[Int(pick) % @reports.size]
      correct_to(@client(report.author), report.id, report.rating.answers())
    }
    :delete(person, pick) => if not @reports.is_empty() {
      at = Int(pick) % @reports.size
      deleting = Server.reports.delete(@seen(@reports[at]))
      may = person == @reports[at].author
      expect is_accepted(() => @client(person).send(deleting)) == may
      if may { _ = @reports.remove(at) }
    }
    :take_down(person, pick) => if not @reports.is_empty() {
      at = Int(pick) % @reports.size
      taking_down = Server.takedowns.take_down(@seen(@reports[at]), "Untrue.")
      expect is_accepted(() => @client(person).send(taking_down)) == (person is :mo)
      if person is :mo {
        author = @reports.remove(at).author
        @notices[Int(author)] += 1
      }
    }
    :take_down_all(person, author) => {
      taking_down = Server.takedowns.take_down_all(id_of(@client(:mo), author.name), "Untrue.")
      (may, count) =
        (person is :mo and author is not :mo, @reports.count(it => it.author == author))
      expect is_accepted(() => {
        told = @client(person).send(taking_down)
        expect told == count
      }) == may

      if may {
        @reports.retain(it => it.author != author)
        @notices[Int(author)] += count
      }
    }
    :switch_listing(person, shop) => {
      entry = anonymous().send(Server.stores.one(@store_ids[Int(shop)]))
      switching = Server.stores.set_listed(Seen.of(entry), not @is_listed[Int(shop)])
      expect is_accepted(() => @client(person).send(switching)) == (person is :mo)
      if person is :mo { @is_listed[Int(shop)] = not @is_listed[Int(shop)] }
    }
    :record(person, reader) => {
      @client(person).send(Server.profile.set_software(reader.software))
      @recorded[Int(person)] = reader
    }
    :follow(person, shop, reader, shown) => {
      following = Server.follows.begin(@store_ids[Int(shop)], reader.software, shown)
      may = @is_listed[Int(shop)] or @told.has((person, shop, reader))
      expect is_accepted(() => @client(person).send(following)) == may
      if may { _ = @told.get_or_insert((person, shop, reader), shown) }
    }
    :got_it(person, shop, reader, shown) => {
      @client(person).send(Server.follows.got_it(@store_ids[Int(shop)], reader.software, shown))
      if @told.has((person, shop, reader)) { @told[(person, shop, reader)] = shown }
    }
    :stop_following(person, shop, reader) => {
      @client(person).send(Server.follows.stop(@store_ids[Int(shop)], reader.software))
      _ = @told.swap_remove((person, shop, reader))
    }
    :set_clock_back => move_clock(-1h)
    :crash => {
      kill()
      start([])
    }
  }
}

// ## Comparing

// The reports that rate a step, newest first.
fn World.reports_on(self, shop: Shop, reader: Reader?, step: Int) -> List<PlainReport> {
  @reports.reversed().filter(it => {
    it.shop == shop
      and it.rating.reader == reader
      and in_order(it.rating.verdicts)[step] is not none
  })
}

fn verdict_of(report: PlainReport?, step: Int) -> Verdict? {
  in_order((try report).rating.verdicts)[step]
}

fn World.answer(self, shop: Shop, reader: Reader) -> StoreAnswer {
  if not @is_listed[Int(shop)] { return :off_list }
  verdicts = [0, 1, 2, 3].map(step => verdict_of(@reports_on(shop, reader, step).first(), step))
  if verdicts.find(:impossible) is some(step) { return :barrier(Step.all[step]) }
  if verdicts.has(none) { :too_early } else { :passable }
}

fn World.check_following(self, person: Person) {
  // In the order of their names, each with today's answer, and with the old one if that's news.
  var follows = List<(Shop, Reader, StoreAnswer, StoreAnswer?)>()
  for shop in Shop.all {
    for reader in [Reader.iphone, Reader.mac] {
      (told, answer) = (@told.get((person, shop, reader)) else continue, @answer(shop, reader))
      follows.push((shop, reader, answer, if told == answer { none } else { told }))
    }
  }

  with_news = follows.filter(it => it.3 is not none)
  expect @client(person).send(Server.follows.news_count()) == with_news.size
  listed = @client(person).send(Server.follows.mine())
  expect listed.size == follows.size
  for i, (shop, reader, answer, was) in with_news + follows.filter(it => it.3 is none) {
    entry = listed[i].entry
    expect (entry.follow.store_id, entry.follow.software)
      == (@store_ids[Int(shop)], reader.software)
    expect (entry.store_name, entry.answer, entry.was) == (shop.name, answer, was)
    @check_forecast(entry.forecast, shop, reader)
    if answer is :off_list {
      expect listed[i].way_round is none
    } else {
      @check_way_round(listed[i].way_round, person, shop, reader)
    }
  }
}

fn World.check_forecast(self, told: Forecast?, shop: Shop, reader: Reader?) {
  expect told?.software == reader?.software
  forecast = told else return
  expect in_order(forecast.verdicts)
    == [0, 1, 2, 3].map(step => verdict_of(@reports_on(shop, reader, step).first(), step))
}

fn World.check_way_round(self, given: WayRound?, person: Person?, shop: Shop, reader: Reader?) {
  wanted = @first_way_round(shop, reader)
  expect given.map(it => (Int(it.step), it.quoted.report_id, it.quoted.author))
    == wanted.map(((step, report)) => (step, report.id, name_heard(person, report.author)))
  expect given is none or given?.quoted.finding.workaround == "Press B."
}

// The first barrier, and the report whose workaround goes beside it.
fn World.first_way_round(self, shop: Shop, reader: Reader?) -> (Int, PlainReport)? {
  step = try [0, 1, 2, 3].first_where(it => {
    verdict_of(@reports_on(shop, reader, it).first(), it) == :impossible
  })

  (step, try @way_round(shop, reader, step))
}

fn World.way_round(self, shop: Shop, reader: Reader?, step: Int) -> PlainReport? {
  @reports_on(shop, reader, step)
    .first_where(it => verdict_of(it, step) == :impossible and it.rating.has_workaround())
}

// Compares the store list and each store's page. `person` is none for a visitor.
fn World.check_guide(self, person: Person?, using: Reader?) {
  client = if person is some(known) { @client(known) } else { anonymous() }
  reader = if using is none and person is some(known) { @recorded[Int(known)] } else { using }

  listed = Shop.all.filter(shop => @is_listed[Int(shop)])
  overview = client.send(Server.guide.overview(using?.software))
  expect overview.stores.map(it => it.entry.listing.name) == listed.map(it => Text(it.name))
  for i, shop in listed {
    @check_forecast(overview.stores[i].forecast, shop, reader)
    @check_way_round(overview.stores[i].way_round, person, shop, reader)
  }

  for shop in Shop.all {
    page = client.send(Server.guide.store(@store_ids[Int(shop)], using?.software))
    @check_forecast(page.forecast, shop, reader)
    @check_way_round(page.way_round, person, shop, reader)
    expect page.report_count == @reports.count(it => it.shop == shop)
    for step, advice in in_order(page.advice) {
      newest_first = @reports_on(shop, reader, step)
      expect advice?.deciding.report_id == newest_first.first()?.id
      said = advice else continue
      expect said.deciding.author == name_heard(person, newest_first[0].author)
      expect said.previous_verdict == verdict_of(newest_first.get(1), step)

      var earlier = newest_first[1..].filter(it => it.rating.has_workaround())
      earlier.truncate(3)
      if verdict_of(newest_first[0], step) == :impossible
          and @way_round(shop, reader, step) is some(way) {
        if way != newest_first[0] and not earlier.has(way) { earlier.push(way) }
      }

      expect said.earlier_workarounds.map(it => (it.report_id, it.author))
        == earlier.map(it => (it.id, name_heard(person, it.author)))
    }
  }
}

fn name_heard(person: Person?, author: Person) -> Text {
  if person is none { return "a shopper" }
  if person == author { "you" } else { "someone called {author.name}" }
}

fn World.check_own(self, person: Person) {
  own = @reports.reversed().filter(it => it.author == person)
  expect @client(person).send(Server.history.mine(none)).items.map(it => it.report.id)
    == own.map(it => it.id)
  expect @client(person).send(Server.takedowns.mine()).size == @notices[Int(person)]
  listed = @client(:mo).send(Server.people.list()).first_where(it => it.name == person.name)
  expect listed?.report_count == own.size
}

// Whatever was written last is what a moderator reads first, beside its author's address.
fn World.check_moderators_list(self) {
  oldest_first = @reports
    .map(it => it.id)
    .sorted_by(id => @written.find_last_where(it => it == id) else panic("it was filed"))
  expect moderated_ids(@client(:mo)) == oldest_first.reversed()
  for listed in @client(:mo).send(Server.history.everyones(none)).items {
    author = @reports.first_where(it => it.id == listed.report.id)?.author
    expect listed.author_email == author.map(it => "{it.name}@example.com")
  }
}

test "the server agrees with a plain list of reports" (first: [Rating; 3], actions: Actions)
    with scenarios {
  set_time_limit(3m)
  play(() => {
    var world = World {
      clients: [joined("ann"), joined("bo"), invited("mo", :moderator).0],
      store_ids: Shop.all.map(shop => listed_store(shop.name)),
    }

    // So that there's something to correct, delete, overrule and hear of from the start.
    for i, person in Person.all {
      for reader in Reader.all { world.act(:follow(person, :quill, reader, :too_early)) }
      world.act(:file(person, :quill, first[i]))
    }

    for action in actions {
      world.act(action)
      world.check_moderators_list()
      for person in Person.all { world.check_following(person) }
      for reader in Reader.all { world.check_guide(none, reader) }
    }

    for person in Person.all {
      world.check_guide(person, none)
      world.check_guide(person, :mac)
      world.check_own(person)
    }
  })
}
