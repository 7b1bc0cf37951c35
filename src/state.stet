// What the server saves, and the rules that it follows. Rows are held in memory, and each change is
// synced to a log on disk before the reply is sent.
import server/members
import server/private_rows { Private }
import server/saved_state
import server/store
import ../share/catalog { Listing }
import ../share/findings { Findings, rates_a_step }
import ../share/journey { Step }
import ../share/software { Software }
import ../share/spellings { name_key, website_key }
import ./roles { Role }
import ./saved_follows { Following }

// A form shows the message that follows each `where`.
pub type UserName = Text
  where not it.is_blank() and it.char_count() <= 100, "Enter a name of up to 100 characters."

// What a moderator tells a shopper about a decision.
pub type Reason = Text
  where not it.is_blank() and it.char_count() <= 500, "Give a reason, in up to 500 characters."

pub data InviterIndexes { sender: store.Index<Text> }

pub InviterIndexes is store.Indexes<Text, Text> {
  fn add_keys(edit self, _invitee_id: Text, sender_id: Text) { @sender.add(sender_id) }
}

pub data Profile { software: Software }

// A store that's taken off the list keeps its row, and so its reports.
pub data Store { listing: Listing, is_listed: Bool = true }

pub data StoreIndexes { name: store.Index<Text>, website: store.Index<Text> }

pub StoreIndexes is store.Indexes<Text, Store> {
  fn add_keys(edit self, _id: Text, saved: Store) {
    // A rule keeps names apart, since a unique key would stop the server from starting on data that
    // was saved when fewer spellings counted as the same.
    @name.add(name_key(saved.listing.name))
    @website.add_unique(website_key(saved.listing.website))
  }
}

pub data Report {
  author_id: Text,
  store_id: Text,
  filed_at: Moment,
  corrected_at: Moment? = none,

  // A new id for each filing and each edit. It's "" in a report from an earlier release.
  write_id: Text = "",
  software: Software,
  findings: Findings,
} where rates_a_step(findings)

// The moderators read the greatest first. Ids keep their order when times tie or the clock is set
// back, so the time only places the reports that have no `write_id`.
fn Report.write_order(self) -> (Text, Moment) { (@write_id, @corrected_at else @filed_at) }

// `step` is by store, screen reader and step, and has each step that a report rates. `way_round`
// has just those that it gives a way round.
pub data ReportIndexes {
  author: store.Index<Text>,
  store: store.Index<Text>,
  step: store.Index<(Text, Text, Int)>,
  way_round: store.Index<(Text, Text, Int)>,
  write_order: store.Index<(Text, Moment)>,
}

pub ReportIndexes is store.Indexes<Text, Report> {
  fn add_keys(edit self, _id: Text, report: Report) {
    @author.add(report.author_id)
    @store.add(report.store_id)
    @write_order.add(report.write_order())

    // The proofs in latest.stet can follow these, as they couldn't a loop.
    @add_step(report, :search)
    @add_step(report, :product)
    @add_step(report, :basket)
    @add_step(report, :payment)
  }
}

fn ReportIndexes.add_step(edit self, report: Report, step: Step) {
  finding = report.findings.at(step) else return
  @step.add((report.store_id, report.software.name, Int(step)))
  if finding.gives_way_round() {
    @way_round.add((report.store_id, report.software.name, Int(step)))
  }
}

// What's left of a report that a moderator took down, until its author dismisses it.
pub data Takedown { store_id: Text, filed_at: Moment, reason: Reason }

pub data Suggestion { listing: Listing }

pub data SuggestionIndexes { id: store.Index<Text> }

pub SuggestionIndexes is store.Indexes<(Text, Text), Private<Suggestion>> {
  fn add_keys(edit self, key: (Text, Text), _suggestion: Private<Suggestion>) {
    @id.add_unique(key.1)
  }
}

pub type Outcome = added(store_id: Text) | declined(reason: Reason)

// A moderator's answer to a suggestion.
pub data Reply { store_name: Text, outcome: Outcome }

pub type State {
  // By user id. Show these to others, and not email addresses.
  pub names: store.Table<Text, UserName> = store.Table(),
  pub profiles: store.Table<Text, Private<Profile>> = store.Table(),                   // by user id
  pub stores: store.Table<Text, Store, store.InMemory, StoreIndexes> = store.Table(),  // by id

  // By an invitee's id, the id of whoever invited them last. They may have accepted since.
  pub inviters: store.Table<Text, Text, store.InMemory, InviterIndexes> = store.Table(),

  // By id. An id sorts after all the earlier ones, so the latest report has the greatest.
  pub reports: store.Table<Text, Report, store.InMemory, ReportIndexes> = store.Table(),

  // By the author's id and the report's.
  pub takedowns: store.Table<(Text, Text), Private<Takedown>> = store.Table(),

  // By the shopper's id and the suggestion's. A suggestion waits here until a reply replaces it.
  pub suggestions: store.Table<(
    Text,
    Text,
  ), Private<Suggestion>, store.InMemory, SuggestionIndexes> = store.Table(),
  pub replies: store.Table<(Text, Text), Private<Reply>> = store.Table(),

  // By user id. A shopper's follows share a row, since a key that named a store wouldn't be
  // private.
  pub following: store.Table<Text, Private<Following>> = store.Table(),
}

pub State is store.Tables

// Anyone can join, so these keep one account from filling the server or swamping the moderators.
// In no other table can a shopper have more than one row of their own making.
pub const max_daily_reports = 50
pub const max_waiting_suggestions = 10

// Disabling someone ends all of their waiting invitations, which has to fit in one change.
pub const max_waiting_invitations = 1_000

// The ids of an author's reports from the last 24 hours. It stops looking at one over the limit.
pub fn recent_reports(db: State, author_id: Str, now: Moment) -> List<Text> {
  // Nobody is held back by someone else's report, an old one, or one that's counted twice.
  claim every id in result {
    db.reports.row(id) is some(report)
      and report.author_id == author_id
      and now - report.filed_at < 24h
  }

  claim every i in 0..result.size {
    every j in i + 1..result.size { result[j] != result[i] }
  }

  db.reports
    .all_with_key(it => it.author, author_id)
    .reversed()
    .limit(max_daily_reports + 1)
    .keys()
    .filter(id => db.reports.get(id) is some(report) and now - report.filed_at < 24h)
}

pub const database = saved_state.Database<State>.new()

// Users sign in with an email address that they've shown is theirs. Their session is in a cookie.
pub const store_options: saved_state.Options = saved_state.Options {
  members: members.Options {
    token_transport: :cookie,
    names: :confirmed_emails,
    // So that an admin who leaves can be removed by another. Any admin can then demote or disable
    // the rest.
    top_role: Role.admin.rank(),
  },
}

pub State is saved_state.Stored {
  keeps_members = true
  keeps_jobs = true
  staff_role = Role.moderator.rank()  // The lowest rank for an export that takes `Staff`.

  // This runs after every change, whichever mutation, job or sign-up made it. If a rule is broken,
  // nothing is saved. state.tests breaks each on purpose.
  fn rules(before: State, after: State, edit tx: saved_state.Tx) {
    // A new table won't compile until it's listed here. Give it a function of rules too.
    State {
      names: _,
      profiles: _,
      stores: _,
      inviters: _,
      reports: _,
      takedowns: _,
      suggestions: _,
      replies: _,
      following: _,
    } = after

    name_rules(before, after, edit tx)
    profile_rules(before, after, edit tx)
    store_rules(before, after, edit tx)
    inviter_rules(before, after, edit tx)
    report_rules(before, after, edit tx)
    takedown_rules(before, after, edit tx)
    suggestion_rules(before, after, edit tx)
    reply_rules(before, after, edit tx)
    following_rules(before, after, edit tx)

    // The `proved require` lines in those functions only go on to each mutation and job to prove
    // if this function has such a line too (`stet doc SPEC.18.2`).
    proved require true
  }

  // These are true of every row, so a start tests the saved ones too.
  fn invariants(before: State, after: State, edit checks: saved_state.Checks) {
    State {
      names: _,
      profiles,
      stores: _,
      inviters: _,
      reports: _,
      takedowns,
      suggestions,
      replies,
      following,
    } = after

    // The rules go by a row's key, and reading goes by its owner. If the two differed, a notice
    // could be left where its author can't read it, or a row be shown to someone else.
    owners_match = profiles.all_changes(before.profiles, (id, _, row) => is_owner(id, row))
      and takedowns.all_changes(before.takedowns, (key, _, row) => is_owner(key.0, row))
      and suggestions.all_changes(before.suggestions, (key, _, row) => is_owner(key.0, row))
      and replies.all_changes(before.replies, (key, _, row) => is_owner(key.0, row))
      and following.all_changes(before.following, (id, _, row) => is_owner(id, row))
    kept_owners_match =
      checks.keeps_rule("a private row belongs to the person it's filed under", owners_match)
    proved require kept_owners_match
  }
}

// A row that has been removed is none, and passes.
fn is_owner<T>(user_id: Str, row: Private<T>?) -> Bool { row is none or row?.owner == user_id }

// ## Each table's rules

fn name_rules(before: State, after: State, edit tx: saved_state.Tx) {
  is_moderator = is_by_moderator(tx)
  only_own_name =
    after.names.all_changes(before.names, (member_id, _, _) => member_id == tx.user_id)
  tx.guard_rule("only a moderator can set someone else's name", only_own_name or is_moderator)
}

fn profile_rules(before: State, after: State, edit tx: saved_state.Tx) {
  only_own_profile = after.profiles.all_changes(before.profiles, (id, _, _) => id == tx.user_id)
  kept_only_own_profile =
    tx.keeps_rule("only a shopper can record their own screen reader", only_own_profile)
  proved require kept_only_own_profile
}

fn store_rules(before: State, after: State, edit tx: saved_state.Tx) {
  is_moderator = is_by_moderator(tx)
  only_moderators = after.stores.all_changes(before.stores, (_, _, _) => is_moderator)
  kept_only_moderators =
    tx.keeps_rule("only a moderator can change the store list", only_moderators)
  proved require kept_only_moderators

  none_deleted = after.stores.all_changes(before.stores, (_, _, saved) => saved is not none)
  kept_none_deleted = tx.keeps_rule("a store is never deleted", none_deleted)
  proved require kept_none_deleted

  names_differ = after.stores.all_new_values(
    before.stores,
    saved => name_key(saved.listing.name),
    key => after.stores.count_by(it => it.name, key) == 1,
  )

  tx.guard_rule("a store can't take another's name", names_differ)
}

fn inviter_rules(before: State, after: State, edit tx: saved_state.Tx) {
  is_moderator = is_by_moderator(tx)
  invited_honestly = after.inviters.all_changes(before.inviters, (_, _, sender_id) => {
    is_moderator and (sender_id is none or sender_id == tx.user_id)
  })

  kept_invited_honestly = tx.keeps_rule(
    "only a moderator sends or ends an invitation, and sends it in their own name",
    invited_honestly,
  )
  proved require kept_invited_honestly

  few_invitations = after.inviters.all_new_values(
    before.inviters,
    sender_id => copy sender_id,
    sender_id => after.inviters.count_by(it => it.sender, sender_id) <= max_waiting_invitations,
  )

  tx.guard_rule("one person can only have so many invitations waiting", few_invitations)
}

fn report_rules(before: State, after: State, edit tx: saved_state.Tx) {
  is_moderator = is_by_moderator(tx)
  filed_honestly = after.reports.all_changes(before.reports, (_, old_report, new_report) => {
    (none, some(report)) = (old_report, new_report) else return true
    report.author_id == tx.user_id
      and report.filed_at == tx.now
      and after.stores.get(report.store_id)?.is_listed == true
  })

  kept_filed_honestly = tx.keeps_rule(
    "a report is filed in one's own name, dated now, on a listed store",
    filed_honestly,
  )
  proved require kept_filed_honestly

  // The greatest id decides a step, so a report with a made-up one could stay on top or never
  // count. A proof doesn't know the order of new ids, so this is only checked as it runs.
  filed_last = after.reports.all_changes(before.reports, (id, old_report, _) => {
    old_report is not none or before.reports.all().after(id).limit(1).keys().is_empty()
  })

  tx.guard_rule("a new report comes after all the others", filed_last)

  only_author_edits = after.reports.all_changes(before.reports, (_, old_report, new_report) => {
    (some(was), some(now)) = (old_report, new_report) else return true
    was.author_id == tx.user_id
      and (now.author_id, now.store_id, now.filed_at) == (was.author_id, was.store_id, was.filed_at)
  })

  kept_only_author_edits = tx.keeps_rule(
    "only its author edits a report, and it keeps its author, store and date",
    only_author_edits,
  )
  proved require kept_only_author_edits

  edits_show = after.reports.all_changes(before.reports, (_, old_report, new_report) => {
    (some(was), some(now)) = (old_report, new_report) else return true
    now == was or now.corrected_at == tx.now
  })

  kept_edits_show = tx.keeps_rule("an edited report says when it was edited", edits_show)
  proved require kept_edits_show

  moderators_see_writes = after.reports.all_changes(before.reports, (_, _, new_report) => {
    report = new_report else return true
    before.reports
      .all_by(it => it.write_order)
      .after(report.write_order())
      .limit(1)
      .keys()
      .is_empty()
  })

  tx.guard_rule("a new or edited report comes first for the moderators", moderators_see_writes)

  removed_fairly = after.reports.all_changes(before.reports, (id, old_report, new_report) => {
    (some(report), none) = (old_report, new_report) else return true
    report.author_id == tx.user_id or (is_moderator and after.takedowns.has((report.author_id, id)))
  })

  kept_removed_fairly =
    tx.keeps_rule("only its author removes a report, or a moderator who says why", removed_fairly)
  proved require kept_removed_fairly

  few_reports = after.reports.all_new_values(
    before.reports,
    report => report.author_id,
    author_id => recent_reports(after, author_id, tx.now).size <= max_daily_reports,
  )

  tx.guard_rule("one account can only add so much", few_reports)
}

fn takedown_rules(before: State, after: State, edit tx: saved_state.Tx) {
  is_moderator = is_by_moderator(tx)
  notices_are_real = after.takedowns.all_changes(before.takedowns, (key, _, takedown) => {
    if takedown is none { key.0 == tx.user_id } else { is_moderator }
  })

  kept_notices_are_real = tx.keeps_rule(
    "only a moderator leaves a notice, and only its reader dismisses it",
    notices_are_real,
  )
  proved require kept_notices_are_real
}

fn suggestion_rules(before: State, after: State, edit tx: saved_state.Tx) {
  suggested_honestly = after.suggestions.all_changes(before.suggestions, (key, was, suggestion) => {
    if suggestion is none { after.replies.has(key) } else { was is none and key.0 == tx.user_id }
  })

  kept_suggested_honestly = tx.keeps_rule(
    "a suggestion is made in one's own name, and waits unchanged for its reply",
    suggested_honestly,
  )
  proved require kept_suggested_honestly

  few_suggestions = after.suggestions.all_changes(before.suggestions, (key, _, suggestion) => {
    suggestion is none or after.suggestions.all().under(key.0).count() <= max_waiting_suggestions
  })

  tx.guard_rule("one account can only add so much", few_suggestions)
}

fn reply_rules(before: State, after: State, edit tx: saved_state.Tx) {
  is_moderator = is_by_moderator(tx)
  moderators_reply = after.replies.all_changes(before.replies, (_, _, _) => is_moderator)
  kept_moderators_reply = tx.keeps_rule("only a moderator answers a suggestion", moderators_reply)
  proved require kept_moderators_reply
}

fn following_rules(before: State, after: State, edit tx: saved_state.Tx) {
  // So a change to a store or a report does no work for its other followers, either.
  only_own_follows = after.following.all_changes(before.following, (id, _, _) => id == tx.user_id)
  kept_only_own_follows =
    tx.keeps_rule("only a shopper can change what they follow", only_own_follows)
  proved require kept_only_own_follows
}

fn is_by_moderator(tx: saved_state.Tx) -> Bool { tx.role >= Role.moderator.rank() }
