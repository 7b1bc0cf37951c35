// What shoppers have said about one step of a store, with one screen reader.
import server/backend { User }
import ../share/findings { Finding }
import ../share/journey { Step, Verdict }
import ../share/software { Software }
import ./access
import ./latest
import ./state { State }

pub data Testimony {
  key report_id: Text,
  author: Text,
  filed_at: Moment,
  corrected_at: Moment?,
  finding: Finding,
}

pub data Advice {
  deciding: Testimony,
  previous_verdict: Verdict?,

  // A newer report needn't repeat a trick that still works.
  earlier_workarounds: List<Testimony>,
}

// Whether this quotes its report faithfully, and that report is on this store with this software.
spec fn Testimony.is_from(self, db: State, store_id: Str, software: Software, step: Step) -> Bool {
  report = db.reports.row(@report_id) else return false
  report.store_id == store_id
    and report.software == software
    and report.findings.at(step) == @finding
    and report.filed_at == @filed_at
    and report.corrected_at == @corrected_at
}

// Whether it quotes the report that decides the step, and workarounds from older ones on the same.
pub spec fn is_about(
  said: Advice?,
  db: State,
  store_id: Str,
  software: Software,
  step: Step,
) -> Bool {
  deciding_id = latest.report_on(db, store_id, software, step) else return said is none
  said is some(found)
    and found.deciding.report_id == deciding_id
    and found.deciding.is_from(db, store_id, software, step)
    and every earlier in found.earlier_workarounds {
      earlier.is_from(db, store_id, software, step)
        and earlier.report_id < deciding_id
        and earlier.finding.has_workaround()
    }
}

pub spec fn Advice.quotes(self, quoted: Testimony) -> Bool {
  @deciding == quoted or @earlier_workarounds.has(quoted)
}

// Whether it quotes the latest way round the step, if that's impossible.
pub spec fn has_way_round(
  said: Advice?,
  db: State,
  user: User?,
  store_id: Str,
  software: Software,
  step: Step,
) -> Bool {
  if latest.verdict_on(db, store_id, software, step) is not some(:impossible) { return true }
  id = latest.way_round(db, store_id, software, step) else return true
  quoted = testimony(db, user, id, step) catch _ { return false }
  said is some(found) and found.quotes(quoted)
}

pub spec fn Advice.names_nobody(self) -> Bool {
  @deciding.author == "a shopper"
    and every earlier in @earlier_workarounds { earlier.author == "a shopper" }
}

const reports_to_search = 20
const max_earlier_workarounds = 3

// Returns none if nobody has reported on the step.
pub fn on_step(db: State, user: User?, store_id: Str, software: Software, step: Step) -> Advice? {
  claim succeeds and is_about(result, db, store_id, software, step)
  claim succeeds and has_way_round(result, db, user, store_id, software, step)
  claim succeeds
    and result?.deciding.finding.verdict == latest.verdict_on(db, store_id, software, step)
  claim succeeds and if user is none and result is some(said) { said.names_nobody() }

  ids = latest.reports_on(db, store_id, software, step, reports_to_search)
  prove ids.first() == latest.report_on(db, store_id, software, step)
  newest_first = ids.map(id => testimony(db, user, id, step))
  prove every quoted in newest_first { quoted.is_from(db, store_id, software, step) }
  prove every i in 1..newest_first.size { newest_first[i].report_id < ids[0] }
  deciding = try newest_first.first()
  is_barrier = deciding.finding.verdict is :impossible
  way_round = if is_barrier { way_round_on(db, user, store_id, software, step) } else { none }
  Advice {
    deciding,
    previous_verdict: newest_first.get(1)?.finding.verdict,
    earlier_workarounds: earlier_workarounds(deciding, newest_first[1..], way_round),
  }
}

// What's quoted after the deciding report: the newest few workarounds, and the way round however
// old it is.
fn earlier_workarounds(
  deciding: Testimony,
  newest_first: [Testimony],
  way_round: Testimony?,
) -> List<Testimony> {
  var newest = newest_first.filter(it => it.finding.has_workaround())
  newest.truncate(max_earlier_workarounds)
  kept = way_round else return newest
  if kept == deciding or newest.has(kept) { newest } else { newest + [kept] }
}

fn way_round_on(
  db: State,
  user: User?,
  store_id: Str,
  software: Software,
  step: Step,
) -> Testimony? {
  testimony(db, user, try latest.way_round(db, store_id, software, step), step)
}

// The way round a store's first barrier, which is at `step`.
pub data WayRound { step: Step, quoted: Testimony }

// Whether it's the way round this store's first barrier, if it has one.
pub spec fn is_for_first_barrier(
  given: WayRound?,
  db: State,
  user: User?,
  store_id: Str,
  software: Software?,
) -> Bool {
  chosen = software else return given is none
  step = journey.first_barrier(latest.verdicts(db, store_id, chosen)) else return given is none
  id = latest.way_round(db, store_id, chosen, step) else return given is none
  quoted = testimony(db, user, id, step) catch _ { return false }
  given?.step == step and given?.quoted == quoted
}

pub fn for_first_barrier(db: State, user: User?, store_id: Str, software: Software) -> WayRound? {
  claim succeeds and is_for_first_barrier(result, db, user, store_id, software)

  // Nobody is left at a barrier with no way round, while any report gives one.
  claim succeeds
    and if journey.first_barrier(latest.verdicts(db, store_id, software)) is some(barrier) {
      latest.is_latest_way_round(result?.quoted.report_id, db, store_id, software, barrier)
    }

  // Nobody is sent to try words that weren't written about this very barrier, or that have since
  // been changed or taken down.
  claim succeeds
    and if result is some(given) {
      given.quoted.is_from(db, store_id, software, given.step)
        and given.quoted.finding.verdict is :impossible
        and latest.verdict_on(db, store_id, software, given.step) is some(:impossible)
    }

  claim succeeds
    and if user is none and result is some(given) { given.quoted.author == "a shopper" }

  step = try journey.first_barrier(latest.verdicts(db, store_id, software))
  WayRound { step, quoted: try way_round_on(db, user, store_id, software, step) }
}

fn testimony(db: State, user: User?, report_id: Str, step: Step) -> Testimony {
  claim succeeds == (db.reports.row(report_id) is not none)
  claim if succeeds {
    result.report_id == report_id and (user is not none or result.author == "a shopper")
  }

  claim if succeeds and db.reports.row(report_id) is some(saved) {
    saved.findings.at(step) == result.finding
      and saved.filed_at == result.filed_at
      and saved.corrected_at == result.corrected_at
  }

  report = access.report(db, report_id)
  finding = report.findings.at(step) else panic("the index only has the steps that a report rates")
  author = access.author_name(db, user, report)
  Testimony {
    report_id,
    author,
    filed_at: report.filed_at,
    corrected_at: report.corrected_at,
    finding,
  }
}
