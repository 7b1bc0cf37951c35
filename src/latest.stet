// Finds the report that decides each step.
import ../share/journey { Step, Verdict, Verdicts, per_step }
import ../share/software { Software }
import ./state { State }

// What the report `id` says of this step, if it's about this store and was made with this software.
// The claims are in terms of this, which doesn't use the index.
pub spec fn says(db: State, id: Text, store_id: Str, software: Software, step: Step) -> Verdict? {
  report = try db.reports.row(id)
  if report.store_id == store_id and report.software == software {
    report.findings.at(step)?.verdict
  } else {
    none
  }
}

// The ids of up to `count` reports on a step, newest first.
pub fn reports_on(
  db: State,
  store_id: Str,
  software: Software,
  step: Step,
  count: Int,
) -> List<Text> {
  claim result.size <= max(count, 0)
  claim every id in result { says(db, id, store_id, software, step) is not none }
  claim every i in 0..result.size {
    every j in i + 1..result.size { result[j] < result[i] }
  }

  // One is only left out if the list is full of newer ones.
  claim every id: Text {
    if says(db, id, store_id, software, step) is not none {
      result.has(id) or (result.size >= count and every newer in result { id < newer })
    }
  }

  db.reports
    .all_with_key(it => it.step, (store_id, software.name, Int(step)))
    .reversed()
    .limit(count)
    .keys()
}

// The id of the latest report on a step.
pub fn report_on(db: State, store_id: Str, software: Software, step: Step) -> Text? {
  claim if result is some(latest) { says(db, latest, store_id, software, step) is not none }
  claim every id: Text {
    if says(db, id, store_id, software, step) is not none {
      result is some(latest) and id <= latest
    }
  }

  reports_on(db, store_id, software, step, 1).first()
}

pub fn verdict_on(db: State, store_id: Str, software: Software, step: Step) -> Verdict? {
  claim if report_on(db, store_id, software, step) is some(latest) {
    result == says(db, latest, store_id, software, step)
  } else {
    result is none
  }

  report = try db.reports.get(try report_on(db, store_id, software, step))
  report.findings.at(step)?.verdict
}

pub fn verdicts(db: State, store_id: Str, software: Software) -> Verdicts {
  claim every step: Step { result.at(step) == verdict_on(db, store_id, software, step) }

  per_step(step => verdict_on(db, store_id, software, step))
}

// Whether the report `id` rated this step impossible, and gave a workaround.
pub spec fn gives_way_round(
  db: State,
  id: Text,
  store_id: Str,
  software: Software,
  step: Step,
) -> Bool {
  says(db, id, store_id, software, step) is some(:impossible)
    and db.reports.row(id) is some(report)
    and report.findings.at(step) is some(finding)
    and finding.has_workaround()
}

// Whether `found` is the latest of all such reports, or is none because there aren't any.
pub spec fn is_latest_way_round(
  found: Text?,
  db: State,
  store_id: Str,
  software: Software,
  step: Step,
) -> Bool {
  latest = found
    else return every id: Text { not gives_way_round(db, id, store_id, software, step) }
  gives_way_round(db, latest, store_id, software, step) and every id: Text {
    id <= latest or not gives_way_round(db, id, store_id, software, step)
  }
}

// The id of the latest report that gives a way round a step, however old.
pub fn way_round(db: State, store_id: Str, software: Software, step: Step) -> Text? {
  claim is_latest_way_round(result, db, store_id, software, step)

  key = (store_id, software.name, Int(step))
  ids = db.reports.all_with_key(it => it.way_round, key).reversed().limit(1).keys()
  prove every id: Text {
    if gives_way_round(db, id, store_id, software, step) { not ids.is_empty() and id <= ids[0] }
  } by {
    cases step
  }

  ids.first()
}

// Nobody is sent to a store on the word of other software, or to one where the last shopper with
// theirs was stopped.
pub proof fn passable_is_earned(
  db: State,
  store_id: Str,
  software: Software,
  step: Step,
  id: Text,
) {
  require journey.outlook(verdicts(db, store_id, software)) is :passable
  claim any other: Text {
    says(db, other, store_id, software, step) is some(:easy | :awkward)
  }

  claim if says(db, id, store_id, software, step) is some(:impossible) {
    any later: Text {
      later > id and says(db, later, store_id, software, step) is some(:easy | :awkward)
    }
  }
}
