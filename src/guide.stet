// What a reader is told about the stores. Visitors may ask too. `using` is the screen reader to
// answer for, and without it that's the one which the reader has recorded.
import json { Json }
import server/backend { Now, User }
import ../share/journey { PerStep, Step, Verdicts, per_step }
import ../share/software { Software }
import ./access
import ./advice { Advice, WayRound }
import ./latest
import ./state { State }
import ./stores { StoreEntry }

// How one store goes with one screen reader. `is_dated` says that a verdict is over a year old.
pub data Forecast { software: Software, verdicts: Verdicts, is_dated: Bool }

const year = 24h * 365

spec fn has_old_verdict(db: State, now: Moment, store_id: Str, software: Software) -> Bool {
  any step: Step {
    latest.report_on(db, store_id, software, step) is some(id)
      and db.reports.row(id) is some(report)
      and now - report.filed_at > 24h * 365
  }
}

// Whether a forecast is for this screen reader, has this store's verdicts with it, and is marked
// just if one of them is old.
pub spec fn Forecast.is_for(
  self,
  db: State,
  now: Moment,
  store_id: Str,
  software: Software,
) -> Bool {
  @software == software
    and @verdicts == latest.verdicts(db, store_id, software)
    and @is_dated == has_old_verdict(db, now, store_id, software)
}

// Whether this is what a reader should be told. One who has named no screen reader gets nothing.
spec fn is_readers(
  forecast: Forecast?,
  db: State,
  now: Moment,
  store_id: Str,
  software: Software?,
) -> Bool {
  chosen = software else return forecast is none
  forecast is some(given) and given.is_for(db, now, store_id, chosen)
}

pub fn Forecast.new(db: State, now: Moment, store_id: Str, software: Software) -> Forecast {
  claim succeeds and result.is_for(db, now, store_id, software)

  is_dated = Step.all.any(step => {
    id = latest.report_on(db, store_id, software, step) else return false
    now - access.report(db, id).filed_at > year
  })

  Forecast { software, verdicts: latest.verdicts(db, store_id, software), is_dated }
}

fn Forecast.has_verdict(self) -> Bool { Step.all.any(step => @verdicts.at(step) is not none) }

fn software_for(db: State, user: User?, using: Software?) -> Software? {
  claim if using is not none { result == using }
  claim if using is none and user is none { result is none }
  claim if using is none and user is some(reader) { result == access.own_software(db, reader) }

  if using is not none { using } else { access.own_software(db, try user) }
}

fn way_round_for(db: State, user: User?, store_id: Str, software: Software?) -> WayRound? {
  advice.for_first_barrier(db, user, store_id, try software)
}

// There are no forecasts until the reader has named a screen reader.
pub data RatedStore { entry: StoreEntry, forecast: Forecast?, way_round: WayRound? }
RatedStore is Json { way_round as "workaround" }

pub data Overview { software: Software?, stores: List<RatedStore> }

export query overview(user: User?, db: State, now: Now, using: Software?) -> Overview by anyone {
  claim succeeds and result.software == software_for(db, user, using)
  claim succeeds and every rated in result.stores {
    is_readers(rated.forecast, db, now, rated.entry.id, result.software)
  }

  claim succeeds and every rated in result.stores {
    advice.is_for_first_barrier(rated.way_round, db, user, rated.entry.id, result.software)
  }

  // It has each listed store once, and no other.
  claim succeeds and every id: Text {
    if db.stores.row(id)?.is_listed == true {
      any rated in result.stores { rated.entry.id == id }
    }
  }

  claim succeeds
    and every rated in result.stores { rated.entry.is_saved_in(db) and rated.entry.is_listed }

  claim succeeds and result.stores.size == db.stores.entries().count(row => row.1.is_listed)

  software = software_for(db, user, using)
  rated = stores.by_name(access.listed_stores(db)).map(entry => RatedStore {
    entry,
    forecast: software.map(chosen => Forecast(db, now, entry.id, chosen)),
    way_round: way_round_for(db, user, entry.id, software),
  })

  Overview { software, stores: rated }
}

pub data StoreGuide {
  entry: StoreEntry,
  forecast: Forecast?,
  way_round: WayRound?,
  advice: PerStep<Advice?>,
  others: List<Forecast>,  // for each other screen reader that has a report
  report_count: Int,
}

StoreGuide is Json { way_round as "workaround" }

export query store(
  user: User?,
  db: State,
  now: Now,
  id: Text,
  using: Software?,
) -> StoreGuide by anyone {
  spec own = software_for(db, user, using)
  claim succeeds == (db.stores.row(id) is not none)
  claim if succeeds { result.entry.id == id and result.entry.is_saved_in(db) }
  claim if succeeds { is_readers(result.forecast, db, now, id, own) }

  claim if succeeds {
    every step: Step {
      if own is some(chosen) {
        advice.is_about(result.advice.at(step), db, id, chosen, step)
          and advice.has_way_round(result.advice.at(step), db, user, id, chosen, step)
      } else {
        result.advice.at(step) is none
      }
    }
  }

  // The page never gives one verdict at its top and another under the step.
  claim if succeeds {
    every step: Step {
      result.advice.at(step)?.deciding.finding.verdict == result.forecast?.verdicts.at(step)
    }
  }

  // Nor a way round at its top that isn't under the step.
  claim if succeeds {
    advice.is_for_first_barrier(result.way_round, db, user, id, own)
  }

  claim if succeeds and result.way_round is some(given) {
    result.advice.at(given.step) is some(said) and said.quotes(given.quoted)
  }

  claim if succeeds and user is none {
    every step: Step {
      if result.advice.at(step) is some(said) { said.names_nobody() }
    }
  }

  // The comparison has just the other screen readers that have a verdict here.
  claim if succeeds {
    every other in result.others {
      other.is_for(db, now, id, other.software) and other.software != own and other.has_verdict()
    }
  }

  claim if succeeds {
    every other: Software {
      if other != own and any step: Step { latest.verdict_on(db, id, other, step) is not none } {
        any shown in result.others { shown.software == other }
      }
    }
  }

  entry = StoreEntry(id, access.store(db, id))
  software = software_for(db, user, using)
  forecasts = Software.all.map(it => Forecast(db, now, id, it))
  prove every other: Software { forecasts[Int(other)].is_for(db, now, id, other) }
  StoreGuide {
    entry,
    forecast: forecasts.first_where(it => it.software == software),
    way_round: way_round_for(db, user, id, software),
    advice: per_step(step => advice.on_step(db, user, id, try software, step)),
    others: forecasts.filter(it => it.software != software and it.has_verdict()),
    report_count: db.reports.count_by(it => it.store, id),
  }
}
