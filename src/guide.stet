// What a reader is told about the stores. Visitors may ask too. `using` is the screen reader to
// answer for, and without it that's the one which the reader has recorded.
import server/backend { Now, User }
import ../share/journey { PerStep, Step, Verdicts, per_step }
import ../share/software { Software }
import ./access
import ./advice { Advice }
import ./latest
import ./state { State }
import ./stores { StoreEntry }

// How one store goes with one screen reader. `is_dated` says that a verdict is over a year old.
pub data Forecast { software: Software, verdicts: Verdicts, is_dated: Bool }

const year = 24h * 365

fn Forecast.new(db: State, now: Moment, store_id: Str, software: Software) -> Forecast {
  is_dated = Step.all.any(step => {
    id = latest.report_on(db, store_id, software, step) else return false
    now - access.report(db, id).filed_at > year
  })

  Forecast { software, verdicts: latest.verdicts(db, store_id, software), is_dated }
}

fn Forecast.has_verdict(self) -> Bool { Step.all.any(step => @verdicts.at(step) is not none) }

fn software_for(db: State, user: User?, using: Software?) -> Software? {
  if using is not none { using } else { access.own_software(db, try user) }
}

// There are no forecasts until the reader has named a screen reader.
pub data RatedStore { entry: StoreEntry, forecast: Forecast? }
pub data Overview { software: Software?, stores: List<RatedStore> }

export query overview(user: User?, db: State, now: Now, using: Software?) -> Overview by anyone {
  software = software_for(db, user, using)
  rated = stores.by_name(access.listed_stores(db)).map(entry => RatedStore {
    entry,
    forecast: software.map(chosen => Forecast(db, now, entry.id, chosen)),
  })

  Overview { software, stores: rated }
}

pub data StoreGuide {
  entry: StoreEntry,
  forecast: Forecast?,
  advice: PerStep<Advice?>,
  others: List<Forecast>,  // for each other screen reader that has a report
  report_count: Int,
}

export query store(
  user: User?,
  db: State,
  now: Now,
  id: Text,
  using: Software?,
) -> StoreGuide by anyone {
  entry = StoreEntry(id, access.store(db, id))
  software = software_for(db, user, using)
  forecasts = Software.all.map(it => Forecast(db, now, id, it))
  StoreGuide {
    entry,
    forecast: forecasts.first_where(it => it.software == software),
    advice: per_step(step => advice.on_step(db, user, id, try software, step)),
    others: forecasts.filter(it => it.software != software and it.has_verdict()),
    report_count: db.reports.count_by(it => it.store, id),
  }
}
