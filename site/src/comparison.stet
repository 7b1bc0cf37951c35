// A table of one store's verdicts, with a row for each screen reader.
import fields
import extra/data_table
import ../../share/journey { Step }
import ../../src/guide { Forecast }
import ./forecast { verdict_class, verdict_label }
import ./links

data ComparisonRow { software: Text, forecast: Forecast }

ComparisonRow is fields.Fields

pub view Comparison(store_id: Text, forecasts: List<Forecast>) {
  live rows = forecasts.map(it => ComparisonRow { software: it.software.label, forecast: it })
  live table = data_table.table(@rows, row => row.software, columns())

  if forecasts.is_empty() {
    <p class="empty">"There are no reports to compare yet."</p>
    return
  }

  <data_table.Table table={@table} label="Verdicts by screen reader">
    view cell(row, field) {
      if Step.from_name(field) is some(step) {
        verdict = row.forecast.verdicts.at(step)
        <span class="verdict {verdict_class(verdict)}">{verdict_label(verdict)}</span>
      } else {
        <a href={links.store(store_id, row.forecast.software)}>{row.software}</a>
        if row.forecast.is_dated {
          <small class="dated">" Some of this is over a year old."</small>
        }
      }
    }
  </data_table.Table>
}

fn columns() -> List<data_table.Column> {
  [data_table.column("software", "Screen reader", sortable: false)] + Step.all.map(
    step => data_table.column(step.name, step.label, sortable: false, has_data: false)
  )
}
