import ../share/findings { Finding, rates_a_step }
import ./helpers { report_row }

data Visit { is_same_store: Bool, is_same_software: Bool, is_deleted: Bool, found: Verdicts }

test "the verdicts are those that reading each report in turn would leave" (visits: List<Visit>) {
  var db = State {}, expected = Map<Step, Verdict>()
  for number, visit in visits {
    findings = per_step(step => visit.found.at(step).map(verdict => Finding { verdict }))
    if not rates_a_step(findings) { continue }
    id = number.zero_pad(6)
    store_id = if visit.is_same_store { "quill" } else { "fern" }
    software = if visit.is_same_software { Software.voiceover_mac } else { :voiceover_iphone }

    // Their times all tie, so only their order can decide.
    db.reports.insert(id, report_row(findings, software: software, store_id: store_id))
    if visit.is_deleted {
      db.reports.remove(id)
    } else if visit.is_same_store and visit.is_same_software {
      for step in Step.all {
        if visit.found.at(step) is some(verdict) { expected[step] = verdict }
      }
    }

    actual = verdicts(db, "quill", :voiceover_mac)
    expect Step.all.all(step => actual.at(step) == expected.get(step))
  }
}
