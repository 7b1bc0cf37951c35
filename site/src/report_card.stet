// A whole report, with what its reader may do to it.
import calls
import widgets/dialog
import widgets/toasts
import ../../share/journey { Step }
import ../../src/history { ListedReport }
import ../../src/reports
import ./finding_text { FindingText, day, day_and_time, describe }
import ./takedown_views { TakeDownButton }

pub view ReportCard(listed: ListedReport, title: Str) {
  report = listed.report

  <article class="card report">
    <h2>"{title}, with {report.software.label}"</h2>
    if listed.author_email is some(email) { <p class="email">"Author's email: {email}"</p> }
    <p class="muted">
      "Filed on {day_and_time(report.filed_at)}."
      if report.corrected_at is some(moment) { " Edited on {day(moment)}." }
    </p>
    <dl>
      for step in Step.all {
        finding = report.findings.at(step) else continue
        <dt>{step.label}</dt>
        <dd>
          <span class="verdict {finding.verdict.name}">{finding.verdict.label}</span>
          <FindingText finding={finding}/>
        </dd>
      }
    </dl>
    if listed.may_change {
      <OwnActions listed={listed}/>
    } else if listed.may_take_down {
      <TakeDownButton listed={listed}/>
    }
  </article>
}

view OwnActions(listed: ListedReport) {
  live decision = calls.deciding_on(listed.report)
  live which = "your {describe(listed)}"

  fn delete() {
    detail = "Any step that it decides will go back to the report before it, if there is one."
    if await dialog.confirm(
      "Delete {@which}?",
      detail: detail,
      accept: "Delete it",
      is_destructive: true,
    ) {
      await Server.reports.delete(@decision.seen)
      toasts.show("Your report is deleted.")
    }
  }

  <div class="row">
    <a class="button" href="/reports/{listed.report.id}" aria-label="Edit {@which}">"Edit"</a>
    <button aria-label="Delete {@which}" on.click={await delete()}>"Delete"</button>
    <a href="/stores/{listed.store_id}">"Go to {listed.store_name}"</a>
  </div>
}
