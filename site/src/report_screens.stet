// Filing a report, and correcting one.
import drafts
import editing { Draft }
import router
import widgets/toasts
import ../../share/findings { Answers }
import ../../share/software { Software }
import ../../src/reports
import ./finding_text { day }
import ./layout { Heading, Layout }
import ./links
import ./report_fields { ReportFields, drop_hidden_overflow }

view NewReportScreen(id: Text) at "/stores/{id}/report" in Layout {
  live start = await Server.reports.start(id)
  var draft = Draft<Answers>.blank().preset((edit new) => {
    if @start.software is some(own) { new.software.set(own) }
  })

  <hgroup>
    <Heading text="Report on {@start.store_name}"/>
    <p class="lead">
      "Rate the steps that you've just tried. You needn't have bought anything, and one step is enough."
    </p>
  </hgroup>
  <form
    class="full-width"
    edits={edit @draft}
    key={id}
    on.submit={
      used = prepare_to_send(edit @draft)
      _ = await Server.reports.file(id, form)
      finish_saving("Thank you. Your report is filed.", id, used)
    }
  >
    <drafts.Autosave name="report"/>
    <ReportFields answers={edit @draft}/>
    <p class="muted">
      "Anyone can read your report, so leave out order numbers and addresses. Only people who have signed in see your name."
    </p>
    <footer>
      <button class="primary">"File report"</button>
      <button
        type="button"
        on.click={
          form.reset()
          router.push(links.store(id, none))
        }
      >
        "Cancel"
      </button>
    </footer>
  </form>
}

view CorrectReportScreen(id: Text) at "/reports/{id}" in Layout {
  live own = await Server.reports.own(id)
  var draft = Draft.of(Answers(@own.report.software, @own.report.findings))

  <hgroup>
    <Heading text="Edit your report on {@own.store_name}"/>
    <p class="lead">
      "It keeps its date, {day(@own.report.filed_at)}, so any newer report still decides. If you've been back since, "
      <a href="/stores/{@own.store_id}/report">"file a new report"</a> "."
    </p>
  </hgroup>
  <form
    class="full-width"
    edits={edit @draft}
    key={@own.report.id}
    on.submit={
      used = prepare_to_send(edit @draft)
      await Server.reports.correct(id, form)
      finish_saving("Your changes are saved.", @own.store_id, used)
    }
  >
    <drafts.Autosave name="correction"/>
    <ReportFields answers={edit @draft}/>
    <footer>
      <button class="primary">"Save changes"</button>
      <button
        type="button"
        on.click={
          form.reset()
          router.push("/reports")
        }
      >
        "Cancel"
      </button>
    </footer>
  </form>
}

// ## Saving either form
// These are two functions, since only a form's own handler can send it.

// Returns the screen reader that the report will name.
fn prepare_to_send(edit draft: Draft<Answers>) -> Software? {
  drop_hidden_overflow(edit draft)
  draft.software.value()
}

// The author counts as told the answer for the screen reader that they `used`, so this goes to that
// one's page, whichever they've recorded by now.
fn finish_saving(message: Str, store_id: Str, used: Software?) {
  toasts.show(message, kind: :success)
  router.push(links.store(store_id, used))
}
