// Filing a report, and correcting one.
import drafts
import editing { Draft }
import router
import widgets/toasts
import ../../share/findings { Answers }
import ../../src/reports
import ./finding_text { day }
import ./layout { Heading, Layout }
import ./links
import ./report_fields { ReportFields, drop_hidden_overflow }

view NewReportScreen(id: Text) at "/stores/{id}/report" in Layout {
  live start = await Server.reports.start(id)
  var draft = Draft<Answers>.blank().preset((edit new) => {
    if @start.software is some(own) { new.software.set(own) }
  })

  <hgroup>
    <Heading text="Report on {@start.store_name}"/>
    <p class="lead">
      "Rate the steps that you've just tried. You needn't have bought anything, and one step is enough."
    </p>
  </hgroup>
  <form
    class="full-width"
    edits={edit @draft}
    key={id}
    on.submit={
      drop_hidden_overflow(edit @draft)
      used = @draft.software.value()
      _ = await Server.reports.file(id, form)
      toasts.show("Thank you. Your report is filed.", kind: :success)

      // The author counts as told this screen reader's answer, whichever they've recorded by now.
      router.push(links.store(id, used))
    }
  >
    <drafts.Autosave name="report"/>
    <ReportFields answers={edit @draft}/>
    <p class="muted">
      "Anyone can read your report, so leave out order numbers and addresses. Only people who have signed in see your name."
    </p>
    <footer>
      <button class="primary">"File report"</button>
      <button
        type="button"
        on.click={
          form.reset()
          router.push(links.store(id, none))
        }
      >
        "Cancel"
      </button>
    </footer>
  </form>
}

view CorrectReportScreen(id: Text) at "/reports/{id}" in Layout {
  live own = await Server.reports.own(id)
  var draft = Draft.of(Answers(@own.report.software, @own.report.findings))

  <hgroup>
    <Heading text="Edit your report on {@own.store_name}"/>
    <p class="lead">
      "It keeps its date, {day(@own.report.filed_at)}, so any newer report still decides. If you've been back since, "
      <a href="/stores/{@own.store_id}/report">"file a new report"</a> "."
    </p>
  </hgroup>
  <form
    class="full-width"
    edits={edit @draft}
    key={@own.report.id}
    on.submit={
      drop_hidden_overflow(edit @draft)
      used = @draft.software.value()
      await Server.reports.correct(id, form)
      toasts.show("Your changes are saved.", kind: :success)
      router.push(links.store(@own.store_id, used))
    }
  >
    <drafts.Autosave name="correction"/>
    <ReportFields answers={edit @draft}/>
    <footer>
      <button class="primary">"Save changes"</button>
      <button
        type="button"
        on.click={
          form.reset()
          router.push("/reports")
        }
      >
        "Cancel"
      </button>
    </footer>
  </form>
}
