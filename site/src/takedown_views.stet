// Taking reports down, and telling their author.
import calls
import widgets/dialog
import widgets/toasts
import ../../src/history { ListedReport }
import ../../src/people { Person }
import ../../src/takedowns { Notice }
import ./finding_text { day_and_time, describe }

pub view TakeDownButton(listed: ListedReport) {
  live decision = calls.deciding_on(listed.report)
  live author = listed.author_email.map(email => "{listed.author} ({email})") else listed.author
  live task_name = "Take down the {describe(listed)} by {@author}"
  var is_asking = false

  <div><button aria-label={@task_name} on.click={@is_asking = true}>"Take down"</button></div>
  if @is_asking {
    <ReasonDialog
      task_name={@task_name}
      question="Why? Its author will read this, and it can't be undone."
      accept="Take it down"
      on.close={@is_asking = false}
      on.submit={
        await Server.takedowns.take_down(@decision.seen, form)
        toasts.show("The report has been taken down.")
      }
    />
  }
}

pub view TakeDownAllButton(person: Person) {
  live task_name = "Take down the {report_count(person.report_count)} by someone called {person.name} ({person.email})"
  var is_asking = false

  <button aria-label="Take down all reports by {person.email}" on.click={@is_asking = true}>
    "Take down all reports"
  </button>
  if @is_asking {
    // allow(unchecked-edit): The reason starts empty, and replaces nothing.
    <ReasonDialog
      task_name={@task_name}
      question="Why? Their author will read this, and it can't be undone."
      hint="Any that they've filed since this count will go too. This doesn't disable them."
      accept="Take them down"
      on.close={@is_asking = false}
      on.submit={
        count = await Server.takedowns.take_down_all(person.id, form)
        @is_asking = false
        toasts.show("You took down {report_count(count)} by {person.email}.")
      }
    />
  }
}

view ReasonDialog(
  task_name: Str,
  question: Str,
  hint: Str? = none,
  accept: Str,
  on.close,
  ...form,
) {
  <dialog.Dialog aria-label={task_name} on.close={on.close()}>
    <form ...>
      <h2>"{task_name}?"</h2>
      <label>
        {question}
        <textarea name="reason" required autofocus></textarea>
        if hint is some(words) { <small>{words}</small> }
      </label>
      <footer>
        <button class="danger">{accept}</button>
        <button type="button" on.click={on.close()}>"Cancel"</button>
      </footer>
    </form>
  </dialog.Dialog>
}

fn report_count(count: Int) -> Text { count.with_noun("report", "reports") }

pub view TakedownNotice(notice: Notice) {
  live which = "your report of {day_and_time(notice.filed_at)} on {notice.store_name}"

  <div class="alert warning takedown">
    <p>"A moderator took down {@which}, and said: {notice.reason}"</p>
    <button
      aria-label="Dismiss the notice about {@which}"
      on.click={await Server.takedowns.dismiss(notice.report_id)}
    >
      "Dismiss"
    </button>
  </div>
}
