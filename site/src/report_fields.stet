// The fields of a report, for filing one and for correcting one.
import editing { Draft }
import ../../share/findings { Answer, Answers }
import ../../share/journey { Step, Verdict }
import ./software_choice { SoftwareOptions }

pub view ReportFields(edit answers: Draft<Answers>) {
  <div class="short-field">
    <label>
      "The screen reader you used"
      <select value={edit @answers.software} required><SoftwareOptions/></select>
    </label>
  </div>
  <StepFields step={:search} answer={edit @answers.steps.search}/>
  <StepFields step={:product} answer={edit @answers.steps.product}/>
  <StepFields step={:basket} answer={edit @answers.steps.basket}/>
  <StepFields step={:payment} answer={edit @answers.steps.payment}/>
}

// Call this before sending. Text that's too long stops a form even while its field is hidden,
// though it wouldn't be saved. It's kept until now, since the arrow keys pass through "Didn't try".
pub fn drop_hidden_overflow(edit answers: Draft<Answers>) {
  drop_if_hidden(edit answers.steps.search)
  drop_if_hidden(edit answers.steps.product)
  drop_if_hidden(edit answers.steps.basket)
  drop_if_hidden(edit answers.steps.payment)
}

fn drop_if_hidden(edit answer: Draft<Answer>) {
  if answer.verdict.value() is none and answer.value() is none { answer.set(Answer {}) }
}

table task_of(step: Step) -> Str {
  :search  => "finding what you wanted"
  :product => "getting the price and choosing options"
  :basket  => "checking and changing your order"
  :payment => "giving your address and paying"
}

table meaning(verdict: Verdict) -> Str {
  :easy       => "It just worked."
  :awkward    => "I managed alone, with effort."
  :impossible => "I couldn't without sighted help."
}

view StepFields(step: Step, edit answer: Draft<Answer>) {
  live is_rated = @answer.verdict.value() is not none

  <fieldset class="card step-fields" id="step-{step.name}">
    <legend><h2>"{step.label}: " <span>{task_of(step)}</span></h2></legend>
    // The shared name makes these one group, for the arrow keys and for "2 of 4".
    <div class="choices">
      <Choice label="Didn't try" hint="Leave this step out of my report." class="untried">
        <input
          type="radio"
          name="rating-{step.name}"
          checked={not @is_rated}
          on.change={@answer.verdict.set(none)}
        />
      </Choice>
      for verdict in Verdict.all {
        <Choice label={verdict.label} hint={meaning(verdict)} class="{verdict.name}">
          <input
            type="radio"
            name="rating-{step.name}"
            value={verdict.name}
            checked={edit @answer.verdict}
          />
        </Choice>
      }
    </div>
    if @is_rated {
      <div class="columns">
        <div>
          <label>
            "What happened at {step.phrase}? (optional)"
            <textarea value={edit @answer.note}></textarea>
          </label>
        </div>
        <div>
          <label>
            "Workaround for {step.phrase} (optional)"
            <textarea value={edit @answer.workaround}></textarea>
          </label>
        </div>
      </div>
    }
  </fieldset>
}

view Choice(label: Str, hint: Str, children: view(), ...label) {
  <label ...>children() <span><strong>"{label}."</strong> " " <small>{hint}</small></span></label>
}
