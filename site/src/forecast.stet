// A store's verdicts, in words and as a picture.
import icons { Icon }
import ../../share/journey { Step, Verdict, Verdicts }
import ../../share/sentences
import ../../src/advice { WayRound }
import ../../src/guide { Forecast }
import ./finding_text { byline }

pub view ForecastText(forecast: Forecast, way_round: WayRound?) {
  <p class="forecast">
    <strong>{sentences.headline(forecast.software.label, forecast.verdicts)}</strong>
    " {sentences.details(forecast.verdicts)}"
    if forecast.is_dated { " {sentences.dated}" }
  </p>
  if way_round is some(found) {
    <p class="workaround typed">
      <strong>"Workaround for {found.step.phrase}, from {byline(found.quoted)}: "</strong>
      {found.quoted.finding.workaround}
    </p>
  }
}

pub fn verdict_label(verdict: Verdict?) -> Text { verdict?.label else "No report" }

pub table verdict_class(verdict: Verdict?) -> Literal {
  some(:easy)       => "easy"
  some(:awkward)    => "awkward"
  some(:impossible) => "impossible"
  none              => "untried"
}

// The steps as stops on a line, which is solid for as far as a shopper gets. Screen readers skip
// it, since it only repeats the sentences.
pub view Track(verdicts: Verdicts) {
  live reach = journey.reach(verdicts)

  <div class="track" aria-hidden="true">
    for step in Step.all {
      verdict = verdicts.at(step)
      <div
        class="stop {verdict_class(verdict)}"
        class.passed={@reach is some(last) and Int(step) <= Int(last)}
      >
        <span class="marker"><VerdictIcon verdict={verdict}/></span>
        <span class="stop-name">{step.label}</span>
        <span class="stop-verdict">{verdict_label(verdict)}</span>
      </div>
    }
  </div>
}

// Each verdict has its own shape, so that none depends on color.
view VerdictIcon(verdict: Verdict?) {
  match verdict {
    some(:easy) => <Icon name={icons.check}/>
    some(:awkward) => <Icon name={icons.triangle_alert}/>
    some(:impossible) => <Icon name={icons.x}/>
    none => <Icon name={icons.minus}/>
  }
}
