// One store: the answer first, then each step, and then how it goes with other software.
import icons { Icon }
import ../../share/journey { Step }
import ../../share/sentences
import ../../share/software { Software }
import ../../src/advice { Advice }
import ../../src/follows
import ../../src/guide
import ./comparison { Comparison }
import ./finding_text { FindingText, byline }
import ./follow_views { FollowButton }
import ./forecast { ForecastText, Track, verdict_class, verdict_label }
import ./layout { Heading, Layout }
import ./links

view StoreScreen(id: Text, using: Software? = none) at "/stores/{id}" in Layout {
  live store = await Server.guide.store(id, using)
  live followed_with = await Server.follows.on_store(id)

  <Heading text={@store.entry.listing.name} key={using}/>
  if not @store.entry.is_listed {
    <p class="alert warning">"{sentences.off_list} It takes no new reports."</p>
  }
  if @store.forecast is some(expected) {
    <div class="card store-card answer outlook-{journey.outlook(expected.verdicts).name}">
      <div><ForecastText forecast={expected} way_round={@store.way_round}/></div>
      <Track verdicts={expected.verdicts}/>
    </div>
  }
  if @store.entry.is_listed {
    <StoreLinks id={id} host={@store.entry.listing.website}/>
  }
  if @store.forecast is some(shown) and @followed_with is some(followed) {
    <FollowButton entry={@store.entry} shown={shown} is_followed={followed.has(shown.software)}/>
  }
  if @store.forecast is some(expected) {
    <section>
      <h2>"Step by step with {expected.software.label}"</h2>
      <div class="steps">
        for step in Step.all { <StepAdvice step={step} said={@store.advice.at(step)}/> }
      </div>
    </section>
  }
  <section>
    <h2>
      if @store.forecast is none {
        "Choose your screen reader"
      } else {
        "With other screen readers"
      }
    </h2>
    <Comparison store_id={id} forecasts={@store.others}/>
  </section>
  if @store.report_count > 0 {
    <p>
      <a href={links.store_reports(id, using)}>
        "Read {@store.report_count.with_noun("report", "reports")} in full"
      </a>
    </p>
  }
}

view StoreLinks(id: Str, host: Str) {
  <div class="row">
    <a class="button primary" href="/stores/{id}/report">"Report on this store"</a>
    if safe_href("https://{host}") is some(website) {
      <a class="button" href={website} rel="external noreferrer">
        <Icon name={icons.external_link}/>"Shop at {host}"
      </a>
    }
  </div>
}

view StepAdvice(step: Step, said: Advice?) {
  live verdict = said?.deciding.finding.verdict

  <div class="card step {verdict_class(@verdict)}">
    <h3>"{step.label}: " <span class="verdict">{verdict_label(@verdict)}</span></h3>
    if said is some(found) {
      <Evidence said={found}/>
    } else {
      <p class="muted">"If you try this step, your report will be the first."</p>
    }
  </div>
}

view Evidence(said: Advice) {
  deciding = said.deciding

  <FindingText finding={deciding.finding}/>
  <p class="muted">
    "Reported by {byline(deciding)}."
    if said.previous_verdict is some(previous) and previous != deciding.finding.verdict {
      " The report before that found it {previous.name}."
    }
  </p>
  for earlier in said.earlier_workarounds {
    <p class="workaround typed">
      <strong>"Earlier workaround, from {byline(earlier)}: "</strong>
      {earlier.finding.workaround}
    </p>
  }
}
