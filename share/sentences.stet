// Puts a store's verdicts into plain sentences. The answer comes first, since they're heard in
// order.
import ./journey { Step, Verdict, Verdicts }
import ./store_answer { StoreAnswer }

// Says where the first barrier lies for the screen reader that's named.
pub fn headline(software: Str, verdicts: Verdicts) -> Text {
  if journey.outlook(verdicts) is :passable {
    "With {software}, you can probably finish alone."
  } else if journey.first_barrier(verdicts) is some(barrier) {
    has_gap = steps_rated(verdicts, none).any(step => Int(step) < Int(barrier))
    "With {software}, the first {if has_gap { "known barrier" } else { "barrier" }} is {barrier.phrase}."
  } else {
    "With {software}, it's too early to say."
  }
}

// What follows the headline: how far one gets, what's hard, and what isn't known.
pub fn details(verdicts: Verdicts) -> Text {
  if steps_rated(verdicts, :easy) == Step.all { return "Every step is easy." }
  untried = steps_rated(verdicts, none)
  if untried == Step.all { return "There are no reports with this screen reader yet." }

  var said = List<Text>()
  if journey.reach(verdicts) is some(last) and last != :payment {
    said.push("You can expect to get through {phrases(Step.all[..=Int(last)], "and")}.")
  }

  for verdict in [Verdict.awkward, Verdict.impossible] {
    steps = steps_rated(verdicts, verdict)
    if steps.is_empty() { continue }
    verb = if steps.size == 1 { "is" } else { "are" }
    said.push("{capitalized(phrases(steps, "and"))} {verb} {verdict.name}.")
  }

  if not untried.is_empty() {
    said.push("There's no report yet on {phrases(untried, "or")}.")
  }

  said.join(" ")
}

pub const dated = "Some of this is over a year old, so the store may have changed."
pub const off_list = "A moderator has taken this store off the list."

// What a follower was last told.
pub fn earlier_answer(was: StoreAnswer) -> Text {
  match was {
    :passable => "Before, you could probably finish alone."
    :too_early => "Before, it was too early to say."
    :barrier(step) => "Before, the first barrier was {step.phrase}."
    :off_list => "Before, it was off the list."
  }
}

fn steps_rated(verdicts: Verdicts, verdict: Verdict?) -> List<Step> {
  Step.all.filter(step => verdicts.at(step) == verdict)
}

// Lists steps, as in "search, the basket and payment".
fn phrases(steps: [Step], conjunction: Str) -> Text {
  var text = ""
  for i, step in steps {
    if i > 0 {
      text.add(if i == steps.size - 1 { " {conjunction} " } else { ", " })
    }

    text.add(step.phrase)
  }

  text
}

fn capitalized(phrase: Str) -> Text { "{phrase[..1].upper_ascii()}{phrase[1..]}" }
