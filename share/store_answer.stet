// What a follower is told about a store. Only a change in this is news.
import ./journey { Step, Verdicts }

pub type StoreAnswer = passable | too_early | barrier(Step) | off_list

pub fn of(is_listed: Bool, verdicts: Verdicts) -> StoreAnswer {
  claim (result is :off_list) == not is_listed
  claim (result is :passable)
    == (is_listed and every step: Step { verdicts.at(step) is some(:easy | :awkward) })

  claim every step: Step {
    (result == :barrier(step)) == (is_listed and journey.first_barrier(verdicts) == step)
  }

  if not is_listed { return :off_list }
  if journey.first_barrier(verdicts) is some(step) { return :barrier(step) }
  if journey.outlook(verdicts) is :passable { :passable } else { :too_early }
}
