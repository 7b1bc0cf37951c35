// The four steps from finding something to paying for it, and what their verdicts add up to.

// These are in the order that a shopper meets them. `phrase` is for the middle of a sentence.
pub table Step | label: Str     | phrase: Str {
  search       | "Search"       | "search"
  product      | "Product page" | "the product page"
  basket       | "Basket"       | "the basket"
  payment      | "Payment"      | "payment"
}

// The code and its claims both take "earlier" from the order of those rows, so this fixes it.
pub proof fn steps_are_in_order() {
  claim Step.all == [Step.search, :product, :basket, :payment]
  claim Int(Step.search) < Int(Step.product) < Int(Step.basket) < Int(Step.payment)
}

pub table Verdict | label: Str {
  easy            | "Easy"
  awkward         | "Awkward"
  impossible      | "Impossible"
}

pub data PerStep<T> { search: T, product: T, basket: T, payment: T }

pub fn per_step<T: Owned, E>(value_for: fn(Step) -> T fails E) -> PerStep<T> {
  PerStep {
    search: value_for(:search),
    product: value_for(:product),
    basket: value_for(:basket),
    payment: value_for(:payment),
  }
}

pub fn PerStep.at<T>(self, step: Step) -> read T {
  // Other claims pick out a step with this, as the code does, so they wouldn't notice a slip here.
  claim if step is :search { identical(result, @search) }
  claim if step is :product { identical(result, @product) }
  claim if step is :basket { identical(result, @basket) }
  claim if step is :payment { identical(result, @payment) }

  match step {
    :search => @search
    :product => @product
    :basket => @basket
    :payment => @payment
  }
}

// One store's verdicts for one screen reader. A step that nobody has reported on has none.
pub type Verdicts = PerStep<Verdict?>

pub type Outlook = passable | unknown | blocked

pub fn outlook(verdicts: Verdicts) -> Outlook {
  claim (result is :passable) == every step: Step {
    verdicts.at(step) is some(verdict) and verdict != :impossible
  }

  claim (result is :blocked) == any step: Step { verdicts.at(step) is some(:impossible) }

  // Nobody is sent to fill a basket that they have no known way to pay for.
  claim if result is :passable { verdicts.payment is some(:easy | :awkward) }

  if first_barrier(verdicts) is not none { return :blocked }
  if reach(verdicts) is some(:payment) { :passable } else { :unknown }
}

pub fn first_barrier(verdicts: Verdicts) -> Step? {
  claim if result is some(barrier) { verdicts.at(barrier) is some(:impossible) }
  claim every step: Step {
    if verdicts.at(step) is some(:impossible) {
      result is some(barrier) and Int(barrier) <= Int(step)
    }
  }

  Step.all.first_where(step => verdicts.at(step) is some(:impossible))
}

// The last step that a shopper can expect to get through, if there is one.
pub fn reach(verdicts: Verdicts) -> Step? {
  claim every step: Step {
    (result is some(last) and Int(step) <= Int(last)) == every earlier: Step {
      if Int(earlier) <= Int(step) { verdicts.at(earlier) is some(:easy | :awkward) }
    }
  }

  var last: Step? = none
  for step in Step.all {
    if verdicts.at(step) is none | some(:impossible) { break }
    last = step
  }

  last
}
