fn said(search: Verdict?, product: Verdict?, basket: Verdict?, payment: Verdict?) -> Text {
  verdicts = Verdicts { search, product, basket, payment }
  "{headline("NVDA", verdicts)} {details(verdicts)}"
}

test "a passable store's awkward steps are named" {
  expect said(:easy, :easy, :easy, :easy)
    == "With NVDA, you can probably finish alone. Every step is easy."
  expect said(:awkward, :easy, :awkward, :awkward)
    == "With NVDA, you can probably finish alone. Search, the basket and payment are awkward."
}

test "the first barrier is the earliest impossible step" {
  expect said(:easy, :awkward, :impossible, :impossible)
    == "With NVDA, the first barrier is the basket. You can expect to get through search and the product page. The product page is awkward. The basket and payment are impossible."
  expect said(:impossible, :easy, :easy, :easy)
    == "With NVDA, the first barrier is search. Search is impossible."
}

test "a barrier that follows an untried step is only the first that's known" {
  expect said(:easy, none, :easy, :impossible)
    == "With NVDA, the first known barrier is payment. You can expect to get through search. Payment is impossible. There's no report yet on the product page."
  expect said(:easy, :impossible, none, none)
    .starts_with("With NVDA, the first barrier is the product page.")
}

test "a store with an untried step is promised to nobody" {
  expect said(:easy, :easy, none, none)
    == "With NVDA, it's too early to say. You can expect to get through search and the product page. There's no report yet on the basket or payment."
  expect said(none, none, none, none)
    == "With NVDA, it's too early to say. There are no reports with this screen reader yet."
}

// ## All 256 sets of verdicts
// What's expected is worked out from a list of four, with none of journey.stet's functions.

const step_names: List<Text> = ["search", "the product page", "the basket", "payment"]

// Calls `check` with each set of verdicts, in the steps' order, and with what's said of it.
fn for_all_verdicts(check: fn([Verdict?], Str)) {
  choices: [Verdict?] = [none, some(:easy), some(:awkward), some(:impossible)]
  for number in 0..256 {
    verdicts = [1, 4, 16, 64].map(place => choices[number / place % 4])
    check(verdicts, said(verdicts[0], verdicts[1], verdicts[2], verdicts[3]))
  }
}

// The positions of the steps that are named by the sentences which contain `words`.
fn named_with(words: Str, text: Str) -> List<Int> {
  heard = text.split('.').list().filter(it => it.contains(words)).join(".").lower_ascii()
  [0, 1, 2, 3].filter(i => heard.contains(step_names[i]))
}

test "just the passable sets say that you can finish, and just the blocked ones name a barrier" {
  for_all_verdicts((verdicts, text) => {
    expect text.contains("finish alone") == verdicts.all(it => it is some(:easy | :awkward))
    expect text.contains("barrier") == verdicts.has(:impossible)
    expect text.contains("too early") == (verdicts.has(none) and not verdicts.has(:impossible))
  })
}

test "the barrier that's named is always the earliest impossible step" {
  for_all_verdicts((verdicts, text) => {
    first = verdicts.find(:impossible) else return
    kind = if verdicts[..first].has(none) { "known barrier" } else { "barrier" }
    expect text.starts_with("With NVDA, the first {kind} is {step_names[first]}. ")
    expect named_with("barrier", text) == [first]
  })
}

test "you're told that you can get through just the steps before one that's impossible or untried" {
  for_all_verdicts((verdicts, text) => {
    // With no such step, the headline has already said that you can finish.
    stop = verdicts.find_where(it => it is none | some(:impossible)) else 0
    expect named_with("get through", text) == [0, 1, 2, 3][..stop]
    expect text.contains("get through") == (stop > 0)
  })
}

test "each awkward, impossible or untried step is named as that, and no other is" {
  for_all_verdicts((verdicts, text) => {
    are_all_untried = verdicts.all(it => it is none)
    expect text.contains("There are no reports") == are_all_untried
    expect text.contains("Every step is easy") == verdicts.all(it => it is some(:easy))

    steps = [0, 1, 2, 3]
    expect named_with("awkward", text) == steps.filter(i => verdicts[i] is some(:awkward))
    expect named_with("impossible", text) == steps.filter(i => verdicts[i] is some(:impossible))
    expect named_with("no report yet", text)
      == steps.filter(i => verdicts[i] is none and not are_all_untried)
  })
}
