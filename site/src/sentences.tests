fn said(search: Verdict?, product: Verdict?, basket: Verdict?, payment: Verdict?) -> Text {
  verdicts = Verdicts { search, product, basket, payment }
  "{headline("NVDA", verdicts)} {details(verdicts)}"
}

test "a passable store's awkward steps are named" {
  expect said(:easy, :easy, :easy, :easy)
    == "With NVDA, you can probably finish alone. Every step is easy."
  expect said(:awkward, :easy, :awkward, :awkward)
    == "With NVDA, you can probably finish alone. Search, the basket and payment are awkward."
}

test "the first barrier is the earliest impossible step" {
  expect said(:easy, :awkward, :impossible, :impossible)
    == "With NVDA, the first barrier is the basket. You can expect to get through search and the product page. The product page is awkward. The basket and payment are impossible."
  expect said(:impossible, :easy, :easy, :easy)
    == "With NVDA, the first barrier is search. Search is impossible."
}

test "a barrier that follows an untried step is only the first that's known" {
  expect said(:easy, none, :easy, :impossible)
    == "With NVDA, the first known barrier is payment. You can expect to get through search. Payment is impossible. There's no report yet on the product page."
  expect said(:easy, :impossible, none, none)
    .starts_with("With NVDA, the first barrier is the product page.")
}

test "a store with an untried step is promised to nobody" {
  expect said(:easy, :easy, none, none)
    == "With NVDA, it's too early to say. You can expect to get through search and the product page. There's no report yet on the basket or payment."
  expect said(none, none, none, none)
    == "With NVDA, it's too early to say. There are no reports with this screen reader yet."
}

test "of all 256 sets of verdicts, just the passable ones say that you can finish" {
  choices: [Verdict?] = [none, some(:easy), some(:awkward), some(:impossible)]
  for number in 0..256 {
    picks = [1, 4, 16, 64].map(place => number / place % 4)
    text = said(choices[picks[0]], choices[picks[1]], choices[picks[2]], choices[picks[3]])
    expect text.contains("finish alone") == picks.all(pick => pick is 1 | 2)
    expect text.contains("barrier") == picks.has(3)
  }
}
