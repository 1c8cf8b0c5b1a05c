// Solves the question behind both a job's response time and a heap's size: how much is enough,
// when having more also makes you need more?

// If need grows almost exactly as fast as the amount does, an exact search could take billions of
// rounds. So after this many, each round adds at least 1 part in 256.
const exact_rounds = 1000

// Returns an amount from 1 to `limit` that covers its own need. If `need` never decreases, that's
// the least such amount, unless the search outlasts `exact_rounds`. It may then return a larger one
// or none, which errs on the safe side.
pub fn find(limit: Size, need: fn(Size) -> i128) -> Size? {
  require limit >= 1
  claim if result is some(amount) { 1 <= amount <= limit and need(amount) <= amount }

  var amount: Size = 1, rounds = 0
  loop {
    needed = need(amount)
    if needed <= amount { return amount }
    if needed > limit { return none }

    rounds += 1
    stride = if rounds > exact_rounds { amount / 256 } else { 0 }
    amount = max(Int(needed), min(amount + stride, limit))
  }
}

test "it finds the least amount that's enough" {
  expect find(100, amount => 5 + amount / 2) == 9
  expect find(9, amount => 5 + amount / 2) == 9
  expect find(8, amount => 5 + amount / 2) is none
}

test "a need that stays just ahead doesn't hang the search" {
  expect find(1 << 55, amount => amount + 1) is none
  expect find(1 << 55, amount => min(amount + 1, 1 << 40)) is some(amount)
    and 1 << 40 <= amount <= (1 << 40) + (1 << 32)
}
