// Which months a payment goes to, in whatever order the uploads come.
import random

test "a payment goes to the oldest months" {
  var account = account_in(12)
  shares = account.pay(12, 1500)
  expect shares == [Share { month: 10, amount: 1000 }, Share { month: 11, amount: 500 }]
  expect account.owed_by_month() == [0, 500, 1000]
}

test "a double collection that's uploaded late doesn't touch the next month" {
  var account = account_in(11)
  _ = account.pay(10, 1000)
  expect account.pay(10, 1000).is_empty()
  expect account.owed_by_month() == [0, 1000] and account.undecided == 1000
}

test "a double collection doesn't pay a later month whose own overpayment was decided" {
  var account = overpaid_in_11()
  if each(true, false) { account.write_off() } else { account.recover_over(1) }
  account.advance_to(14, minimum)
  account.award(11, 11, 1250)
  _ = account.pay(10, 1000)
  expect account.lines[1].owed() == 250 and account.undecided == 1000
}

test "a payment that's uploaded after the next month's is no overpayment" {
  var account = account_in(12)
  _ = account.pay(11, 1000)
  _ = account.pay(10, 1000)
  expect account.owed_by_month() == [0, 0, 1000] and account.undecided == 0
}

test "a payment from before the account's first month is an overpayment" {
  var account = account_in(10)
  expect account.pay(8, 300).is_empty()
  expect account.owed_by_month() == [0, 0, 1000] and account.undecided == 300
}

test "the order of uploads doesn't change an account" (payments: List<(Small, Small)>, seed: u64) {
  var shuffled = payments, rng = random.new(seed)
  rng.shuffle(edit shuffled)
  var one = account_in(15), other = account_in(15)
  for (month, size) in payments { _ = one.pay(Month(10 + month), size * 400) }
  for (month, size) in shuffled { _ = other.pay(Month(10 + month), size * 400) }
  expect one == other
}

// Generated payments seldom overpay a recent list while an old one is out, so this tries them all.
test "the order of three uploads doesn't matter, even if a month is too old for some of the lists" {
  var choices = List<(Month, Amount)>()
  for month in 10..=15 {
    for amount in [1000, 2000, 5000] { choices.push((Month(month), amount)) }
  }

  start = account_in(15)
  for first in choices {
    for second in choices {
      for third in choices {
        var one = copy start, other = copy start
        for (month, amount) in [first, second, third] { _ = one.pay(month, amount) }
        for (month, amount) in [third, first, second] { _ = other.pay(month, amount) }
        expect one == other
      }
    }
  }
}
