// Accounts that older builds saved, which say less about their past.
import time

test "an account from before overpayments were kept with their lists is read as it stood" {
  var account = overpaid_in_11()
  account.write_off()
  _ = account.pay(11, 700)
  account.recover_over(2)
  account.advance_to(12, minimum)
  _ = account.pay(10, 1000)
  Account { awards, lines, undecided, to_recover, written_off, instalment, .. } = copy account
  old_lines = lines.map(line => Line { ..line, overpaid: Overpaid {} })
  saved = AccountV1 { awards, lines: old_lines, undecided, to_recover, written_off, instalment }
  expect upgraded(saved) == Account { ..account, write_offs: [] }
}

test "what an older build wrote off stands when a payment that came after it is rejected" {
  var account = overpaid_account()
  account.write_off()
  account.write_offs = []
  account.award(10, none, 1500)
  _ = account.pay(10, 500)
  account.reject(10, 500, account.next_write_off())
  expect account.standing() == Standing { net_owed: 500, written_off: 1000 }
}

// The same award, entered in that month.
fn Award.entered(self, month: Int) -> Award {
  year_0 = time.parse("0000-01-15T00:00:00Z") else panic("that's a time")
  Award { ..self, entered_at: year_0 + 730h * month }
}

test "an older build's stop lapses again first, if its other lowering came before any could lapse" {
  lowered_in = each(13, 14)
  var account = Account.new(10)
  _ = account.add_award(award(10, 10, 1000).entered(10))
  _ = account.pay(10, 1000)
  account.advance_to(Month(lowered_in), minimum)
  _ = account.add_award(award(10, 10, 500).entered(lowered_in))
  account.reject(10, 1000, first_write_off: 1)
  account.lapse_until(18)
  _ = account.add_award(award(10, 10, 0).entered(18))
  account.unlapsed = []
  _ = account.add_award(award(10, 10, 500).entered(18))
  expect account.standing()
    == if lowered_in == 13 { Standing { lapsed: 500 } } else { Standing { net_owed: 500 } }
}

test "an older build's raise is taken back the same way, until what it added could have lapsed" {
  var account = Account.new(10)
  _ = account.add_award(award(10, 10, 1000).entered(10))
  account.lapse_until(14)
  _ = account.add_award(award(10, 10, 2000).entered(14))
  account.raises = []
  _ = account.pay(14, 1000)
  now = each(14, 17, 18)
  account.advance_to(Month(now), minimum)
  _ = account.add_award(award(10, 10, 1000).entered(now))
  expect account.standing()
    == if now < 18 { Standing { net_owed: -1000, lapsed: 1000 } } else { Standing {} }
}
