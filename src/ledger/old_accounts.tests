// Accounts that older builds saved, which say less about their past.
import time

// The account as it's read, if the first build had saved it.
fn Account.saved_as_v1(self) -> Account {
  Account { awards, undecided, to_recover, written_off, instalment, .. } = copy self
  lines = @lines.map(line => {
    Line { month, collect_by, entitled, withheld, credited, paid, lapsed, collected, .. } = line
    blank = LineV2 { month, collect_by, entitled, minimum: line.minimum }
    LineV2 { ..blank, withheld, credited, paid, lapsed, collected }
  })

  saved = AccountV1 { awards, lines, undecided, to_recover, written_off, instalment }
  upgraded_from_v2(upgraded_from_v1(saved))
}

test "an account from before overpayments were kept with their lists is read as it stood" {
  var account = overpaid_in_11()
  account.write_off()
  _ = account.pay(11, 700)
  account.recover_over(2)
  account.advance_to(12, minimum)
  _ = account.pay(10, 1000)
  upgraded = account.saved_as_v1()
  expect upgraded.undo
    == UndoLog { write_offs: [WrittenOff { number: 0, list: 11, other_causes: 1000 }] }
  expect upgraded == Account { ..account, undo: upgraded.undo }
}

test "what an older build wrote off stands when a payment that came after it is rejected" {
  var account = overpaid_account()
  account.write_off()
  account = account.saved_as_v1()
  account.award(10, none, 1500)
  _ = account.pay(10, 500)
  account.reject(10, 500, account.next_write_off())
  expect account.standing() == Standing { net_owed: 500, written_off: 1000 }
}

test "what an older build wrote off is cancelled when a payment that came before it is rejected" {
  var account = overpaid_account()
  account.write_off()
  account = account.saved_as_v1()
  account.reject(10, 1000, first_write_off: 0)
  expect account.standing() == Standing {}
}

test "version 2's undo log is read with each amount once" {
  // Of 1,000 that's written off, 300 was before write-offs were numbered. Of 90 that had lapsed,
  // only 60 has been placed.
  overpaid = Overpaid { undecided: 50, written_off: 1000 }
  line = LineV2 { month: 10, collect_by: 13, entitled: 0, collected: 1050, overpaid, unlapsed: 90 }
  older = FreedV2 { month: 10, list: 10, stage: :written_off, amount: 100 }
  placed = Unlapsed { month: 10, above: 400, amount: 60 }
  undo = upgraded_from_v2(AccountV2 {
    lines: [line],
    undecided: 50,
    written_off: 1000,
    freed: [
      older,
      FreedV2 { ..older, amount: 250, write_off: 1 },
      FreedV2 { ..older, stage: :undecided, amount: 50, write_off: none },
    ],
    unlapsed: [placed],
    write_offs: [WrittenOffV2 { number: 1, list: 10, amount: 700 }],
  }).undo

  expect undo.freed.map(money => money.next_write_off) == [0, 1, 2]
  expect undo.unlapsed == [placed, Unlapsed { month: 10, above: none, amount: 30 }]
  expect undo.write_offs.map(part => (part.number, part.other_causes)) == [(0, 200), (1, 450)]
}

// The same award, entered in that month.
fn Award.entered(self, month: Int) -> Award {
  year_0 = time.parse("0000-01-15T00:00:00Z") else panic("that's a time")
  Award { ..self, entered_at: year_0 + 730h * month }
}

test "an older build's stop lapses again first, if its other lowering came before any could lapse" {
  lowered_in = each(13, 14)
  var account = Account.new(10)
  _ = account.add_award(award(10, 10, 1000).entered(10))
  _ = account.pay(10, 1000)
  account.advance_to(Month(lowered_in), minimum)
  _ = account.add_award(award(10, 10, 500).entered(lowered_in))
  account.reject(10, 1000, first_write_off: 1)
  account.lapse_until(18)
  _ = account.add_award(award(10, 10, 0).entered(18))
  for edit part in account.undo.unlapsed { part.above = none }
  _ = account.add_award(award(10, 10, 500).entered(18))
  expect account.standing()
    == if lowered_in == 13 { Standing { lapsed: 500 } } else { Standing { net_owed: 500 } }
}

test "an older build's raise is taken back the same way, until what it added could have lapsed" {
  var account = Account.new(10)
  _ = account.add_award(award(10, 10, 1000).entered(10))
  account.lapse_until(14)
  _ = account.add_award(award(10, 10, 2000).entered(14))
  account.undo.raises = []
  _ = account.pay(14, 1000)
  now = each(14, 17, 18)
  account.advance_to(Month(now), minimum)
  _ = account.add_award(award(10, 10, 1000).entered(now))
  expect account.standing()
    == if now < 18 { Standing { net_owed: -1000, lapsed: 1000 } } else { Standing {} }
}
