// Reads the accounts that were saved before each overpayment was kept with its lists.
part of ledger

// Its lines are read as version 2's, which only added fields that have defaults.
type AccountV1 {
  awards: List<Award> = [],
  lines: List<LineV2>,
  undecided: Cents = 0,
  to_recover: Cents = 0,
  written_off: Cents = 0,
  instalment: Cents = 0,
}
  // A rule on the stored data added this up whenever an account was saved.
  where lines.sum(line => line.collected) <= Int.max_value()
  claim @lines.size > 0
  claim every at, line in @lines { Int(line.month) == Int(@lines[0].month) + at }

  // allow(slow-guard): an account has a few hundred months and awards at most
  claim every line in @lines { line.entitled == awarded(@awards, line.month) }

  // allow(slow-guard): an account has a few hundred months at most
  claim every at in 0..@lines.size { @lines[at..].sum(line => line.collected - line.paid) >= 0 }
  claim @lines.sum(line => line.collected)
    == @lines.sum(line => line.paid)
      + @lines.sum(line => line.withheld)
      + @undecided
      + @to_recover
      + @written_off

pub AccountV1 is store.Row

// An old account doesn't say which of its overpayments were decided. The latest are taken to be,
// so that back pay cancels as little as it can without a supervisor.
fn upgraded_from_v1(take saved: AccountV1) -> AccountV2 {
  // Nothing that a statement shows is changed.
  claim differ_only_in_overpaid_v2(result.lines, (old saved).lines)
    and result.awards == (old saved).awards
  claim result.undecided == (old saved).undecided and result.to_recover == (old saved).to_recover
  claim result.written_off == (old saved).written_off
    and result.instalment == (old saved).instalment

  proof sums_fit(saved.lines)
  var lines = List<LineV2>(), later = saved.lines.sum(line => line.collected - line.paid)
  var left = Overpaid {
    undecided: saved.undecided,
    to_recover: saved.to_recover,
    recovered: saved.lines.sum(line => line.withheld),
    written_off: saved.written_off,
  }

  for at, line in saved.lines {
    invariant differ_only_in_overpaid_v2(lines, saved.lines[..at])
    invariant later == saved.lines[at..].sum(each => each.collected - each.paid)
    invariant lines.sum(each => each.overpaid.undecided) + left.undecided == saved.undecided
    invariant lines.sum(each => each.overpaid.to_recover) + left.to_recover == saved.to_recover
    invariant lines.sum(each => each.overpaid.written_off) + left.written_off == saved.written_off
    invariant lines.sum(each => each.overpaid.recovered) + left.recovered
      == saved.lines.sum(each => each.withheld)
    invariant every i in 0..=at {
      lines[i..].sum(each => each.spare()) + later
        >= left.undecided + left.to_recover + left.recovered + left.written_off
    }

    prove later - (line.collected - line.paid)
      == saved.lines[at + 1..].sum(each => each.collected - each.paid)
    later -= line.collected - line.paid
    excess = max(left.undecided + left.to_recover + left.recovered + left.written_off - later, 0)
    undecided = min(excess, left.undecided)
    to_recover = min(excess - undecided, left.to_recover)
    recovered = min(excess - undecided - to_recover, left.recovered)
    written_off = excess - undecided - to_recover - recovered
    lines.push(LineV2 {
      ..line,
      overpaid: Overpaid { undecided, to_recover, recovered, written_off },
    })

    left.undecided -= undecided
    left.to_recover -= to_recover
    left.recovered -= recovered
    left.written_off -= written_off
  }

  AccountV2 {
    awards: saved.awards,
    lines,
    undecided: saved.undecided,
    to_recover: saved.to_recover,
    written_off: saved.written_off,
    instalment: saved.instalment,
  }
}

spec fn differ_only_in_overpaid_v2(lines: [LineV2], earlier: [LineV2]) -> Bool {
  lines.size == earlier.size
    and every at, line in lines { line == LineV2 { ..earlier[at], overpaid: line.overpaid } }
}

// Why the upgrade can't overflow.
proof fn sums_fit(lines: [LineV2]) {
  claim every at in 0..=lines.size {
    0 <= lines[..at].sum(line => line.withheld) <= lines.sum(line => line.withheld)
  }

  claim every at in 0..=lines.size {
    -lines.sum(line => line.paid)
      <= lines[..at].sum(line => line.collected - line.paid)
      <= lines.sum(line => line.collected)
  }

  claim every at in 0..=lines.size {
    lines[at..].sum(line => line.collected - line.paid) <= lines.sum(line => line.collected)
  }

  claim lines.sum(line => line.paid) >= 0
}
