// What's missing from a counted list's cash, or left over, and what has been decided about that.
import server/store
import ./ledger { Cents }

pub type Difference {
  pub readonly short: Int = 0,  // It's negative for a surplus.
  pub readonly charged: Cents = 0,
  pub readonly written_off: Cents = 0,
  pub readonly accepted: Cents = 0,
}
  // Nobody is charged or forgiven more than is missing, and only a surplus is accepted.
  claim @charged + @written_off <= max(@short, 0) and @accepted <= max(-@short, 0)

pub Difference is store.Row
pub Difference is Equal

pub fn Difference.new() -> Difference { Difference {} }

pub fn Difference.undecided(self) -> Int {
  // Every cent is waiting or was decided.
  claim result >= 0 and result + @charged + @written_off + @accepted == max(@short, -@short)

  @short.abs() - @charged - @written_off - @accepted
}

// Each decision is kept as far as the new difference has room for it, and a write-off has the first
// call on that room. So what's undecided is cancelled first, and then what's charged.
pub fn Difference.move_to(edit self, short: Int) {
  claim @short == short

  // A change away from zero is all undecided.
  claim if 0 <= old @short <= short or short <= old @short <= 0 {
    @charged == old @charged and @written_off == old @written_off and @accepted == old @accepted
  }

  // No change decides anything, and each stage is only cancelled once those before it are gone.
  claim @charged <= old @charged and @written_off <= old @written_off and @accepted <= old @accepted
  claim if short >= 0 and @charged < old @charged { @charged + @written_off == short }
  claim if short >= 0 and @written_off < old @written_off {
    @charged == 0 and @written_off == short
  }

  claim if short <= 0 and @accepted < old @accepted { @accepted == -short }

  (shortage, surplus) = (max(short, 0), max(-short, 0))
  @written_off = min(@written_off, shortage)
  @charged = min(@charged, shortage - @written_off)
  @accepted = min(@accepted, surplus)
  @short = short
}

pub fn Difference.charge(edit self) {
  require @short > 0

  @charged += @undecided()
}

pub fn Difference.write_off(edit self) {
  require @short > 0

  @written_off += @undecided()
}

pub fn Difference.accept(edit self) {
  require @short < 0

  @accepted += @undecided()
}
