// What's missing from a counted list's cash, or left over, and what has been decided about that.
import server/store
import ./ledger { Cents }

pub type Difference {
  pub readonly short: Int = 0,  // It's negative for a surplus.
  pub readonly charged: Cents = 0,
  pub readonly written_off: Cents = 0,
  pub readonly accepted: Cents = 0,
}

pub Difference is store.Row
pub Difference is Equal

pub fn Difference.new() -> Difference { Difference {} }

pub fn Difference.undecided(self) -> Int { @short.abs() - @charged - @written_off - @accepted }

// Each decision is kept as far as the new difference has room for it, and a write-off has the first
// call on that room. So what's undecided is cancelled first, and then what's charged.
pub fn Difference.move_to(edit self, short: Int) {
  (shortage, surplus) = (max(short, 0), max(-short, 0))
  @written_off = min(@written_off, shortage)
  @charged = min(@charged, shortage - @written_off)
  @accepted = min(@accepted, surplus)
  @short = short
}

pub fn Difference.charge(edit self) {
  require @short > 0

  @charged += @undecided()
}

pub fn Difference.write_off(edit self) {
  require @short > 0

  @written_off += @undecided()
}

pub fn Difference.accept(edit self) {
  require @short < 0

  @accepted += @undecided()
}
