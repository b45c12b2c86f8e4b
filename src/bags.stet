// The bags of cash that went out with one list, and that came back. Amounts are in cents.
import server/store

const max_entries = 200

pub type Kind = sent | returned
pub type BagName = Text where 1 <= it.size <= 64, "must be 1 to 64 bytes of text"

// That's R100,000,000 at most.
pub type BagAmount = Int where 0 <= it <= 10_000_000_000

// What someone says that a bag held.
pub data Count { kind: Kind, bag: BagName, amount: BagAmount, entered_by: Text, entered_at: Moment }

// A recount `replaces` the amount that its bag had until then.
pub data Entry { count: Count, replaces: BagAmount? }

pub type Bags { pub readonly entries: List<Entry> = [] }

pub Bags is store.Row
pub Bags is Equal

pub fn Bags.new() -> Bags { Bags {} }

fn Bags.amount_in(self, kind: Kind, bag: Str) -> BagAmount? {
  @entries.last_where(entry => entry.count.kind == kind and entry.count.bag == bag)?.count.amount
}

pub fn Bags.total(self, kind: Kind) -> Int {
  @entries.sum(entry => if entry.count.kind == kind {
    entry.count.amount - (entry.replaces else 0)
  } else {
    0
  })
}

pub fn Bags.has_returned(self) -> Bool { @entries.any(entry => entry.count.kind is :returned) }

pub type Recording = added | repeated | has_other_amount | unknown_bag | full

pub fn Bags.record(edit self, count: Count, is_recount: Bool) -> Recording {
  replaces = @amount_in(count.kind, count.bag)
  if replaces == count.amount { return :repeated }
  if replaces is not none and not is_recount { return :has_other_amount }
  if replaces is none and is_recount { return :unknown_bag }
  if @entries.size >= max_entries { return :full }
  @entries.push(Entry { count, replaces })
  :added
}
