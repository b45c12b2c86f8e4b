// The bags of cash that went out with one list, and that came back. Amounts are in cents.
import server/store

const max_entries = 200

pub type Kind = sent | returned
pub type BagName = Text where 1 <= it.size <= 64, "must be 1 to 64 bytes of text"

// That's R100,000,000 at most.
pub type BagAmount = Int where 0 <= it <= 10_000_000_000

// What someone says that a bag held.
pub data Count { kind: Kind, bag: BagName, amount: BagAmount, entered_by: Text, entered_at: Moment }

// A recount `replaces` the amount that its bag had until then.
pub data Entry { count: Count, replaces: BagAmount? }

pub type Bags { pub readonly entries: List<Entry> = [] }

pub Bags is store.Row
pub Bags is Equal

pub fn Bags.new() -> Bags { Bags {} }

fn Bags.amount_in(self, kind: Kind, bag: Str) -> BagAmount? {
  @entries.last_where(entry => entry.count.kind == kind and entry.count.bag == bag)?.count.amount
}

pub fn Bags.total(self, kind: Kind) -> Int {
  @entries.sum(entry => if entry.count.kind == kind {
    entry.count.amount - (entry.replaces else 0)
  } else {
    0
  })
}

pub fn Bags.has_returned(self) -> Bool { @entries.any(entry => entry.count.kind is :returned) }

pub type Recording = added | repeated | has_other_amount | unknown_bag | full

pub fn Bags.record(edit self, count: Count, is_recount: Bool) -> Recording {
  spec earlier = (old self).amount_in(count.kind, count.bag)

  // A new bag or a recount is taken while there's room, and nothing else changes anything.
  claim (result is :added)
    == (earlier != count.amount
      and is_recount == (earlier is not none)
      and (old @entries).size < 200)
  claim (result is :repeated) == (earlier == count.amount)
  claim if result is not :added { @entries == old @entries }

  // The bag counts once, at its new amount, and the other bags are as they were.
  claim if result is :added {
    every kind: Kind, bag: Text {
      @amount_in(kind, bag)
        == if kind == count.kind and bag == count.bag {
          some(count.amount)
        } else {
          (old self).amount_in(kind, bag)
        }
    }
  }

  claim if result is :added {
    every kind: Kind {
      @total(kind) - (old self).total(kind)
        == if kind == count.kind { count.amount - (earlier else 0) } else { 0 }
    }
  }

  replaces = @amount_in(count.kind, count.bag)
  if replaces == count.amount { return :repeated }
  if replaces is not none and not is_recount { return :has_other_amount }
  if replaces is none and is_recount { return :unknown_bag }
  if @entries.size >= max_entries { return :full }
  @entries.push(Entry { count, replaces })
  :added
}
