// A deal is one or two promises, each of at least so many points.
import ./countries { Country }

// Only the top marks are worth trading.
pub type TopMark = Int where it is 8 | 10 | 12

pub const top_marks: [TopMark; 3] = [8, 10, 12]

// What one side of a deal has promised, which is 0 if it has made no promise.
pub type Promised = Int where it is 0 | 8 | 10 | 12

// A swap holds two promises. A loan holds one, and so does the favor that later repays it.
pub table Kind | title: Str {
  swap         | "Deal"
  loan         | "Loan"
  favor        | "Favor"
}

// A deal as `giver` sees it. Code that speaks of a deal's promise means the giver's.
pub data Deal {
  giver: Country,
  partner: Country,
  gives: Promised,
  gets: Promised,
  kind: Kind = :swap,
}
  where giver != partner,
    if kind == :swap { gives > 0 and gets > 0 } else { (gives > 0) != (gets > 0) }

pub type Swap = Deal where it.kind == :swap

// Only the receiver of a loan or a favor has made none.
pub fn Deal.has_promise(self) -> Bool { @gives > 0 }

// Returns the same deal as the partner sees it.
pub fn Deal.flipped(self) -> Deal {
  claim result.giver == @partner and result.gives == @gets
  claim result.partner == @giver and result.gets == @gives and result.kind == @kind

  Deal { giver: @partner, partner: @giver, gives: @gets, gets: @gives, kind: @kind }
}

pub spec fn Deal.joins(self, one: Country, other: Country) -> Bool {
  (@giver == one and @partner == other) or (@giver == other and @partner == one)
}

// What became of a promise. Payback is a promise broken after the partner had broken theirs.
pub table Outcome | is_broken: Bool {
  pending         | false
  kept            | false
  payback         | true
  betrayal        | true
}

// Counts the promises that would have to be broken, since each mark can be given only once.
pub fn oversold_count(deals: [Deal]) -> Int {
  var shortfall = 0
  for mark in top_marks {
    promised = deals.count(deal => deal.gives >= mark)
    shortfall = max(shortfall, promised - top_marks.count(other => other >= mark))
  }

  shortfall
}

test "a higher mark can cover a lower promise, but not the other way around" {
  cases: List<(List<TopMark>, Int)> = [
    ([], 0),
    ([12, 10, 8], 0),
    ([8, 8, 8], 0),
    ([12, 12], 1),
    ([10, 10, 10], 1),
    ([8, 8, 8, 8], 1),
    ([12, 12, 12, 8], 2),
  ]
  for (marks, expected) in cases {
    deals = marks.map(gives => Deal { giver: :ardovia, partner: :elvany, gives, gets: 8 })
    expect oversold_count(deals) == expected
  }
}
