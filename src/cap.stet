// Holds an amount to its caps.
import ./formula { Scope }
import ./money { Money }

// What a cap applies to, as in `cap 500 per year`.
pub type Span = period | year | lifetime

// The running total that counts toward a cap.
pub table Span.scope(self) -> Scope? {
  :period   => none
  :year     => :earlier_this_year
  :lifetime => :earlier_ever
}

// A cap as it stands in one period. `used` is what earlier periods in its span have taken.
pub data Limit { span: Span, most: Money, used: Money }

// `limit` is the one that cut the amount down, if any did.
pub data Capped { amount: Money, limit: Limit? }

pub fn apply(wanted: Money, limits: [Limit]) -> Capped {
  // Nothing is added that takes a total over its cap.
  claim if succeeds and result.amount > 0 {
    every limit in limits { limit.used + result.amount <= limit.most }
  }

  // A cap takes no money back, even if it's been lowered, and doesn't stop a refund.
  claim if succeeds { min(wanted, 0) <= result.amount <= wanted }

  // An amount is only cut if a cap has no room for another cent.
  claim if succeeds {
    if result.limit is some(limit) {
      limits.has(limit) and result.amount < wanted and limit.used + result.amount >= limit.most
    } else {
      result.amount == wanted
    }
  }

  var capped = Capped { amount: wanted, limit: none }
  for limit in limits {
    room = max(money.subtract(limit.most, limit.used), 0)
    if room < capped.amount { capped = Capped { amount: room, limit } }
  }

  capped
}

test "the tightest cap decides" {
  yearly = Limit { span: :year, most: 1000, used: 950 }
  monthly = Limit { span: :period, most: 80, used: 0 }
  expect apply(100, [monthly, yearly]) == Capped { amount: 50, limit: yearly }
  expect apply(100, [yearly, monthly]) == Capped { amount: 50, limit: yearly }
  expect apply(50, [monthly, yearly]) == Capped { amount: 50, limit: none }
  expect apply(100, []).amount == 100
}

test "a cap that's been lowered below what was paid takes nothing back" {
  lowered = Limit { span: :year, most: 500, used: 950 }
  expect apply(100, [lowered]).amount == 0
  expect apply(-100, [lowered]).amount == -100
}
