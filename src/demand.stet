// Estimates demand from past days by the Kaplan-Meier method.
//
// Think of the customers as a queue. The chance that the next one comes, once `served` have, is
// judged only from the days that could tell: those that got that far with a portion still to sell.
// A day that sold out is one of those at every step below its sales, and drops out at the step
// where its food ran out. So it's a lower bound, and never a sign that the queue ended.
part proofs/demand

import ./book { Limit, Portions, max_portions }

// A chance is a whole number of billionths. Each step rounds down, so a portion that would exactly
// break even is never taken for one that pays.
pub const certain = 1_000_000_000
pub type Chance = Int where 0 <= it <= certain
pub type Percent = Int where 0 <= it <= 100

// A chance times a price is in billionths of a cent.
pub const dollar = 100 * certain

pub data Observation { sold: Portions, is_sold_out: Bool }

// `chances[n]` is the chance that more than n portions are wanted, up to the most that any day
// sold. The last is above 0 only if every day that sold that many sold out. Then nothing says how
// much further the demand goes.
pub type Demand { pub readonly chances: List<Chance> }
  claim 1 <= @chances.size <= max_portions + 1
  claim every served in 1..@chances.size { @chances[served] <= @chances[served - 1] }

// The days on which exactly this many were wanted.
spec fn ended_at(days: [Observation], served: Int) -> Int {
  days.count(day => day.sold == served and not day.is_sold_out)
}

// The days on which more than this many were certainly wanted.
spec fn went_past(days: [Observation], served: Int) -> Int { days.count(day => day.sold > served) }

// The product-limit estimate of the chance that more than `served` portions are wanted.
pub spec fn kaplan_meier(days: [Observation], served: Int) -> Int {
  claim 0 <= result <= certain

  if served < 0 { return certain }
  before = kaplan_meier(days, served - 1)
  at_risk = ended_at(days, served) + went_past(days, served)
  if ended_at(days, served) == 0 { before } else { before * went_past(days, served) / at_risk }
}

pub fn estimate(days: [Observation]) -> Demand {
  require not days.is_empty()

  claim every day in days { day.sold < result.chances.size }
  claim any day in days { day.sold == result.chances.size - 1 }
  claim every served, chance in result.chances { chance == kaplan_meier(days, served) }

  // **A sellout is a lower bound.** The estimate only falls at a number that a day sold with food
  // left over.
  claim every served, chance in result.chances {
    if not days.any(day => day.sold == served and not day.is_sold_out) {
      chance == if served == 0 { certain } else { result.chances[served - 1] }
    }
  }

  // Sellouts never drag it down: but for the rounding, a portion's chance is at least the share of
  // days that really sold it.
  claim every served, chance in result.chances {
    (chance + served + 1) * days.size >= certain * days.count(day => day.sold > served)
  } by {
    covers_what_sold(days, served)
  }

  most_sold = days.map(day => day.sold).max() else panic("there's a day")
  var chances = List<Chance>(), chance: Chance = certain
  for served in 0..most_sold + 1 {
    invariant chances.size == served and chance == kaplan_meier(days, served - 1)

    ended = days.count(day => day.sold == served and not day.is_sold_out)
    went_on = days.count(day => day.sold > served)
    if ended > 0 { chance = chance * went_on / (went_on + ended) }
    chances.push(chance)
  }

  Demand { chances }
}

pub fn Demand.most_sold(self) -> Portions { @chances.size - 1 }

// Whether demand may go past the most that was ever sold.
pub fn Demand.is_open_ended(self) -> Bool { @chances[@most_sold()] > 0 }

// Whether so many portions go past the best day's sellout, where demand is unknown.
pub fn Demand.is_past_best_sellout(self, portions: Int) -> Bool {
  portions > @most_sold() and @is_open_ended()
}

// The chance that one more portion is wanted after `served`. Past the most that was ever sold, it's
// only an upper bound.
pub fn Demand.chance_after(self, served: Size) -> Chance { @chances[min(served, @most_sold())] }

pub spec fn is_rounded_up(chance: Int, percent: Int) -> Bool {
  (percent - 1) * certain < chance * 100 <= percent * certain
}

// The chance that the last of so many portions sells, rounded up. Past the most that was ever sold,
// it's only an upper bound.
pub fn Demand.sellout_percent(self, prepared: Size) -> Percent {
  require prepared > 0

  (@chance_after(prepared - 1) * 100).ceil_div(certain)
}

// Whether so many portions are known to meet a limit on the chance of selling out. None never do.
pub fn Demand.is_within_limit(self, limit: Limit, prepared: Size) -> Bool {
  claim result == @meets(limit, prepared)

  prepared > 0 and @sellout_percent(prepared) <= limit
}

// The last of so many portions has at most this chance of selling, before any rounding up. Past the
// most that was sold, it's given the last known chance.
pub spec fn Demand.meets(self, limit: Int, portions: Int) -> Bool {
  portions > 0 and @chances[min(portions, @chances.size) - 1] * 100 <= limit * certain
}

// The average sales of so many portions, in billionths: the sum of each one's chance of selling.
// Past the most that was sold, each is given the last known chance.
pub spec fn Demand.sales(self, portions: Int) -> Int {
  claim 0 <= result <= max(portions, 0) * certain

  if portions <= 0 { return 0 }
  @sales(portions - 1) + @chances[min(portions - 1, @chances.size - 1)]
}

// The average number of portions that would sell, in billionths. `low` supposes that demand never
// passes the most that was sold, and `high` that those sellouts would have sold everything.
pub data Sales { low: Int, high: Int }

pub fn Demand.expected_sales(self, prepared: Size) -> Sales {
  claim 0 <= result.low <= result.high <= prepared * certain
  claim if prepared <= @most_sold() or not @is_open_ended() { result.low == result.high }
  claim result.low == @sales(min(prepared, @chances.size - 1)) and result.high == @sales(prepared)

  known = min(prepared, @most_sold())
  low = @chances[..known].sum(chance => Int(chance))
  proof sales_up_to_most_sold(self, known)
  proof sales_past_most_sold(self, prepared)
  Sales { low, high: low + (prepared - known) * @chance_after(known) }
}
