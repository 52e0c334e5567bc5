// The lemmas behind the claims in demand.stet.
part of demand

proof fn covers_what_sold(days: [Observation], served: Int) {
  require served >= -1
  claim (kaplan_meier(days, served) + served + 1) * days.size >= certain * went_past(days, served)

  if served >= 0 {
    covers_what_sold(days, served - 1)
    if ended_at(days, served) > 0 {
      step_keeps_share(
        kaplan_meier(days, served - 1),
        served,
        days.size,
        went_past(days, served),
        ended_at(days, served) + went_past(days, served),
      )
    }
  }
}

proof fn step_keeps_share(chance: Int, slack: Int, days: Int, went_on: Int, at_risk: Int) {
  require chance >= 0 and slack >= 0 and days >= 0 and 0 <= went_on < at_risk
  require (chance + slack) * days >= certain * at_risk
  claim (chance * went_on / at_risk + slack + 1) * days >= certain * went_on

  spec next = chance * went_on / at_risk + slack + 1
  prove next * at_risk >= (chance + slack) * went_on
}

proof fn sales_up_to_most_sold(demand: Demand, portions: Int) {
  require 0 <= portions <= demand.chances.size
  claim demand.sales(portions) == demand.chances[..portions].sum(chance => Int(chance))

  if portions > 0 { sales_up_to_most_sold(demand, portions - 1) }
}

proof fn sales_past_most_sold(demand: Demand, portions: Int) {
  spec most = demand.chances.size - 1
  claim if portions >= most {
    demand.sales(portions) == demand.sales(most) + (portions - most) * demand.chances[most]
  }

  if portions > most { sales_past_most_sold(demand, portions - 1) }
}

// A batch that's prepared after others is no likelier to sell than an earlier one.
pub proof fn later_batch_sells_less(demand: Demand, earlier: Int, later: Int, batch: Int) {
  require 0 <= earlier <= later and batch >= 0
  claim demand.sales(later + batch) - demand.sales(later)
    <= demand.sales(earlier + batch) - demand.sales(earlier)

  if batch > 0 { later_batch_sells_less(demand, earlier, later, batch - 1) }
}
