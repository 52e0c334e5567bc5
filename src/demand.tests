fn left_over(sold: Portions) -> Observation { Observation { sold, is_sold_out: false } }
fn sold_out(sold: Portions) -> Observation { Observation { sold, is_sold_out: true } }

fn per_mille(demand: Demand, served: Size) -> Int {
  (demand.chance_after(served) + 500_000) / 1_000_000
}

// Freireich's 6-MP trial, the textbook example. There "6+" means more than 6, which is at least 7.
test "it gives the published curve of the 6-MP trial" {
  ended: List<Portions> = [6, 6, 6, 7, 10, 13, 16, 22, 23]
  censored: List<Portions> = [6, 9, 10, 11, 17, 19, 20, 25, 32, 32, 34, 35]
  demand = estimate(ended.map(left_over) + censored.map(weeks => sold_out(weeks + 1)))
  curve = [5, 6, 7, 10, 13, 16, 22, 23, 35].map(served => per_mille(demand, served))
  expect curve == [1000, 857, 807, 753, 690, 627, 538, 448, 448]
  expect demand.is_open_ended()
}

test "a sellout's share goes to the days that sold as many or more" {
  demand = estimate([left_over(40), sold_out(50), left_over(50), left_over(70)])
  expect [39, 40, 49, 50, 69, 70].map(served => per_mille(demand, served))
    == [1000, 750, 750, 375, 375, 0]
  expect not demand.is_open_ended()
  expect demand.expected_sales(100) == Sales { low: 55 * certain, high: 55 * certain }
}

test "past a history of sellouts, sales are a range" {
  demand = estimate([sold_out(50), sold_out(60), sold_out(40)])
  expect demand.expected_sales(60) == Sales { low: 60 * certain, high: 60 * certain }
  expect demand.expected_sales(75) == Sales { low: 60 * certain, high: 75 * certain }
}

test "the smallest and largest days are handled" {
  expect estimate([left_over(0)]).expected_sales(9999) == Sales { low: 0, high: 0 }
  expect estimate([sold_out(9999)]).expected_sales(9999).low == 9999 * certain
}

// Efron's way to the same estimate: each day starts with an equal weight, and from the smallest up,
// a sellout hands its weight to the days that come after it.
fn redistributed_chance(days: [Observation], served: Int) -> F64 {
  ordered = days.sorted_by(day => (day.sold, not day.is_sold_out))
  var weight = 1.0 / F64(days.size), chance = 1.0
  for at, day in ordered {
    later = ordered.size - at - 1
    if not day.is_sold_out and day.sold <= served { chance -= weight }
    if day.is_sold_out and later > 0 { weight += weight / F64(later) }
  }

  chance
}

type Few = Int where 0 <= it <= 12

test "it agrees with redistributing the sellouts" (first: (Few, Bool), rest: List<(Few, Bool)>) {
  days = (rest + [first]).map(((sold, is_sold_out)) => Observation { sold, is_sold_out })
  demand = estimate(days)
  for served in 0..15 {
    chance = F64(demand.chance_after(served)) / F64(certain)
    expect (chance - redistributed_chance(days, served)).abs() < 0.000_000_02
  }
}

test "it recovers a known demand from days that often sold out" {
  // Each demand from 1 to 100 meets each of these quantities once.
  var days = List<Observation>()
  for prepared in [20, 40, 60, 101] {
    for wanted in 1..=100 {
      days.push(if wanted >= prepared { sold_out(prepared) } else { left_over(wanted) })
    }
  }

  demand = estimate(days)
  for served in 0..=100 { expect per_mille(demand, served) == 1000 - 10 * served }
}
