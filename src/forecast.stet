// The likely waste and takings of a plan, as averages over the estimated demand.
import ./book { Recipe }
import ./demand { Demand, Sales, certain }
import ./plan { Line, Plan }

// The two ends differ only if she prepares more than the sellouts can speak for.
pub data Span { low: Int = 0, high: Int = 0 }

// These are estimates, so waste is in whole portions, and the rest is in whole dollars.
pub data Forecast {
  waste: Span = Span {},
  waste_cost: Span = Span {},
  takings: Span = Span {},
  profit: Span = Span {},
}

// Each end is the nearest whole number of units to its exact amount.
spec fn is_nearest(span: Span, low: Int, high: Int, unit: Int) -> Bool {
  -unit < 2 * (span.low * unit - low) <= unit and -unit < 2 * (span.high * unit - high) <= unit
}

// At the least, nothing sells past the most that was ever sold.
spec fn is_forecast_for(recipe: Recipe, known: Demand, prepared: Int, forecast: Forecast) -> Bool {
  least = known.sales(min(prepared, known.chances.size - 1))
  most = known.sales(prepared)
  whole = prepared * certain
  (cost, price) = (recipe.cost.units, recipe.price.units)
  dollar = 100 * certain
  is_nearest(forecast.waste, whole - most, whole - least, certain)
    and is_nearest(forecast.waste_cost, (whole - most) * cost, (whole - least) * cost, dollar)
    and is_nearest(forecast.takings, least * price, most * price, dollar)
    and is_nearest(
      forecast.profit,
      least * price - whole * cost,
      most * price - whole * cost,
      dollar,
    )
}

// Returns none if the dish is to be prepared, but its history is too thin.
pub fn of_line(line: Line) -> Forecast? {
  claim (result is none) == (line.demand is none and line.portions() > 0)
  claim if result is some(forecast) and line.demand is some(known) {
    is_forecast_for(line.recipe, known, line.portions(), forecast)
  }

  // It never promises more than selling every portion would bring.
  claim if result is some(Forecast { waste, takings, .. }) {
    0 <= waste.low <= waste.high <= line.portions()
      and 0 <= takings.low <= takings.high
      and takings.high * 100 <= line.portions() * line.recipe.price.units + 50
  }

  prepared = line.portions()
  if prepared == 0 { return Forecast {} }

  Sales { low, high } = (try line.demand).expected_sales(prepared)
  whole = prepared * certain
  outlay = whole * line.recipe.cost.units
  price = line.recipe.price.units
  cost = line.recipe.cost.units
  Forecast {
    waste: rounded(whole - high, whole - low, certain),
    waste_cost: rounded((whole - high) * cost, (whole - low) * cost, demand.dollar),
    takings: rounded(low * price, high * price, demand.dollar),
    profit: rounded(low * price - outlay, high * price - outlay, demand.dollar),
  }
}

// Adds up the dishes that have a forecast. Returns none if something is to be prepared, and none of
// it has one.
pub fn of_plan(day: Plan) -> Forecast? {
  // **No forecast isn't $0.**
  claim (result is none)
    == (any line in day.lines { line.portions() > 0 }
      and every line in day.lines { line.portions() == 0 or line.demand is none })

  if day.portions() > 0 and day.lines.all(line => line.portions() == 0 or line.demand is none) {
    return none
  }

  var total = Forecast {}
  for line in day.lines {
    each = of_line(line) else continue
    total.waste.add(each.waste)
    total.waste_cost.add(each.waste_cost)
    total.takings.add(each.takings)
    total.profit.add(each.profit)
  }

  total
}

fn rounded(low: Int, high: Int, unit: Int) -> Span {
  Span { low: (low + unit / 2).floor_div(unit), high: (high + unit / 2).floor_div(unit) }
}

fn Span.add(edit self, other: Span) {
  @low += other.low
  @high += other.high
}

pub fn Span.portions(self) -> Text {
  if @low == @high { "{@low}" } else { "{@low}-{@high}" }
}

pub fn Span.dollars(self) -> Text {
  if @low == @high { return whole_dollars(@low) }
  if @low < 0 { return "{whole_dollars(@low)} to {whole_dollars(@high)}" }
  "${@low}-{@high}"
}

fn whole_dollars(amount: Int) -> Text {
  if amount < 0 { "-${-amount}" } else { "${amount}" }
}
