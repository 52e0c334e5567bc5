// Works out a day's plan: how many portions to suggest for each dish, and how many she'll prepare.
import time { Date }
import ./book { Book, Dish, Portions, Recipe, max_portions }
import ./capacity { Offer }
import ./demand { Demand, certain }
import ./history { History }

pub type Evidence = too_thin | always_sold_out | enough

// One dish in the plan.
pub data Line {
  recipe: Recipe,
  history: History,
  evidence: Evidence,
  // This is none if the history is too thin.
  demand: Demand?,
  // The batches that would earn the most if the stall had no limit.
  ideal_batches: Size = 0,
  // The batches that it gets within the stall's capacity.
  suggested_batches: Size = 0,
  // The portions that she typed instead.
  wanted: Portions?,
}

pub data Plan { date: Date, capacity: Portions, lines: List<Line> }

pub fn Line.suggested(self) -> Int { @suggested_batches * @recipe.batch }

// What she typed, rounded up to whole batches, or else the suggestion.
pub fn Line.batches(self) -> Size {
  if @wanted is some(portions) { portions.ceil_div(@recipe.batch) } else { @suggested_batches }
}

pub fn Line.portions(self) -> Size { @batches() * @recipe.batch }

// A trial is more than any similar day had the chance to sell.
pub fn Line.is_trial(self) -> Bool {
  @demand is some(known) and known.is_open_ended() and @suggested() > known.most_sold()
}

pub fn Plan.portions(self) -> Int { @lines.sum(line => line.portions()) }

// The spec doesn't give a number, so five is this program's own.
spec fn is_honest(line: Line) -> Bool {
  (line.evidence == :too_thin) == (line.history.days.size < 5)
    and (line.evidence == :too_thin) == (line.demand is none)
    and (line.evidence == :always_sold_out)
      == (line.history.days.size >= 5
        and every day in line.history.days { day.observation.is_sold_out })
}

spec fn is_estimated_from_history(line: Line) -> Bool {
  if line.demand is some(known) {
    every served, chance in known.chances {
      chance == demand.kaplan_meier(line.history.days.map(day => day.observation), served)
    }
  }
}

pub fn make(book: Book, date: Date) -> Plan {
  claim result.date == date and result.capacity == book.capacity
  claim result.lines.size == book.dishes.size

  // **Suggestions are whole batches within the capacity.**
  claim result.lines.sum(line => line.suggested_batches * line.recipe.batch) <= book.capacity

  // **Thin or sold-out history is flagged,** and thin history gets no suggestion.
  claim every at, line in result.lines {
    line.recipe == book.dishes[at].recipe
      and line.history == history.similar_days(book, book.dishes[at], date)
      and is_honest(line)
      and (line.evidence != :too_thin or line.suggested_batches == 0)
  }

  // The estimate comes from those similar days and no others.
  claim every line in result.lines { is_estimated_from_history(line) }

  studied = book.dishes.map(dish => study(book, dish, date))
  offers = studied.map(offer_for)

  // The sheet can't weigh a dish with thin history against the rest, so it takes her word for it.
  set_aside = studied.sum(line => if line.evidence == :too_thin { line.portions() } else { 0 })
  counts = capacity.share(offers, max(book.capacity - set_aside, 0))
  lines = List.filled_by(studied.size, at => Line {
    ..studied[at],
    ideal_batches: offers[at].profits.size - 1,
    suggested_batches: counts[at],
  })

  proof portions_add_up(lines, offers, counts)
  Plan { date, capacity: book.capacity, lines }
}

proof fn portions_add_up(lines: [Line], offers: [Offer], counts: [Size]) {
  require lines.size == counts.size <= offers.size
  require every at, line in lines {
    line.suggested_batches == counts[at] and line.recipe.batch == offers[at].batch
  }

  claim lines.sum(line => line.suggested_batches * line.recipe.batch)
    == capacity.portions_of(offers, counts)

  if lines.size > 0 {
    portions_add_up(lines[..lines.size - 1], offers, counts[..lines.size - 1])
  }
}

fn study(book: Book, dish: Dish, date: Date) -> Line {
  claim is_honest(result) and is_estimated_from_history(result) and result.recipe == dish.recipe
  claim result.history == history.similar_days(book, dish, date)

  similar = history.similar_days(book, dish, date)
  evidence = judge(similar)
  Line {
    recipe: dish.recipe,
    history: similar,
    evidence,
    demand: if evidence == :too_thin {
      none
    } else {
      demand.estimate(similar.days.map(day => day.observation))
    },
    wanted: dish.wanted.get(date),
  }
}

fn judge(similar: History) -> Evidence {
  if similar.days.size < history.min_days { return :too_thin }
  if similar.days.all(day => day.observation.is_sold_out) { :always_sold_out } else { :enough }
}

// Offers each batch that's expected to bring in more than it costs, in billionths of a cent. Each
// is less likely to sell than the one before, so the first that doesn't pay ends the offer.
//
// The offer reaches one batch past the most that was ever sold. Without that, a dish that sells out
// would be held to its old quantity for ever, and she'd never learn its demand.
fn offer_for(line: Line) -> Offer {
  claim result.batch == line.recipe.batch
  claim if line.demand is none { result.profits.size == 1 }

  batch = line.recipe.batch
  var profits: List<Int> = [0]
  known = line.demand else return Offer { batch, profits }
  for start in 0..=min(known.most_sold(), max_portions - batch) by batch {
    var sales = 0
    for served in start..start + batch { sales += known.chance_after(served) }
    gain = sales * line.recipe.price.units - batch * certain * line.recipe.cost.units
    if gain <= 0 { break }
    profits.push(profits[profits.size - 1] + gain)
  }

  Offer { batch, profits }
}
