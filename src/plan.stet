// Works out a day's plan: how many portions to suggest for each dish, and how many she'll prepare.
//
// `make` has the steps, which follow it in order. plan/rules.stet spells out what they claim, and
// proofs/plan.stet has the lemmas that prove it.
part plan/line, plan/rules, proofs/plan

import time { Date }
import ./book { Book, Dish, Limit, Portions, Recipe, max_portions }
import ./capacity { Offer }
import ./demand { Demand, certain, dollar }
import ./history { History }

pub data Plan {
  date: Date,
  capacity: Portions,
  lines: List<Line>,
  // How many dollars more the best mix would earn without the limits. It's none if there are none.
  limits_cost: Int?,
}

pub fn Plan.portions(self) -> Int { @lines.sum(line => line.portions()) }

pub fn make(book: Book, date: Date) -> Plan {
  claim is_drawn_from(book, date, result)
  claim stays_within_bounds(result)
  claim owns_up_to_its_history(result)
  claim reserves_what_limits_need(result)
  claim earns_the_most(result)
  claim gives_out_spare_room(result)
  claim says_what_limits_cost(book, result)

  studied = book.dishes.map(dish => study(book, dish, date))
  room = room_for_suggestions(book.capacity, studied)
  reserved = with_reserves(studied, room)
  mix = with_best_mix(reserved, room)
  lines = with_extra_batches(mix, room - mix.sum(line => line.mix_batches * line.recipe.batch))
  proof later_steps_keep_earlier_rules(book.capacity, studied, reserved, mix, lines)

  has_limits = book.dishes.any(dish => dish.limit is not none)
  limits_cost: Int? = if has_limits { cost_of_limits(lines, room) } else { none }
  Plan { date, capacity: book.capacity, lines, limits_cost }
}

// Finds a dish's similar days, and what they say about it by itself.
fn study(book: Book, dish: Dish, date: Date) -> Line {
  claim is_honest(result) and is_estimated_from_history(result) and result.recipe == dish.recipe
  claim result.history == history.similar_days(book, dish, date) and result.limit == dish.limit
  claim result.wanted == dish.wanted.get(date) and suggestion_for(result) == 0
  claim is_need(result.recipe, result.demand, result.limit, result.needed_batches)

  similar = history.similar_days(book, dish, date)
  evidence = judge(similar)
  estimate: Demand? = if evidence == :too_thin {
    none
  } else {
    demand.estimate(similar.days.map(day => day.observation))
  }

  needed_batches = need_for(dish.recipe, estimate, dish.limit)
  ideal_batches = offer_for(dish.recipe, estimate, 0).profits.size - 1
  Line {
    recipe: dish.recipe,
    history: similar,
    evidence,
    demand: estimate,
    limit: dish.limit,
    needed_batches,
    ideal_batches,
    wanted: dish.wanted.get(date),
  }
}

fn judge(similar: History) -> Evidence {
  if similar.days.size < history.min_days { return :too_thin }
  if similar.days.all(day => day.observation.is_sold_out) { return :always_sold_out }
  if similar.sellouts() * 2 > similar.days.size { :often_sold_out } else { :enough }
}

// It stops at the first batch past the most that was sold, since history can't tell whether any
// more would lower the chance.
fn need_for(recipe: Recipe, estimate: Demand?, limit: Limit?) -> Size {
  claim is_need(recipe, estimate, limit, result)

  known = estimate else return 0
  percent = limit else return 0
  first_past = known.most_sold() / recipe.batch + 1
  for batches in 1..first_past {
    if known.is_within_limit(percent, batches * recipe.batch) { return batches }
  }

  first_past
}

// The sheet can't weigh a dish with thin history against the rest, so it takes her word for it.
fn room_for_suggestions(capacity: Portions, studied: [Line]) -> Portions {
  proved require every line in studied { suggestion_for(line) == 0 }
  claim result == room_to_share(capacity, studied)

  set_aside = studied.sum(line => if line.evidence == :too_thin { line.portions() } else { 0 })
  max(capacity - set_aside, 0)
}

fn with_reserves(studied: [Line], room: Portions) -> List<Line> {
  claim result.size == studied.size and reserved_portions(result) <= room
  claim are_reserved_in_order(result, room)
  claim every at, line in result {
    identical(line, Line { ..studied[at], reserved_batches: line.reserved_batches })
  }

  var lines = List<Line>(), left: Int = room
  for at, line in studied {
    invariant lines.size == at and 0 <= left and left == room - reserved_portions(lines)

    reserved_batches = if line.needed_batches * line.recipe.batch <= left {
      line.needed_batches
    } else {
      0
    }

    left -= reserved_batches * line.recipe.batch
    lines.push(Line { ..line, reserved_batches })
  }

  lines
}

// Each dish keeps its reserved batches, and the rest of the room goes to those that earn most.
fn with_best_mix(lines: [Line], room: Portions) -> List<Line> {
  proved require reserved_portions(lines) <= room and every line in lines {
    is_supported(line.recipe, line.demand, line.reserved_batches)
  }

  claim result.size == lines.size and mix_portions(result) <= room and is_best_mix(result, room)
  claim every at, line in result {
    identical(line, Line { ..lines[at], mix_batches: line.mix_batches }) and is_justified(line)
  }

  offers = lines.map(line => offer_for(line.recipe, line.demand, line.reserved_batches))
  counts =
    capacity.share(offers, room - lines.sum(line => line.reserved_batches * line.recipe.batch))
  mix = List.filled_by(lines.size, at => Line {
    ..lines[at],
    mix_batches: lines[at].reserved_batches + counts[at],
  })

  prove reserved_portions(mix) == reserved_portions(lines)
  proof portions_add_up(mix, offers, counts)
  proof best_offer_is_best_mix(mix, offers, counts, room)
  mix
}

// On top of those that are reserved, offers each batch that's expected to bring in more than it
// costs, in billionths of a cent. Each is less likely to sell than the one before, so the first
// that doesn't pay ends the offer.
//
// The offer reaches one batch past the most that was ever sold. Without that, a dish that sells out
// would be held to its old quantity for ever, and she'd never learn its demand.
fn offer_for(recipe: Recipe, estimate: Demand?, reserved: Size) -> Offer {
  proved require is_supported(recipe, estimate, reserved)
  claim is_offer_for(recipe, estimate, reserved, result)

  batch = recipe.batch
  var profits: List<Int> = [expected_earnings(recipe, estimate, reserved)]
  known = estimate else return Offer { batch, profits }
  for start in reserved * batch..=min(known.most_sold(), max_portions - batch) by batch {
    invariant start == (reserved + profits.size - 1) * batch
    invariant is_supported(recipe, estimate, reserved + profits.size - 1)
    invariant all_pay(recipe, estimate, reserved, reserved + profits.size - 1)
    invariant every count, profit in profits {
      profit == earnings(recipe, estimate, reserved + count)
    }

    var sales = 0
    for served in start..start + batch {
      invariant sales == known.sales(served) - known.sales(start)

      sales += known.chance_after(served)
    }

    gain = sales * recipe.price.units - batch * certain * recipe.cost.units
    if gain <= 0 { break }
    profits.push(profits[profits.size - 1] + gain)
  }

  Offer { batch, profits }
}

// When most days sold out, the top of the estimate rests on the few that didn't, so another batch
// may sell even if it isn't expected to pay. One that fits is within the limit on portions, since
// the capacity is.
fn with_extra_batches(mix: [Line], spare: Int) -> List<Line> {
  proved require spare >= 0
    and every line in mix { is_estimated_from_history(line) and is_honest(line) }
  claim result.size == mix.size and extra_portions(result) <= spare
  claim are_given_in_order(mix, result, spare)

  var lines = List<Line>(), left = spare
  for at, line in mix {
    invariant lines.size == at and 0 <= left and left == spare - extra_portions(lines)

    has_extra_batch = line.needs_extra_batch() and line.recipe.batch <= left
    if has_extra_batch { left -= line.recipe.batch }
    lines.push(Line { ..line, has_extra_batch })
  }

  lines
}

fn cost_of_limits(lines: [Line], room: Portions) -> Int {
  proved require mix_portions(lines) <= room
    and every line in lines { is_supported(line.recipe, line.demand, line.mix_batches) }
  claim result >= 0 and is_cost_of_limits(lines, room, result)

  unlimited = with_best_mix(lines.map(line => Line { ..line, reserved_batches: 0 }), room)

  proof mix_carries_over(lines, unlimited, room)
  proof mix_carries_over(unlimited, lines, room)
  prove every mix: List<Size> {
    if is_possible(mix, lines, room) { earnings_of(mix, lines) <= mix_earnings(unlimited) }
  } by {
    mix_is_judged_alike(unlimited, lines, mix, room)
  }

  (total_earnings(unlimited) - total_earnings(lines) + dollar / 2).floor_div(dollar)
}

fn total_earnings(lines: [Line]) -> Int {
  claim result == mix_earnings(lines)

  var total = 0
  for line in lines {
    total += expected_earnings(line.recipe, line.demand, line.mix_batches)
  }

  total
}

fn expected_earnings(recipe: Recipe, estimate: Demand?, batches: Size) -> Int {
  claim result == earnings(recipe, estimate, batches)

  known = estimate else return 0
  prepared = batches * recipe.batch
  known.expected_sales(prepared).high * recipe.price.units - prepared * certain * recipe.cost.units
}
