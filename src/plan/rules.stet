// The rules that a plan is proved to keep, and then the terms that they use, in the order of its
// steps. None of this is ever run.
part of plan

// ## What `make` claims

// It's for that day, and has each dish as the book does, with its similar days.
spec fn is_drawn_from(book: Book, date: Date, day: Plan) -> Bool {
  day.date == date
    and day.capacity == book.capacity
    and day.lines.size == book.dishes.size
    and every at, line in day.lines {
      line.recipe == book.dishes[at].recipe
        and line.limit == book.dishes[at].limit
        and line.wanted == book.dishes[at].wanted.get(date)
        and line.history == history.similar_days(book, book.dishes[at], date)
    }
}

// **Suggestions, with every trial, are whole batches within the capacity,** and go at most one
// batch past the most that a similar day sold.
spec fn stays_within_bounds(day: Plan) -> Bool {
  day.lines.sum(line => suggestion_for(line)) <= day.capacity
    and day.lines.sum(line => suggestion_for(line)) <= room_to_share(day.capacity, day.lines)
    and every line in day.lines {
      suggestion_for(line) == 0 or any past in line.history.days {
        suggestion_for(line) <= past.observation.sold + line.recipe.batch
      }
    }
}

// **Thin or sold-out history is flagged,** and thin history gets no suggestion. The estimate comes
// from the similar days and no others.
spec fn owns_up_to_its_history(day: Plan) -> Bool {
  every line in day.lines {
    is_honest(line)
      and (line.evidence != :too_thin or suggestion_for(line) == 0)
      and is_estimated_from_history(line)
  }
}

// In menu order, what each limit needs is reserved if all of it fits. So only a limit that she has
// set can put a losing batch in the mix.
spec fn reserves_what_limits_need(day: Plan) -> Bool {
  are_reserved_in_order(day.lines, room_to_share(day.capacity, day.lines))
    and every line in day.lines {
      is_need(line.recipe, line.demand, line.limit, line.needed_batches)
        and (line.limit is not none or line.reserved_batches == 0)
    }
}

// **No mix of whole batches that fits, and has the reserved ones, would earn more.** No other
// batch of the mix loses money.
spec fn earns_the_most(day: Plan) -> Bool {
  room = room_to_share(day.capacity, day.lines)
  is_best_mix(day.lines, room)
    and mix_portions(day.lines) <= room
    and every line in day.lines { is_justified(line) }
}

// The room that the mix leaves goes to the dishes that often sold out, in menu order.
spec fn gives_out_spare_room(day: Plan) -> Bool {
  spare = room_to_share(day.capacity, day.lines) - mix_portions(day.lines)
  every at, line in day.lines {
    line.has_extra_batch == is_due_extra_batch(line, spare - extra_portions(day.lines[..at]))
  }
}

// It has a cost exactly when a dish has a limit.
spec fn says_what_limits_cost(book: Book, day: Plan) -> Bool {
  (day.limits_cost is none) == every dish in book.dishes { dish.limit is none }
    and if day.limits_cost is some(cost) {
      cost >= 0 and is_cost_of_limits(day.lines, room_to_share(day.capacity, day.lines), cost)
    }
}

// ## A dish's history

// The spec doesn't give a number, so five is this program's own.
spec fn is_honest(line: Line) -> Bool {
  (line.evidence == :too_thin) == (line.history.days.size < 5)
    and (line.evidence == :too_thin) == (line.demand is none)
    and (line.evidence == :always_sold_out)
      == (line.history.days.size >= 5
        and every day in line.history.days { day.observation.is_sold_out })
    and (line.evidence == :often_sold_out)
      == (line.history.days.size >= 5
        and line.history.days.size < 2 * line.history.days.count(day => day.observation.is_sold_out)
        and any day in line.history.days { not day.observation.is_sold_out })
}

spec fn is_estimated_from_history(line: Line) -> Bool {
  if line.demand is some(known) {
    every day in line.history.days { day.observation.sold < known.chances.size }
      and any day in line.history.days { day.observation.sold == known.chances.size - 1 }
      and every served, chance in known.chances {
        chance == demand.kaplan_meier(line.history.days.map(day => day.observation), served)
      }
  }
}

// Thin history supports no batches, and other history at most one past the most that was sold.
spec fn is_supported(recipe: Recipe, estimate: Demand?, batches: Int) -> Bool {
  batches == 0
    or (estimate is some(known)
      and batches > 0
      and (batches - 1) * recipe.batch < known.chances.size)
}

// What so many batches are expected to earn at the menu's prices, in billionths of a cent.
spec fn earnings(recipe: Recipe, estimate: Demand?, batches: Int) -> Int {
  known = estimate else return 0
  known.sales(batches * recipe.batch) * recipe.price.units
    - batches * recipe.batch * certain * recipe.cost.units
}

// ## The room to share

// The capacity, less the whole batches that she typed for the dishes with thin history.
spec fn room_to_share(capacity: Int, lines: [Line]) -> Int {
  max(capacity - lines.sum(line => set_aside_for(line)), 0)
}

spec fn set_aside_for(line: Line) -> Int {
  if line.evidence != :too_thin { return 0 }
  ((line.wanted else 0) + line.recipe.batch - 1) / line.recipe.batch * line.recipe.batch
}

// ## Reserved batches

// The fewest batches that meet the limit, or else the first that pass the most that was sold.
spec fn is_need(recipe: Recipe, estimate: Demand?, limit: Limit?, batches: Int) -> Bool {
  known = estimate else return batches == 0
  percent = limit else return batches == 0
  batches >= 1
    and is_supported(recipe, estimate, batches)
    and (known.meets(percent, batches * recipe.batch)
      or batches * recipe.batch >= known.chances.size)
    and every fewer in 1..batches { not known.meets(percent, fewer * recipe.batch) }
}

// A need is reserved whole if it fits what those above it have left, and otherwise not at all.
spec fn are_reserved_in_order(lines: [Line], room: Int) -> Bool {
  every at, line in lines {
    if reserved_portions(lines[..at]) + line.needed_batches * line.recipe.batch <= room {
      line.reserved_batches == line.needed_batches
    } else {
      line.reserved_batches == 0
    }
  }
}

spec fn reserved_portions(lines: [Line]) -> Int {
  lines.sum(line => line.reserved_batches * line.recipe.batch)
}

// ## The best mix

// A mix has a number of batches for each dish.
spec fn is_possible(mix: [Size], lines: [Line], room: Int) -> Bool {
  mix.size == lines.size
    and every at, line in lines { is_supported(line.recipe, line.demand, mix[at]) }
    and range_list(0, lines.size).sum(at => mix[at] * lines[at].recipe.batch) <= room
}

spec fn earnings_of(mix: [Size], lines: [Line]) -> Int {
  require mix.size == lines.size

  range_list(0, lines.size).sum(at => earnings(lines[at].recipe, lines[at].demand, mix[at]))
}

// It's the best of those that give each dish its reserved batches.
spec fn is_best_mix(lines: [Line], room: Int) -> Bool {
  every mix: List<Size> {
    if is_possible(mix, lines, room)
        and every at, line in lines { mix[at] >= line.reserved_batches } {
      earnings_of(mix, lines) <= mix_earnings(lines)
    }
  }
}

spec fn mix_earnings(lines: [Line]) -> Int {
  lines.sum(line => earnings(line.recipe, line.demand, line.mix_batches))
}

spec fn mix_portions(lines: [Line]) -> Int {
  lines.sum(line => line.mix_batches * line.recipe.batch)
}

// The dish's share of the mix is its reserved batches, and then only batches that pay.
spec fn is_justified(line: Line) -> Bool {
  line.mix_batches >= line.reserved_batches
    and is_supported(line.recipe, line.demand, line.mix_batches)
    and all_pay(line.recipe, line.demand, line.reserved_batches, line.mix_batches)
}

// Each of the batches past those reserved adds to what the dish is expected to earn.
spec fn all_pay(recipe: Recipe, estimate: Demand?, reserved: Int, batches: Int) -> Bool {
  every count in reserved..batches {
    earnings(recipe, estimate, count + 1) > earnings(recipe, estimate, count)
  }
}

// The offer has what the reserved batches earn with each number of others, and ends only where the
// next batch wouldn't pay, isn't supported by the history or could never fit.
spec fn is_offer_for(recipe: Recipe, estimate: Demand?, reserved: Int, offer: Offer) -> Bool {
  next = reserved + offer.profits.size
  offer.batch == recipe.batch
    and every count, profit in offer.profits {
      profit == earnings(recipe, estimate, reserved + count)
    }
    and is_supported(recipe, estimate, next - 1)
    and all_pay(recipe, estimate, reserved, next - 1)
    and (earnings(recipe, estimate, next) <= earnings(recipe, estimate, next - 1)
      or not is_supported(recipe, estimate, next)
      or next * recipe.batch > max_portions)
}

// ## Extra batches

// The dish often sold out, its share of the mix is something that a similar day sold, and a batch
// fits in what the mix and the extra batches above it have left.
spec fn is_due_extra_batch(line: Line, spare: Int) -> Bool {
  line.evidence == :often_sold_out
    and line.mix_batches > 0
    and any day in line.history.days {
      line.mix_batches * line.recipe.batch <= day.observation.sold
    }
    and line.recipe.batch <= spare
}

// The lines are the first of the mix, with no change but the extra batches that they're due.
spec fn are_given_in_order(mix: [Line], lines: [Line], spare: Int) -> Bool {
  lines.size <= mix.size and every at, line in lines {
    identical(line, Line { ..mix[at], has_extra_batch: line.has_extra_batch })
      and line.has_extra_batch == is_due_extra_batch(line, spare - extra_portions(lines[..at]))
  }
}

spec fn extra_portions(lines: [Line]) -> Int {
  lines.sum(line => if line.has_extra_batch { line.recipe.batch } else { 0 })
}

// The best mix and the extra batch together.
spec fn suggestion_for(line: Line) -> Int {
  line.mix_batches * line.recipe.batch + if line.has_extra_batch { line.recipe.batch } else { 0 }
}

// ## What limits cost

// With nothing reserved, some mix would earn this much more, to the nearest dollar, and none would
// beat that.
spec fn is_cost_of_limits(lines: [Line], room: Int, cost: Int) -> Bool {
  unit = 100 * certain
  unlimited = mix_earnings(lines) + cost * unit
  every mix: List<Size> {
    if is_possible(mix, lines, room) { earnings_of(mix, lines) < unlimited + unit / 2 }
  }
    and any mix: List<Size> {
      is_possible(mix, lines, room) and earnings_of(mix, lines) >= unlimited - unit / 2
    }
}
