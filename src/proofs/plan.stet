// The lemmas behind the claims in plan.stet.
part of plan

// Each step of `make` changes only its own field of a line, so what the earlier ones gave still
// holds.
proof fn later_steps_keep_earlier_rules(
  capacity: Portions,
  studied: [Line],
  reserved: [Line],
  mix: [Line],
  lines: [Line],
) {
  spec room = room_to_share(capacity, studied)

  require studied.size == reserved.size == mix.size == lines.size
  require are_reserved_in_order(reserved, room) and every at, line in reserved {
    identical(line, Line { ..studied[at], reserved_batches: line.reserved_batches })
  }

  require is_best_mix(mix, room) and every at, line in mix {
    identical(line, Line { ..reserved[at], mix_batches: line.mix_batches })
  }

  require are_given_in_order(mix, lines, room - mix_portions(mix))
  require mix_portions(mix) + extra_portions(lines) <= room

  claim room_to_share(capacity, lines) == room and mix_portions(lines) == mix_portions(mix)
  claim lines.sum(line => suggestion_for(line)) <= room <= capacity
  claim are_reserved_in_order(lines, room) and is_best_mix(lines, room)

  prove every at, line in lines { set_aside_for(line) == set_aside_for(studied[at]) }
  best_mix_stays_best(mix, lines, room)
  reserves_stay_in_order(reserved, lines, room)
}

proof fn portions_add_up(lines: [Line], offers: [Offer], counts: [Size]) {
  require lines.size == counts.size <= offers.size
  require every at, line in lines {
    line.mix_batches == line.reserved_batches + counts[at] and line.recipe.batch == offers[at].batch
  }

  claim mix_portions(lines) == reserved_portions(lines) + capacity.portions_of(offers, counts)

  if lines.size > 0 {
    portions_add_up(lines[..lines.size - 1], offers, counts[..lines.size - 1])
  }
}

// Any mix can be cut back to what's on offer. It then takes no more room, and earns no less.
proof fn best_offer_is_best_mix(lines: [Line], offers: [Offer], counts: [Size], room: Portions) {
  require lines.size == counts.size == offers.size and capacity.is_on_offer(offers, counts)
  require every at, line in lines {
    line.mix_batches == line.reserved_batches + counts[at]
      and is_offer_for(line.recipe, line.demand, line.reserved_batches, offers[at])
  }

  require every other: List<Size> {
    if other.size == offers.size
        and capacity.is_on_offer(offers, other)
        and capacity.portions_of(offers, other) <= room - reserved_portions(lines) {
      capacity.profit_of(offers, other) <= capacity.profit_of(offers, counts)
    }
  }

  claim is_best_mix(lines, room)

  profits_add_up(lines, offers, counts)
  prove every mix: List<Size> {
    if is_possible(mix, lines, room)
        and every at, line in lines { mix[at] >= line.reserved_batches } {
      earnings_of(mix, lines) <= capacity.profit_of(offers, counts)
    }
  } by {
    cutting_back_loses_nothing(lines, offers, mix, mix.size)
  }
}

proof fn profits_add_up(lines: [Line], offers: [Offer], counts: [Size]) {
  require lines.size == counts.size and capacity.is_on_offer(offers, counts)
  require every at, line in lines {
    offers[at].profits[counts[at]] == earnings(line.recipe, line.demand, line.mix_batches)
  }

  claim lines.sum(line => earnings(line.recipe, line.demand, line.mix_batches))
    == capacity.profit_of(offers, counts)

  if lines.size > 0 {
    profits_add_up(lines[..lines.size - 1], offers, counts[..lines.size - 1])
  }
}

// What the first dishes of a mix have on top of their reserved batches, as far as that's on offer.
spec fn cut_back(lines: [Line], offers: [Offer], mix: [Size], dishes: Int) -> [Size] {
  require 0 <= dishes <= mix.size and mix.size == offers.size == lines.size
  claim result.size == dishes and capacity.is_on_offer(offers, result)

  if dishes == 0 { return [] }
  last = dishes - 1
  on_top = max(mix[last] - lines[last].reserved_batches, 0)
  cut_back(lines, offers, mix, last) + [min(on_top, offers[last].profits.size - 1)]
}

proof fn cutting_back_loses_nothing(lines: [Line], offers: [Offer], mix: [Size], dishes: Int) {
  require 0 <= dishes <= mix.size and mix.size == offers.size == lines.size
  require every at, line in lines {
    is_offer_for(line.recipe, line.demand, line.reserved_batches, offers[at])
      and is_supported(line.recipe, line.demand, mix[at])
      and mix[at] >= line.reserved_batches
  }

  require range_list(0, dishes).sum(at => mix[at] * lines[at].recipe.batch) <= max_portions

  claim reserved_portions(lines[..dishes])
      + capacity.portions_of(offers, cut_back(lines, offers, mix, dishes))
    <= range_list(0, dishes).sum(at => mix[at] * lines[at].recipe.batch)
  claim capacity.profit_of(offers, cut_back(lines, offers, mix, dishes))
    >= range_list(0, dishes).sum(at => earnings(lines[at].recipe, lines[at].demand, mix[at]))

  if dishes > 0 {
    spec last = dishes - 1
    spec most = lines[last].reserved_batches + offers[last].profits.size - 1
    cutting_back_loses_nothing(lines, offers, mix, last)
    prove cut_back(lines, offers, mix, dishes)[..last] == cut_back(lines, offers, mix, last)
    prove mix[last] * lines[last].recipe.batch <= max_portions
    if mix[last] > most {
      more_earns_no_more(lines[last].recipe, lines[last].demand, most, mix[last])
    }
  }
}

// Once a batch doesn't pay, no later one does.
proof fn more_earns_no_more(recipe: Recipe, estimate: Demand?, best: Int, batches: Int) {
  require 0 <= best <= batches
  require earnings(recipe, estimate, best + 1) <= earnings(recipe, estimate, best)
  claim earnings(recipe, estimate, batches) <= earnings(recipe, estimate, best)

  if batches > best and estimate is some(known) {
    more_earns_no_more(recipe, estimate, best, batches - 1)
    demand.later_batch_sells_less(
      known,
      best * recipe.batch,
      (batches - 1) * recipe.batch,
      recipe.batch,
    )
  }
}

spec fn are_same_dishes(before: [Line], after: [Line]) -> Bool {
  before.size == after.size and every at, line in after {
    identical(line.recipe, before[at].recipe) and identical(line.demand, before[at].demand)
  }
}

// Whether a mix fits, and what it earns, depend only on the recipes and the estimates.
proof fn mix_is_judged_alike(before: [Line], after: [Line], mix: [Size], room: Int) {
  require are_same_dishes(before, after) and is_possible(mix, after, room)
  claim is_possible(mix, before, room) and earnings_of(mix, before) == earnings_of(mix, after)
}

proof fn best_mix_stays_best(before: [Line], after: [Line], room: Int) {
  require are_same_dishes(before, after) and is_best_mix(before, room)
  require every at, line in after {
    line.mix_batches == before[at].mix_batches
      and line.reserved_batches == before[at].reserved_batches
  }

  claim is_best_mix(after, room)

  prove mix_earnings(after) == mix_earnings(before)
  prove every mix: List<Size> {
    if is_possible(mix, after, room)
        and every at, line in after { mix[at] >= line.reserved_batches } {
      earnings_of(mix, after) <= mix_earnings(before)
    }
  } by {
    mix_is_judged_alike(before, after, mix, room)
  }
}

// The mix of one plan is a possible mix for another plan of the same dishes, and earns the same.
proof fn mix_carries_over(from: [Line], to: [Line], room: Int) {
  require are_same_dishes(to, from) and mix_portions(from) <= room
  require every line in from { is_supported(line.recipe, line.demand, line.mix_batches) }

  spec mix = from.map(line => line.mix_batches)
  claim is_possible(mix, to, room) and earnings_of(mix, to) == mix_earnings(from)
}

proof fn reserves_stay_in_order(before: [Line], after: [Line], room: Int) {
  require are_reserved_in_order(before, room) and before.size == after.size
  require every at, line in after {
    line.recipe.batch == before[at].recipe.batch
      and line.needed_batches == before[at].needed_batches
      and line.reserved_batches == before[at].reserved_batches
  }

  claim are_reserved_in_order(after, room)
}
