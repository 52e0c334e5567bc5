// Shares the stall's capacity among its dishes, for the most profit.
//
// Batches differ in size, so taking the best one first can waste room. This solves it exactly, as a
// knapsack: it adds one dish at a time, and keeps the best answer for each amount of room.
import ./book { BatchSize, Portions }

// `profits[n]` is what n batches of a dish would earn, for each number that's on offer.
pub data Offer { batch: BatchSize, profits: List<Int> } where profits.size >= 1

// `counts` has a number of batches for each of the first offers.
pub spec fn is_on_offer(offers: [Offer], counts: [Size]) -> Bool {
  counts.size <= offers.size and every at, count in counts { count < offers[at].profits.size }
}

pub spec fn portions_of(offers: [Offer], counts: [Size]) -> Int {
  require counts.size <= offers.size
  claim result >= 0

  count = counts.last() else return 0
  portions_of(offers, counts[..counts.size - 1]) + count * offers[counts.size - 1].batch
}

pub spec fn profit_of(offers: [Offer], counts: [Size]) -> Int {
  require is_on_offer(offers, counts)

  count = counts.last() else return 0
  profit_of(offers, counts[..counts.size - 1]) + offers[counts.size - 1].profits[count]
}

// Returns how many batches of each dish to prepare.
pub fn share(offers: [Offer], room: Portions) -> List<Size> {
  claim result.size == offers.size and is_on_offer(offers, result)
  claim portions_of(offers, result) <= room

  // No other choice that fits would earn more.
  claim every other: List<Size> {
    if other.size == offers.size
        and is_on_offer(offers, other)
        and portions_of(offers, other) <= room {
      profit_of(offers, other) <= profit_of(offers, result)
    }
  }

  var rows: List<List<Best>> = [List.filled(room + 1, Best { profit: 0, count: 0 })]
  for at, offer in offers {
    invariant rows.size == at + 1 and is_solved(offers, rows, room)

    rows.push(add_dish(rows[at], offer))
  }

  prove every other: List<Size> {
    if other.size == offers.size
        and is_on_offer(offers, other)
        and portions_of(offers, other) <= room {
      profit_of(offers, other) <= rows[other.size][room].profit
    }
  } by {
    none_is_better(offers, rows, room, other, room)
  }

  read_back(offers, rows, room, offers.size, room)
}

// The most that some room can earn, and how many batches of the last dish that takes.
data Best { profit: Int, count: Size }

spec fn is_best(before: [Best], offer: Offer, room: Int, best: Best) -> Bool {
  room < before.size
    and best.count < offer.profits.size
    and best.count * offer.batch <= room
    and best.profit == before[room - best.count * offer.batch].profit + offer.profits[best.count]
    and every count, profit in offer.profits {
      if count * offer.batch <= room {
        before[room - count * offer.batch].profit + profit <= best.profit
      }
    }
}

// `rows[n][room]` is the best for the first n dishes.
spec fn is_solved(offers: [Offer], rows: [List<Best>], max_room: Int) -> Bool {
  1 <= rows.size <= offers.size + 1
    and every row in rows { row.size == max_room + 1 }
    and every best in rows[0] { best.profit == 0 }
    and every at in 1..rows.size {
      every room, best in rows[at] { is_best(rows[at - 1], offers[at - 1], room, best) }
    }
}

fn add_dish(before: [Best], offer: Offer) -> List<Best> {
  claim result.size == before.size
  claim every room, best in result { is_best(before, offer, room, best) }

  List.filled_by(before.size, room => best_count(before, offer, room))
}

// A tie goes to fewer batches.
fn best_count(before: [Best], offer: Offer, room: Size) -> Best {
  require room < before.size
  claim is_best(before, offer, room, result)

  var best = Best { profit: before[room].profit + offer.profits[0], count: 0 }
  for count in 1..min(offer.profits.size, room / offer.batch + 1) {
    profit = before[room - count * offer.batch].profit + offer.profits[count]
    if profit > best.profit { best = Best { profit, count } }
  }

  best
}

fn read_back(
  offers: [Offer],
  rows: [List<Best>],
  max_room: Size,
  dishes: Size,
  room: Size,
) -> List<Size> {
  proved require is_solved(offers, rows, max_room) and dishes < rows.size and room <= max_room
  claim result.size == dishes and is_on_offer(offers, result)
  claim portions_of(offers, result) <= room
  claim profit_of(offers, result) == rows[dishes][room].profit

  if dishes == 0 { return [] }
  count = rows[dishes][room].count
  var counts =
    read_back(offers, rows, max_room, dishes - 1, room - count * offers[dishes - 1].batch)
  counts.push(count)
  counts
}

proof fn none_is_better(
  offers: [Offer],
  rows: [List<Best>],
  max_room: Size,
  other: [Size],
  room: Int,
) {
  require is_solved(offers, rows, max_room) and other.size < rows.size and room <= max_room
  require is_on_offer(offers, other) and portions_of(offers, other) <= room
  claim profit_of(offers, other) <= rows[other.size][room].profit

  if other.last() is some(count) {
    last = other.size - 1
    none_is_better(offers, rows, max_room, other[..last], room - count * offers[last].batch)
  }
}
