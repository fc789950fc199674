import ./helpers { bins_of }
import ./model_stock { DrawnStock, Held, best_ways, held_in }

fn outline_of(stock: [Held], counts: [Int]) -> Best {
  var amount = 0
  for at, count in counts { amount += stock[at].size * count }
  Best { score: Score { amount, packs: counts.sum() }, counts: [counts[counts.size - 1]] }
}

// Each window is asked about every room within one pack of its own.
fn expect_like_model(stock: [Held], end: Size, limit: Int) {
  size = stock[end - 1].size
  ways = best_ways(stock[..end], limit + size)
  for middle in 0..limit by size {
    window = Window.around(bins_of(stock), end, Room(middle))
    for room in max(middle - size, 0)..=middle + size {
      best = ways[..room + 1].last_where(way => way is not none) else panic("no packs make 0")
      outline = best.map(counts => outline_of(stock, counts))
      is_covered = (outline?.score.amount else 0) >= middle - 2 * size
      expect window.best_within(room) == if is_covered { outline } else { none }
    }

    expect window.best_within(middle + size + 1) is none
  }
}

test "a window outlines the model's best packs" (drawn: DrawnStock) {
  stock = held_in(drawn)
  expect_like_model(stock, Size(stock.size - each(0..min(stock.size, 2))), 500)
}

test "the same holds as sizes run out" {
  counts: List<Int?> = [0, 1, 4, none]
  expect_like_model([4, 6, 9, 10].map(size => Held { size, count: counts[each(0..4)] }), 4, 130)
}

test "a window may be as far up as a Room goes" {
  stock = [Held { size: 1, count: none }, Held { size: 7, count: 1_000_000_000 }]
  room = (1 << 62) - 8
  expect Window.around(bins_of(stock), 2, Room(room)).best_within(room)
    == Best { score: Score { amount: room, packs: room - 6_000_000_000 }, counts: [1_000_000_000] }
}
