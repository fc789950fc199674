import ./helpers { bins_of }
import ./model_stock { DrawnStock, Held, best_ways, held_in }

fn selection_of(stock: [Held], counts: [Int]) -> Selection {
  var packs = List<Packs>(), amount = 0
  for at, held in stock {
    packs.push(Packs { size: PackSize(held.size), count: nat(counts[at]) })
    amount += held.size * counts[at]
  }

  Selection { packs, amount: nat(amount) }
}

fn expect_like_model(stock: [Held], limit: Int) {
  ways = best_ways(stock, limit)

  // A shelf remembers its searches, so the amounts come rising, falling or scattered.
  step = each(1, limit - 1, 149)
  var shelf = Shelf.new(bins_of(stock))
  for turn in 0..limit {
    room = turn * step % limit
    best = ways[..room + 1].last_where(way => way is not none) else panic("no packs make 0")
    expect shelf.best_within(nat(room)) == best.map(counts => selection_of(stock, counts))
  }
}

fn best_counts(stock: [Held], room: Nat) -> List<Text> {
  var shelf = Shelf.new(bins_of(stock))
  shelf.best_within(room).packs.map(some_packs => "{some_packs.count}")
}

test "the best packs within each amount are the model's" (drawn: DrawnStock) {
  expect_like_model(held_in(drawn), 400)
}

test "the same holds as sizes run out" {
  counts: List<Int?> = [0, 1, 4, none]
  expect_like_model([4, 6, 9, 10].map(size => Held { size, count: counts[each(0..4)] }), 130)
}

test "a tie goes to the next largest size" {
  expect best_counts([2, 3, 4, 5, 11].map(size => Held { size, count: 1 }), nat(18))
    == ["1", "0", "0", "1", "1"]
}

test "an enormous amount goes in the largest unlimited size" {
  stock = [Held { size: 6, count: 5 }, Held { size: 9, count: none }, Held { size: 20, count: 7 }]
  expect best_counts(stock, nat(10).pow(45).mul(nat(9)).add(nat(146)))
    == ["1", "1" + "0".repeat(45), "7"]
}

test "full bins of the largest sizes hold more than 64 bits" {
  stock = List.filled_by(1000, at => Held { size: 9_999_001 + at, count: 1_000_000_000 })
  var shelf = Shelf.new(bins_of(stock))
  expect "{shelf.best_within(nat(10).pow(50)).amount}" == "9999500500000000000"
}
