import ./helpers { bins_of }
import ./model_stock { DrawnStock, Held, SmallOrder, best_ways, held_in }
import ./naturals { nat }
import ./sizes { PackSize }

fn selection_of(stock: [Held], counts: [Int]) -> Selection {
  var packs = List<Packs>(), amount = 0
  for at, held in stock {
    packs.push(Packs { size: PackSize(held.size), count: nat(counts[at]) })
    amount += held.size * counts[at]
  }

  Selection { packs, amount: nat(amount) }
}

fn expect_best_within(edit shelf: Shelf, stock: [Held], ways: [List<Int>?], room: Int) {
  best = ways[..room + 1].last_where(way => way is not none) else panic("no packs make 0")
  expected = best.map(counts => selection_of(stock, counts))
  expect shelf.best_within(nat(room)) == expected
  expect shelf.most_within(nat(room)) == expected?.amount
}

fn expect_like_model(stock: [Held], limit: Int) {
  ways = best_ways(stock, limit)

  // A shelf remembers its searches, so the amounts come rising, falling or scattered.
  step = each(1, limit - 1, 149)
  var shelf = Shelf.new(bins_of(stock))
  for turn in 0..limit {
    expect_best_within(edit shelf, stock, ways, turn * step % limit)
  }
}

fn best_counts(stock: [Held], room: Nat) -> List<Text> {
  var shelf = Shelf.new(bins_of(stock))
  shelf.best_within(room).packs.map(some_packs => "{some_packs.count}")
}

test "the best packs within each amount are the model's" (drawn: DrawnStock) {
  expect_like_model(held_in(drawn), 400)
}

test "the same holds as sizes run out" {
  counts: List<Int?> = [0, 1, 4, none]
  expect_like_model([4, 6, 9, 10].map(size => Held { size, count: counts[each(0..4)] }), 130)
}

// Such small searches are never dropped, so the shelf is handed its window.
test "a window gives the model's packs too, and isn't used once packs have been taken" (
  drawn: DrawnStock,
  order: SmallOrder,
) {
  var stock = held_in(drawn)
  var shelf = Shelf.new(bins_of(stock))
  shelf.window = Window.around(shelf.bins, stock.size, Room(order))
  for _ in 0..2 {
    ways = best_ways(stock, 300)
    for room in 0..300 { expect_best_within(edit shelf, stock, ways, room) }

    packs = shelf.best_within(nat(order)).packs
    shelf.remove(packs)
    for at, taken in packs {
      stock[at].count = stock[at].count.map(held => held - int(taken.count))
    }
  }
}

test "a search that's dropped still ends with the model's packs" {
  var stock = [30, 40, 50, 60, 70, 80, 90, 110].map(size => Held { size, count: 20 })
  stock.insert(0, Held { size: 7, count: 2 })
  ways = best_ways(stock, 5020)
  var shelf = Shelf.new(bins_of(stock))
  for room in 5001..5020 { expect_best_within(edit shelf, stock, ways, room) }
  expect shelf.window is not none
}

test "a tie goes to the next largest size" {
  expect best_counts([2, 3, 4, 5, 11].map(size => Held { size, count: 1 }), nat(18))
    == ["1", "0", "0", "1", "1"]
}

test "an enormous amount goes in the largest unlimited size" {
  stock = [Held { size: 6, count: 5 }, Held { size: 9, count: none }, Held { size: 20, count: 7 }]
  expect best_counts(stock, nat(10).pow(45).mul(nat(9)).add(nat(146)))
    == ["1", "1" + "0".repeat(45), "7"]
}

test "full bins of the largest sizes hold more than 64 bits" {
  stock = List.filled_by(1000, at => Held { size: 9_999_001 + at, count: 1_000_000_000 })
  var shelf = Shelf.new(bins_of(stock))
  expect "{shelf.best_within(nat(10).pow(50)).amount}" == "9999500500000000000"
}
