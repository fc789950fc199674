import ./helpers { bins_of }
import ./model_stock { DrawnStock, Held, best_ways, held_in }

fn expect_like_model(stock: [Held], limit: Int) {
  shelf = Shelf.new(bins_of(stock))
  var expected: Pick? = none
  for room, way in best_ways(stock, limit) {
    if way is some(counts) {
      score = Score { amount: room, packs: counts.sum() }
      expected = Pick { counts: counts.map(count => i128(count)), score }
    }

    expect shelf.best_within(room) == expected
  }
}

test "the best packs within each amount are the model's" (drawn: DrawnStock) {
  expect_like_model(held_in(drawn), 400)
}

test "the same holds as sizes run out" {
  counts: List<Int?> = [0, 1, 4, none]
  expect_like_model([4, 6, 9, 10].map(size => Held { size, count: counts[each(0..4)] }), 130)
}

test "a tie goes to the next largest size" {
  shelf = Shelf.new(bins_of([2, 3, 4, 5, 11].map(size => Held { size, count: 1 })))
  expect shelf.best_within(18).counts == [1, 0, 0, 1, 1]
}
